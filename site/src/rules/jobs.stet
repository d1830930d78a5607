// What the crews ask for, and the turns that they're given.
import json { Json }
import ./power { Circuit, Machine, Stage, Wiring, load_on }
import ./times { Minute, Span }

// The search for outlets tries every way of spreading a job over the phases, so a job is kept
// small.
pub const max_linked_machines = 6

pub type Machines = List<Machine> where 1 <= it.size <= max_linked_machines
pub type Minutes = Int where 1 <= it <= times.midnight

// A job is one machine, or several that have to run together. It's needed for `minutes` in all,
// at any time in its window.
pub data Job {
  key id: Int,
  crew: Text,
  name: Text,
  machines: Machines,
  minutes: Minutes,
  window: Span,
}

Job is Json

// A plug has its own copy of the machine and the wiring, so that editing those can't rewrite the
// hours that have passed.
pub data Plug { machine: Machine, outlet: Text, wiring: Wiring }

pub data Turn {
  job: Int,
  span: Span,
  plugs: List<Plug>,
  is_pinned: Bool = false,
  // Whether this is the elapsed part of a pin that new labels cut in two.
  is_cut: Bool = false,
}

Turn is Json

// A pin that ends has had all of its time, and isn't in the middle of anything.
pub fn Turn.breaks_off_at(self, minute: Minute) -> Bool {
  @span.until == minute and (not @is_pinned or @is_cut)
}

pub fn Turn.uses(self, outlet: Str) -> Bool { @plugs.any(plug => plug.outlet == outlet) }

pub fn Turn.plug_in(self, outlet: Str) -> read Plug? {
  @plugs.first_where(plug => plug.outlet == outlet)
}

// A saw starts again at every cut, and everything starts at once after a trip. So the starting
// load counts the surge of every machine that's plugged in, and not only of those that just began.
pub spec fn total_load(turns: [Turn], minute: Int, circuit: Circuit, stage: Stage) -> Int {
  turns.sum(turn => if turn.span.from <= minute < turn.span.until {
    plugs_load(turn.plugs, circuit, stage)
  } else {
    0
  })
}

pub spec fn plugs_load(plugs: [Plug], circuit: Circuit, stage: Stage) -> Int {
  claim result >= 0

  plugs.sum(plug => load_on(circuit, plug.wiring, plug.machine.draw.at(stage)))
}

pub fn load_of(plugs: [Plug], circuit: Circuit, stage: Stage) -> Int {
  claim result == plugs_load(plugs, circuit, stage)

  plugs.sum(plug => load_on(circuit, plug.wiring, plug.machine.draw.at(stage)))
}

pub fn load_at(turns: [Turn], minute: Int, circuit: Circuit, stage: Stage) -> Int {
  claim result == total_load(turns, minute, circuit, stage)

  turns.sum(turn => if turn.span.covers(minute) { load_of(turn.plugs, circuit, stage) } else { 0 })
}

// How long a job has power for, up to a time.
pub fn minutes_given(turns: [Turn], job: Int, before: Minute = times.midnight) -> Int {
  turns.sum(turn => if turn.job == job { turn.span.minutes_before(before) } else { 0 })
}

// Where a job's machines were last plugged in, as of a time.
pub fn latest_outlets(turns: [Turn], job: Int, minute: Minute) -> List<Text> {
  so_far = turns.filter(turn => turn.job == job and turn.span.from <= minute)
  latest = so_far.max_by(turn => turn.span.from) else return []
  latest.plugs.map(plug => plug.outlet)
}

// The parts of these turns that lie between two times.
pub fn within(turns: [Turn], from: Minute, until: Minute) -> List<Turn> {
  turns.filter_map(turn => {
    (start, end) = (max(turn.span.from, from), min(turn.span.until, until))
    if start < end { Turn { ..turn, span: Span { from: start, until: end } } } else { none }
  })
}

// Cuts a span wherever a turn begins or ends.
pub fn steady_spans(turns: [Turn], whole: Span) -> List<Span> {
  edges = turns.map(turn => turn.span.from) + turns.map(turn => turn.span.until) + [whole.until]
  var spans = List<Span>(), from = whole.from
  for edge in edges.sorted() {
    if from < edge <= whole.until {
      spans.push(Span { from, until: edge })
      from = edge
    }
  }

  spans
}

// The same turns in order of time, with those that carry straight on at the same outlets made one.
// Each pin stays by itself.
pub fn joined(turns: [Turn]) -> List<Turn> {
  claim every turn in result { not turn.is_pinned or turns.has(turn) }
  claim every turn in turns { not turn.is_pinned or result.has(turn) }

  var whole = List<Turn>()
  for turn in turns.sorted_by(turn => turn.span.from) {
    if whole.find_where(earlier => carries_on(earlier, turn)) is some(at) {
      whole[at].span = Span { from: whole[at].span.from, until: turn.span.until }
    } else {
      whole.push(turn)
    }
  }

  whole
}

fn carries_on(earlier: Turn, later: Turn) -> Bool {
  earlier.job == later.job
    and earlier.span.until == later.span.from
    and not earlier.is_pinned
    and not later.is_pinned
    and earlier.plugs == later.plugs
}
