// A row in the form for the limits is one socket, whatever it's called. A turn knows its outlets by
// their labels, so what's left of it follows them when they change.
import ./jobs { Plug, Turn, minutes_given, total_load }
import ./plan { plugged_in }
import ./power { Circuit, Outlet, Stage, Supply }
import ./setup { Setup }
import ./times { Minute, Span }

pub data NewLabel { was: Text, becomes: Text }

// What stands for a removed row in its turns, until they're replanned. It can't keep its label,
// which another row may have taken, and it has to differ from any other removed row. A space in
// front does both, since the form trims each label, and `Limits` can't hold one that isn't trimmed.
pub fn off_the_board(label: Str) -> Text { " {label}" }

pub fn can_be_on_the_board(label: Str) -> Bool { not label.starts_with(" ") }

// The outlets whose labels changed at one minute.
pub data Relabeling { at: Minute, labels: List<NewLabel> = [] }

// While these stay the same, each label means the same socket. The labels alone wouldn't show that
// a row had been removed, and another added in its place.
pub data Rows { labels: List<Text>, relabelings: List<Relabeling> }

pub fn rows_of(setup: Setup) -> Rows {
  Rows { labels: setup.supply.outlets.map(it => it.label), relabelings: setup.relabelings }
}

pub data RowsChanged {}

// A form for the limits says which row is which by the labels that it was opened with.
pub fn Rows.check_against(self, current: Setup) fails RowsChanged {
  if self != rows_of(current) { fail RowsChanged {} }
}

pub fn Relabeling.of(self, label: Str) -> Text {
  @labels.first_where(it => it.was == label)?.becomes else label
}

pub fn Relabeling.of_supply(self, supply: Supply) -> Supply {
  Supply { ..supply, outlets: supply.outlets.map(it => Outlet { ..it, label: @of(it.label) }) }
}

pub fn Relabeling.of_setup(self, setup: Setup) -> Setup {
  if @labels.is_empty() { return setup }
  Setup { ..setup, supply: @of_supply(setup.supply), relabelings: setup.relabelings + [self] }
}

pub fn Relabeling.of_plugs(self, plugs: [Plug]) -> List<Plug> {
  plugs.map(plug => Plug { ..plug, outlet: @of(plug.outlet) })
}

pub spec fn have_the_same_times_and_loads(one: [Turn], other: [Turn]) -> Bool {
  (every job: Int { minutes_given(one, job) == minutes_given(other, job) }) and every minute: Int {
    every circuit: Circuit {
      every stage: Stage {
        total_load(one, minute, circuit, stage) == total_load(other, minute, circuit, stage)
      }
    }
  }
}

// A turn that's under way is cut in two, so that its elapsed part keeps the labels that it had.
pub fn Relabeling.of_turn(self, turn: Turn) -> List<Turn> {
  claim every minute in 0..@at { plugged_in(result, minute) == plugged_in([turn], minute) }
  claim every part in result { part.is_pinned == turn.is_pinned }
  claim have_the_same_times_and_loads(result, [turn])
  claim if every plug in turn.plugs { @of(plug.outlet) == plug.outlet } { result == [turn] }

  plugs = @of_plugs(turn.plugs)
  if turn.span.until <= @at or plugs == turn.plugs { return [turn] }
  if @at <= turn.span.from { return [Turn { ..turn, plugs }] }
  [
    Turn { ..turn, span: Span { from: turn.span.from, until: @at }, is_cut: turn.is_pinned },
    Turn { ..turn, span: Span { from: @at, until: turn.span.until }, plugs },
  ]
}

pub fn Relabeling.of_turns(self, turns: [Turn]) -> List<Turn> {
  claim result == turns.flat_map(turn => @of_turn(turn))
  claim every minute in 0..@at { plugged_in(result, minute) == plugged_in(turns, minute) }
  claim have_the_same_times_and_loads(result, turns)
  claim every turn in turns {
    every part in @of_turn(turn) { result.has(part) }
  }

  var relabeled = List<Turn>()
  for turn in turns { relabeled.append(@of_turn(turn)) }

  relabeled
}
