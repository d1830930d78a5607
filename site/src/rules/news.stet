// Puts into words how a crew's turns differ from what it was last told.
import ./jobs { Job, Plug, Turn }
import ./plan { Plan }
import ./reasons
import ./telling { Told }
import ./times { Span, midnight }

// One job's machines for a time. It has no plugs while it has no power.
data Difference { span: Span, was: List<Plug>, becomes: List<Plug> }

// A sentence about one change. Its time is apart from its words, so that it can be kept on one
// line.
pub data Line { opening: Text, span: Span, ending: Text }

pub data JobNews { key id: Int, name: Text, lines: List<Line> }

// Each job that differs, with the soonest first.
pub fn by_job(told: Told, plan: Plan) -> List<JobNews> {
  if plan.now == midnight { return [] }
  current = Told(plan, told.crew_in(plan).name)
  spans = jobs.steady_spans(told.turns + current.turns, Span { from: plan.now, until: midnight })
    .filter(span => not telling.are_alike(told.turns, current.turns, span.from))

  var changed = List<JobNews>()
  for id, name in Map.of(told.jobs + current.jobs, job => (job.id, job.name)) {
    (was, becomes) =
      (told.turns.filter(it => it.job == id), current.turns.filter(it => it.job == id))
    lines = differences(was, becomes, spans).map(line_for)
    if not lines.is_empty() { changed.push(JobNews { id, name, lines }) }
  }

  changed.sorted_by(job => job.lines[0].span.from)
}

fn differences(told: [Turn], planned: [Turn], spans: [Span]) -> List<Difference> {
  var found = List<Difference>()
  for span in spans.filter(span => not telling.are_alike(told, planned, span.from)) {
    (was, becomes) = (plugs_at(told, span.from), plugs_at(planned, span.from))
    if edit found.last() is some(last)
        and last.span.until == span.from
        and last.becomes == becomes
        and (last.was == was or becomes.is_empty()) {
      last.span = Span { from: last.span.from, until: span.until }
    } else {
      found.push(Difference { span, was, becomes })
    }
  }

  found
}

fn plugs_at(turns: [Turn], minute: Int) -> List<Plug> {
  turns.filter(turn => turn.span.covers(minute)).flat_map(turn => turn.plugs)
}

fn line_for(difference: Difference) -> Line {
  Difference { span, was, becomes } = difference
  if becomes.is_empty() { return Line { opening: "Lost ", span, ending: "." } }
  if was.is_empty() {
    return Line { opening: "Gained ", span, ending: ", with {reasons.places_of(becomes)}." }
  }

  Line { opening: "For ", span, ending: ", {what_differs(was, becomes)}." }
}

fn what_differs(was: [Plug], becomes: [Plug]) -> Text {
  (old_places, new_places) = (reasons.places_of(was), reasons.places_of(becomes))
  if old_places == new_places {
    return "the outlets are the same, but a machine's figures have changed"
  }

  if was.map(plug => plug.machine) != becomes.map(plug => plug.machine) {
    return "it's now {new_places}, instead of {old_places}"
  }

  var moves = List<Text>()
  for at, plug in becomes {
    if plug.outlet == was[at].outlet { continue }
    moves.push("{plug.machine.name} moves from outlet {was[at].outlet} to outlet {plug.outlet}")
  }

  reasons.listed(moves)
}
