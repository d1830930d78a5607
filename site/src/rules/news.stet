// Puts into words how a crew's turns differ from what it was last told.
import ./jobs { Job, Plug, Turn }
import ./plan { Plan }
import ./reasons
import ./telling { Told }
import ./times { Span, midnight }

// One job's machines for a time. It has no plugs while it has no power.
data Difference { span: Span, was: List<Plug>, becomes: List<Plug> }

// A line for each job that differs, with the soonest first.
pub fn lines_for(told: Told, plan: Plan) -> List<Text> {
  if plan.now == midnight { return [] }
  current = Told(plan, told.crew_in(plan).name)
  spans = jobs.steady_spans(told.turns + current.turns, Span { from: plan.now, until: midnight })
    .filter(span => not telling.are_alike(told.turns, current.turns, span.from))

  var lines = List<(Int, Text)>()
  for id, name in Map.of(told.jobs + current.jobs, job => (job.id, job.name)) {
    (was, becomes) =
      (told.turns.filter(it => it.job == id), current.turns.filter(it => it.job == id))
    found = differences(was, becomes, spans)
    soonest = found.first() else continue
    lines.push((soonest.span.from, "“{name}”: {found.map(in_words).join(" ")}"))
  }

  lines.sorted_by(line => line.0).map(line => line.1)
}

fn differences(told: [Turn], planned: [Turn], spans: [Span]) -> List<Difference> {
  var found = List<Difference>()
  for span in spans.filter(span => not telling.are_alike(told, planned, span.from)) {
    (was, becomes) = (plugs_at(told, span.from), plugs_at(planned, span.from))
    if edit found.last() is some(last)
        and last.span.until == span.from
        and last.becomes == becomes
        and (last.was == was or becomes.is_empty()) {
      last.span = Span { from: last.span.from, until: span.until }
    } else {
      found.push(Difference { span, was, becomes })
    }
  }

  found
}

fn plugs_at(turns: [Turn], minute: Int) -> List<Plug> {
  turns.filter(turn => turn.span.covers(minute)).flat_map(turn => turn.plugs)
}

fn in_words(difference: Difference) -> Text {
  Difference { span, was, becomes } = difference
  if becomes.is_empty() { return "Lost {span.label()}." }
  (old_places, new_places) = (reasons.places_of(was), reasons.places_of(becomes))
  if was.is_empty() { return "Gained {span.label()}, with {new_places}." }
  if old_places == new_places {
    return "For {span.label()}, the outlets are the same, but a machine's figures have changed."
  }

  if was.map(plug => plug.machine) != becomes.map(plug => plug.machine) {
    return "For {span.label()}, it's now {new_places}, instead of {old_places}."
  }

  var moves = List<Text>()
  for at, plug in becomes {
    if plug.outlet == was[at].outlet { continue }
    moves.push("{plug.machine.name} moves from outlet {was[at].outlet} to outlet {plug.outlet}")
  }

  "For {span.label()}, {reasons.listed(moves)}."
}
