// Puts refusals into words.
import ./jobs { Plug, Turn }
import ./pairing { Obstacle }
import ./plan { PinRefusal, Plan }
import ./power { Machine, kw }
import ./safety { Overload }
import ./times { Span, clock, duration }

pub fn of_obstacle(obstacle: Obstacle) -> Text {
  match obstacle {
    :no_outlet_suits(machine) => "No outlet can take “{machine.name}”, which is {phases_of(machine)}, draws {kw(machine.draw.running)} and starts at {kw(machine.draw.starting)}."
    :outlets_dead(machine) => "Every outlet that could take “{machine.name}” is dead."
    :outlets_taken(machine) => "There's no outlet left for “{machine.name}”."
    :overload(overload) => of_overload(overload)
  }
}

fn phases_of(machine: Machine) -> Str {
  if machine.is_three_phase { "three-phase" } else { "single-phase" }
}

fn of_overload(overload: Overload) -> Text {
  cause = match overload.stage {
    :running => "Running this"
    :starting => "The starting surge"
  }

  "{cause} would take {overload.circuit.in_sentence} to {kw(overload.load)}, and its limit is {kw(overload.limit)}."
}

pub fn of_pin_refusal(refusal: PinRefusal, plan: Plan, span: Span) -> Text {
  match refusal {
    :no_such_job => "That job is no longer on the plan."
    :in_the_past => "It's already {clock(plan.now)}, and time that has passed can't be changed."
    :outside_window(window) =>
      "This job can only run between {clock(window.from)} and {clock(window.until)}."
    :already_pinned(other) => "This job is already pinned for {other.label()}."
    :longer_than_needed(0) => "All the time that this job asked for is used or pinned."
    :longer_than_needed(left) => "This job needs only {duration(left)} more."
    :blocked(obstacle) => ([of_obstacle(obstacle)].list() + pins_during(plan, span)).join(" ")
  }
}

pub fn pins_during(plan: Plan, span: Span) -> List<Text> {
  plan.pins()
    .filter(pin => pin.span.overlaps(span))
    .map(pin => "“{plan.setup.job_of(pin).name}” is pinned for {pin.span.label()}.")
}

pub fn places(turn: Turn) -> Text { places_of(turn.plugs) }

pub fn places_of(plugs: [Plug]) -> Text {
  listed(plugs.map(plug => "{plug.machine.name} at outlet {plug.outlet}"))
}

pub fn listed(items: [Text]) -> Text {
  if items.size < 2 { return items.join("") }
  "{items[..items.size - 1].join(", ")} and {items[items.size - 1]}"
}

expect listed(["A"]) == "A" and listed(["A", "B", "C"]) == "A, B and C"
