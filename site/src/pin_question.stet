// Asks the foreman before an edit disturbs a pin.
import widgets/dialog
import ./rules/edits { Edit }
import ./rules/jobs { Turn }
import ./rules/plan { Plan }
import ./rules/reasons
import ./state

pub type NotAgreed = declined | overtaken

// Returns the pins that he lets go of. He isn't asked if none is in the way.
pub fn ask(change: Edit) -> List<Turn> {
  pins = edits.pins_in_the_way(state.plan, change)
  if pins.is_empty() { return [] }
  (asked_on, asked_about, fates) =
    (copy state.day_shown, copy state.plan.setup, fates_of(pins, change))
  has_agreed = await dialog.confirm(
    "A pinned turn is in the way",
    detail: fates.join(" "),
    accept: "Go ahead",
    decline: "Change nothing",
  )

  // Another tab may have moved on while the question was open.
  if not has_agreed or state.day_shown != asked_on { fail NotAgreed.declined }
  if change.is_overtaken(asked_about, state.plan.setup)
      or not fates_of(pins, change).all(fate => fates.has(fate)) {
    fail NotAgreed.overtaken
  }

  pins
}

// What a change would do to each of these pins that's still to come.
fn fates_of(pins: [Turn], change: Edit) -> List<Text> {
  after = edits.apply(state.plan, change, pins, state.site.today.promised())
  state.plan.pins().filter(pin => pins.has(pin)).map(pin => fate_of(pin, state.plan, after))
}

fn fate_of(pin: Turn, before: Plan, after: Plan) -> Text {
  subject = "“{before.setup.job_of(pin).name}”, {pin.span.label()},"
  if after.pins().first_where(it => it.job == pin.job and it.span.until == pin.span.until)
      is some(moved) {
    return "{subject} would keep its time, with {reasons.places(moved)}."
  }

  "{subject} would lose its pin."
}
