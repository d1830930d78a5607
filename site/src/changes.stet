// Makes the foreman's changes. It asks before one disturbs a pin, and offers to undo each.
import widgets/dialog
import widgets/toasts
import ./rules/edits { Edit }
import ./rules/jobs { Turn }
import ./rules/plan { Plan }
import ./rules/reasons
import ./rules/times { Span }
import ./rules/undoing { Step }
import ./state

// Returns whether the change was made.
pub fn make(change: Edit, notice: Str) -> Bool {
  {
    agreed = edits.pins_in_the_way(state.plan, change)
    if not agreed.is_empty() and not await may_disturb(agreed, change) { return false }
    offer_undo(notice, state.change_plan(:revise(change, agreed)))
  } catch _ {
    toasts.show("Nothing was changed, since a new pin is in the way.", kind: :warning)
    return false
  }

  true
}

fn may_disturb(pins: [Turn], change: Edit) -> Bool {
  after = edits.apply(state.plan, change, pins)
  day_asked_about = state.day_shown
  has_agreed = await dialog.confirm(
    "A pinned turn is in the way",
    detail: pins.map(pin => fate_of(pin, state.plan, after)).join(" "),
    accept: "Go ahead",
    decline: "Change nothing",
  )

  // Another tab may have moved on while the question was open.
  has_agreed and state.day_shown == day_asked_about
}

fn fate_of(pin: Turn, before: Plan, after: Plan) -> Text {
  subject = "“{before.setup.job_of(pin).name}”, {pin.span.label()},"
  if after.pins().first_where(it => it.job == pin.job and it.span.until == pin.span.until)
      is some(moved) {
    return "{subject} would keep its time, with {reasons.places(moved)}."
  }

  "{subject} would lose its pin."
}

// Returns false for a pin that's refused. The dialog that asked for it is already showing why.
pub fn pin(job: Int, span: Span) -> Bool {
  step = state.change_plan(:pin(job, span)) catch _ { return false }
  offer_undo("Pinned for {span.label()}.", step)
  true
}

pub fn unpin(turn: Turn) { offer_undo("Unpinned.", state.change_plan(:unpin(turn))) }

// The number makes each offer a new one, even if the same change is made again after its Undo.
data Offer { number: Int, notice: Text, step: Step }

var latest_offer: Offer? = none

fn offer_undo(notice: Str, step: Step) {
  @latest_offer = Offer { number: (@latest_offer?.number else 0) + 1, notice, step }
}

// An action would count as part of the save that called it, and cutting that short brings a warning
// that the form's text may be lost. A task belongs to no form.
task wait_for_undo {
  restart on @latest_offer

  offer = @latest_offer else return
  if await toasts.show_with_button(offer.notice, "Undo") and not state.undo(offer.step) {
    toasts.show("It's too late to undo that, since the day has moved on.", kind: :warning)
  }
}
