// Makes the foreman's changes. It asks before one disturbs a pin, and offers to undo each.
import widgets/dialog
import widgets/toasts
import ./rules/edits { Edit }
import ./rules/jobs { Turn }
import ./rules/names
import ./rules/plan { ChangesHands, Plan }
import ./rules/reasons
import ./rules/relabeling { RowsChanged }
import ./rules/renaming { Renaming }
import ./rules/setup { Crew, Setup }
import ./rules/sites { DayShown }
import ./rules/telling { Told }
import ./rules/times { Span }
import ./rules/undoing { Step }
import ./state

// Why the latest change was refused. Notices are hidden while a form is open, so the form shows
// this.
pub var refusal: Text? = none

pub fn forget_refusal() { @refusal = none }

// Returns whether the change was made. A form that doesn't follow the plan passes the setup that it
// was filled in from. The save can fail, so only `once_saved` may say that something is saved.
pub fn make(
  change: Edit,
  notice: Str,
  once_saved: Str? = none,
  filled_from: Setup? = none,
) -> Bool {
  forget_refusal()
  seen = copy (filled_from else state.plan.setup)
  if change.is_overtaken(seen, state.plan.setup) { return refuse_overtaken() }
  {
    agreed = edits.pins_in_the_way(state.plan, change)
    if not agreed.is_empty() {
      told = fates_of(agreed, change)
      if not await may_disturb(told) { return false }
      if change.is_overtaken(seen, state.plan.setup)
          or not fates_of(agreed, change).all(fate => told.has(fate)) {
        return refuse_overtaken()
      }
    }

    offer_undo(notice, :replan(state.change_plan(:revise(change, agreed))), once_saved: once_saved)
  } catch failure {
    if failure is RowsChanged(stale) { fail stale }
    reason = if failure is ChangesHands(_) {
      "that job's turn has now begun"
    } else {
      "a new pin is in the way"
    }

    return refuse("Nothing was changed, since {reason}.")
  }

  true
}

fn refuse_overtaken() -> Bool {
  refuse("Nothing was changed, since the plan has moved on. Please start again.")
}

fn refuse(why: Str) -> Bool {
  @refusal = why
  toasts.show(why, kind: :warning)
  false
}

fn may_disturb(fates: [Text]) -> Bool {
  day_asked_about = state.day_shown
  has_agreed = await dialog.confirm(
    "A pinned turn is in the way",
    detail: fates.join(" "),
    accept: "Go ahead",
    decline: "Change nothing",
  )

  // Another tab may have moved on while the question was open.
  has_agreed and state.day_shown == day_asked_about
}

// What a change would do to each of these pins that's still to come.
fn fates_of(pins: [Turn], change: Edit) -> List<Text> {
  after = edits.apply(state.plan, change, pins, state.site.today.promised())
  state.plan.pins().filter(pin => pins.has(pin)).map(pin => fate_of(pin, state.plan, after))
}

fn fate_of(pin: Turn, before: Plan, after: Plan) -> Text {
  subject = "“{before.setup.job_of(pin).name}”, {pin.span.label()},"
  if after.pins().first_where(it => it.job == pin.job and it.span.until == pin.span.until)
      is some(moved) {
    return "{subject} would keep its time, with {reasons.places(moved)}."
  }

  "{subject} would lose its pin."
}

// Returns false for a pin that's refused. The dialog that asked for it is already showing why.
pub fn pin(job: Int, span: Span) -> Bool {
  step = state.change_plan(:pin(job, span)) catch _ { return false }
  offer_undo("Pinned for {span.label()}.", :replan(step))
  true
}

pub fn unpin(turn: Turn) {
  if state.plan.turns.has(turn) {
    offer_undo("Unpinned.", :replan(state.change_plan(:unpin(turn))))
  } else {
    _ = refuse_overtaken()
  }
}

pub fn share_afresh(offer: Step) {
  if state.share_afresh(offer) {
    offer_undo("The rest of the day is shared out afresh.", :replan(offer))
  } else {
    _ = refuse_overtaken()
  }
}

// Returns false for a name that's refused, which the dialog then explains. The same name isn't a
// change, so it leaves the offer of Undo as it is.
pub fn rename_crew(crew: Crew, typed: Str) -> Bool {
  if names.is_unchanged(typed, crew.name) { return true }
  step = state.rename_crew(crew, typed) catch _ { return false }
  offer_undo("“{step.rename.from}” is now “{step.rename.to}”.", :rename(step))
  true
}

// Telling isn't a change to the plan, so it leaves the offer of Undo as it is.
pub fn tell(shown: [Told], shown_for: DayShown) {
  state.tell(shown, shown_for)
  if not state.is_saved { toasts.show("Marked as told. A reload will lose this.") }
}

type Undoable = replan(Step) | rename(Renaming)

fn undo(made: Undoable) -> Bool {
  match made {
    :replan(step) => state.undo(step)
    :rename(step) => state.undo_rename(step)
  }
}

// The number makes each offer a new one, even if the same change is made again after its Undo.
data Offer { number: Int, notice: Text, step: Undoable }

var latest_offer: Offer? = none

// The warning that a save has failed doesn't come back once it's dismissed, so each notice says so.
fn offer_undo(notice: Str, step: Undoable, once_saved: Str? = none) {
  told: Text = if state.is_saved {
    once_saved else notice
  } else {
    "{notice} A reload will lose this."
  }

  @latest_offer = Offer { number: (@latest_offer?.number else 0) + 1, notice: told, step }
}

// An action would count as part of the save that called it, and cutting that short brings a warning
// that the form's text may be lost. A task belongs to no form.
task wait_for_undo {
  restart on @latest_offer

  offer = @latest_offer else return
  if await toasts.show_with_button(offer.notice, "Undo") and not undo(offer.step) {
    toasts.show("It's too late to undo that, since the day has moved on.", kind: :warning)
  }
}
