// Makes the foreman's changes. It asks before one disturbs a pin, and offers to undo each.
import widgets/toasts
import ./pin_question { NotAgreed }
import ./rules/edits { Edit }
import ./rules/jobs { Turn }
import ./rules/names
import ./rules/plan { ChangesHands, PinRefusal }
import ./rules/relabeling { RowsChanged }
import ./rules/renaming { Renaming }
import ./rules/safety { Fault }
import ./rules/setup { Crew }
import ./rules/sites { DayShown }
import ./rules/telling { Told }
import ./rules/times { Span }
import ./rules/undoing { Step }
import ./state

pub type Verdict = made | declined | refused(Refusal)

pub table Refusal | message: Str {
  overtaken       | "Nothing was changed, since the plan has moved on. Please start again."
  turn_has_begun  | "Nothing was changed, since that job's turn has now begun."
  new_pin         | "Nothing was changed, since a new pin is in the way."
}

// The save can fail, so only `once_saved` may say that something is saved. Only new limits can fail
// with RowsChanged, which is their form's to explain.
pub fn make(change: Edit, notice: Str, once_saved: Str? = none) -> Verdict fails RowsChanged {
  step = state.change_plan(:revise(change, await pin_question.ask(change))) catch failure {
    return match failure {
      NotAgreed(:declined) => :declined
      NotAgreed(:overtaken) => refuse(:overtaken)
      ChangesHands(_) => refuse(:turn_has_begun)
      Fault(_) | PinRefusal(_) => refuse(:new_pin)
      RowsChanged(stale) => fail stale
    }
  }

  offer_undo(notice, :replan(step), once_saved: once_saved)
  :made
}

// Notices are hidden while a form is open, so a form has to show the refusal too.
pub fn refuse(why: Refusal) -> Verdict {
  toasts.show(why.message, kind: :warning)
  :refused(why)
}

// Returns false for a pin that's refused. The dialog that asked for it is already showing why.
pub fn pin(job: Int, span: Span) -> Bool {
  step = state.change_plan(:pin(job, span)) catch _ { return false }
  offer_undo("Pinned for {span.label()}.", :replan(step))
  true
}

pub fn unpin(turn: Turn) {
  if state.plan.turns.has(turn) {
    offer_undo("Unpinned.", :replan(state.change_plan(:unpin(turn))))
  } else {
    _ = refuse(:overtaken)
  }
}

pub fn share_afresh(offer: Step) {
  if state.share_afresh(offer) {
    offer_undo("The rest of the day is shared out afresh.", :replan(offer))
  } else {
    _ = refuse(:overtaken)
  }
}

// Returns false for a name that's refused, which the dialog then explains. The same name isn't a
// change, so it leaves the offer of Undo as it is.
pub fn rename_crew(crew: Crew, typed: Str) -> Bool {
  if names.is_unchanged(typed, crew.name) { return true }
  step = state.rename_crew(crew, typed) catch _ { return false }
  offer_undo("“{step.rename.from}” is now “{step.rename.to}”.", :rename(step))
  true
}

// Telling isn't a change to the plan, so it leaves the offer of Undo as it is.
pub fn tell(shown: [Told], shown_for: DayShown) {
  state.tell(shown, shown_for)
  if not state.is_saved { toasts.show("Marked as told. A reload will lose this.") }
}

type Undoable = replan(Step) | rename(Renaming)

fn undo(made: Undoable) -> Bool {
  match made {
    :replan(step) => state.undo(step)
    :rename(step) => state.undo_rename(step)
  }
}

// The number makes each offer a new one, even if the same change is made again after its Undo.
data Offer { number: Int, notice: Text, step: Undoable }

var latest_offer: Offer? = none

// The warning that a save has failed doesn't come back once it's dismissed, so each notice says so.
fn offer_undo(notice: Str, step: Undoable, once_saved: Str? = none) {
  text: Text = if state.is_saved {
    once_saved else notice
  } else {
    "{notice} A reload will lose this."
  }

  @latest_offer = Offer { number: (@latest_offer?.number else 0) + 1, notice: text, step }
}

// An action would count as part of the save that called it, and cutting that short brings a warning
// that the form's text may be lost. A task belongs to no form.
task wait_for_undo {
  restart on @latest_offer

  offer = @latest_offer else return
  if await toasts.show_with_button(offer.notice, "Undo") and not undo(offer.step) {
    toasts.show("It's too late to undo that, since the day has moved on.", kind: :warning)
  }
}
