// Pins a turn, after showing what that would cost the others or why it can't be done.
import ../changes
import ../rules/diary { Day }
import ../rules/jobs { Turn }
import ../rules/plan { Plan }
import ../rules/reasons
import ../rules/times { Span, hour, midnight, quarter }
import ../state
import ./dialogs
import ./fields { DurationField, FormDialog, TimeField }

type Preview = possible(Plan) | refused(Text)

// `turn` is the turn that was clicked, if there was one.
pub view PinDialog(turn: Turn?) {
  var job = turn?.job else state.plan.open_jobs().first()?.id else 0
  var from: Int = first_guess(turn).from
  var minutes = first_guess(turn).length()

  live span = Span { from: @from, until: min(@from + @minutes, midnight) }
  live preview = preview_of(state.site.today, @job, @span)
  live refusal: Text? = if @preview is :refused(reason) {
    "That can't be pinned. {reason}"
  } else {
    none
  }

  <FormDialog
    title="Pin a turn"
    accept="Pin it"
    can_accept={@refusal is none}
    problems={[@refusal]}
    on.accept={if changes.pin(@job, @span) { dialogs.close() }}
  >
    <p class="muted">
      "A pinned turn keeps its time and its outlets, and the rest are planned around it."
    </p>
    <label>
      "Job"
      <select value={edit @job}>
        for choice in state.plan.open_jobs() {
          <option value={choice.id}>"{choice.crew}: {choice.name}"</option>
        }
      </select>
    </label>
    <div class="side-by-side">
      <TimeField
        label="From"
        minute={edit @from}
        earliest={max(state.plan.now, state.hours.from)}
        latest={state.hours.until - quarter}
      />
      <DurationField label="For" minutes={edit @minutes} longest={state.hours.until - @from}/>
    </div>
    if @preview is :possible(after) {
      <div class="outcome" role="status">
        for pin in after.turns_at(@span.from) if pin.job == @job key pin.job {
          <b>"{pin.span.label()}, with {reasons.places(pin)}."</b>
        }
        <span>{effect_on_shares(state.plan, after)}</span>
      </div>
    }
  </FormDialog>
}

// The rest of the turn that was clicked, or else the first job's next hour.
fn first_guess(turn: Turn?) -> Span {
  if turn?.span.rest(state.plan.now) is some(rest) { return rest }
  from = max(state.next_quarter, state.plan.open_jobs().first()?.window.from else 0)
  Span { from, until: min(from + hour, midnight) }
}

fn preview_of(today: Day, job: Int, span: Span) -> Preview {
  var after = copy today.plan
  after.pin(job, span, today.promised()) catch refusal {
    return :refused(reasons.of_pin_refusal(refusal, today.plan, span))
  }

  :possible(after)
}

fn effect_on_shares(before: Plan, after: Plan) -> Text {
  var effects = List<Text>()
  for crew in before.setup.crews {
    (was, becomes) = (diary.share_in(before, crew).percent(), diary.share_in(after, crew).percent())
    if was != becomes { effects.push("{crew.name} {was}% → {becomes}%") }
  }

  if effects.is_empty() { "No crew's share changes." } else { "Shares: {effects.join(", ")}." }
}

pub view UnpinDialog(pin: Turn) {
  <FormDialog
    title="Pinned turn"
    accept="Unpin it"
    on.accept={
      changes.unpin(pin)
      dialogs.close()
    }
  >
    <div class="outcome"><b>"{pin.span.label()}, with {reasons.places(pin)}."</b></div>
    <p class="muted">"Without its pin, this job takes its turn in the queue like any other."</p>
  </FormDialog>
}
