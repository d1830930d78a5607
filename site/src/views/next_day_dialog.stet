// Closes today, showing the credit that each crew takes forward, and starts the next day.
import time { Date }
import ../rules/diary
import ../rules/jobs { Job }
import ../rules/sample
import ../rules/times { duration }
import ../state
import ../wall_clock
import ./dates { weekday }
import ./fields { FormDialog }

pub view NextDayDialog() {
  var date = suggested_date()
  var left_out = Set<Int>()
  live scripted = if state.is_sample { sample.jobs_on(@date) } else { none }
  live offered: List<Job> = @scripted else state.plan.setup.jobs.map(diary.repeated)
  live owed = diary.crews_for_tomorrow(state.plan).filter(crew => crew.credit > 0)
  live is_date_open =
    state.is_sample or (@date > state.site.today.date and @date >= wall_clock.now.date)

  <FormDialog
    title="End {weekday(state.site.today.date)}"
    accept="Start {weekday(@date)}"
    can_accept={@is_date_open}
    problems={[
      if @is_date_open { none } else { "Choose a day that's after this one, and hasn't passed." },
    ]}
    on.accept={state.start_day(@date, @offered.filter(job => not @left_out.has(job.id)))}
  >
    if state.plan.turns.any(turn => state.plan.now < turn.span.until) {
      <p class="alert warning">
        "Some turns are still to come. They'll count as having run, and the day can't be reopened."
      </p>
    }
    <h3>"Waiting that carries over as credit"</h3>
    if @owed.is_empty() { <p>"Nobody went short."</p> }
    <ul class="credits">
      for crew in @owed {
        <li class="crew-{crew.color}">"{crew.name} "<b>{duration(crew.credit)}</b></li>
      }
    </ul>
    if not state.is_sample {
      <label>"Next working day" <input type="date" required value={edit @date}/></label>
    }
    if not @offered.is_empty() {
      <fieldset class="entry-rows">
        <legend>"Jobs to start {weekday(@date)} with"</legend>
        for job in @offered {
          <label>
            <input
              type="checkbox"
              checked={not @left_out.has(job.id)}
              on.change={
                if checked { _ = @left_out.swap_remove(job.id) } else { _ = @left_out.add(job.id) }
              }
            />
            "{job.crew}: {job.name}, {duration(job.minutes)}"
          </label>
        }
      </fieldset>
    }
  </FormDialog>
}

fn suggested_date() -> Date {
  (planned, today) = (state.site.today.date, wall_clock.now.date)
  if not state.is_sample and today > planned { today } else { diary.next_working_day(planned) }
}
