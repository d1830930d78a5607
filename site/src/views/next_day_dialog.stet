// Closes today, showing the credit that each crew takes forward, and starts the next day.
import ../rules/diary
import ../rules/jobs { Job }
import ../rules/sample
import ../rules/times { duration }
import ../state
import ./dates { weekday }
import ./dialogs
import ./fields { FormDialog }

pub view NextDayDialog() {
  var date = diary.next_working_day(state.site.today.date)
  var left_out = Set<Int>()
  live offered: List<Job> = sample.jobs_on(@date) else state.plan.setup.jobs.map(diary.repeated)
  live owed = diary.crews_for_tomorrow(state.plan).filter(crew => crew.credit > 0)

  fn start() {
    state.start_day(@date, @offered.filter(job => not @left_out.has(job.id)))
    dialogs.close()
  }

  <FormDialog
    title="End {weekday(state.site.today.date)}"
    accept="Start {weekday(@date)}"
    on.accept={start()}
  >
    if state.plan.turns.any(turn => state.plan.now < turn.span.until) {
      <p class="alert warning">
        "Some turns are still to come. They'll count as having run, and the day can't be reopened."
      </p>
    }
    <h3>"Waiting that carries over as credit"</h3>
    if @owed.is_empty() { <p>"Nobody went short."</p> }
    <ul class="credits">
      for crew in @owed {
        <li class="crew-{crew.color}">"{crew.name} "<b>{duration(crew.credit)}</b></li>
      }
    </ul>
    if not @offered.is_empty() {
      <fieldset class="entry-rows">
        <legend>"Jobs to start {weekday(@date)} with"</legend>
        for job in @offered {
          <label>
            <input
              type="checkbox"
              checked={not @left_out.has(job.id)}
              on.change={
                if checked { _ = @left_out.swap_remove(job.id) } else { _ = @left_out.add(job.id) }
              }
            />
            "{job.crew}: {job.name}, {duration(job.minutes)}"
          </label>
        }
      </fieldset>
    }
  </FormDialog>
}
