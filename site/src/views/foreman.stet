// The foreman's screen, which has the whole of today.
import icons { Icon }
import ../rules/diary
import ../rules/plan { Plan }
import ../rules/shares { Share }
import ../rules/times { duration }
import ../state
import ./board { Board }
import ./dates
import ./dialogs
import ./sample_clock { SampleClock }
import ./timeline { Timeline }
import ./who_to_tell { WhoToTell }

pub view ForemanScreen() {
  <main class="screen">
    if state.is_sample and not state.has_own_site { <Welcome/> }
    <header>
      <div>
        <div class="when">
          <h1>{dates.day_and_time(state.site.today.date, state.plan.now)}</h1>
          <SampleClock/>
        </div>
        <p class="summary">{summary(state.plan)}</p>
      </div>
      <div class="row actions">
        <button
          class.primary={not state.is_day_over}
          disabled={state.plan.now == times.midnight}
          on.click={dialogs.open(:job(none))}
        >
          <Icon name={icons.plus}/>"Add a job"
        </button>
        <button disabled={state.plan.open_jobs().is_empty()} on.click={dialogs.open(:pin(none))}>
          <Icon name={icons.pin}/>"Pin a turn"
        </button>
        <button on.click={dialogs.open(:limits)}><Icon name={icons.gauge}/>"Limits"</button>
        if state.is_day_ahead {
          <button on.click={dialogs.open(:move_day)}>
            <Icon name={icons.calendar}/>"Move the day"
          </button>
        } else {
          <button class.primary={state.is_day_over} on.click={dialogs.open(:next_day)}>
            <Icon name={icons.sunset}/>"End the day"
          </button>
        }
      </div>
    </header>
    <Board plan={state.plan}/>
    if not state.plan.setup.jobs.is_empty() or not state.site.today.told.is_empty() {
      <WhoToTell today={state.site.today} shown_for={state.day_shown}/>
    }
    if state.plan.setup.jobs.is_empty() {
      <NoJobs/>
    } else {
      <Timeline plan={state.plan} told={state.site.today.told} is_today={true}/>
    }
  </main>
}

view Welcome() {
  <p class="welcome">
    <b>"One generator, too many trades. "</b>
    "This is a sample site: mark an outlet dead or add a latecomer, and watch the turns change. "
    <button class="link" on.click={dialogs.open(:new_site)}>"Set up your own"</button>
  </p>
}

view NoJobs() {
  <section class="sheet no-jobs">
    <h2>"No jobs yet"</h2>
    <p>
      "Add a job for each machine, or for each set that runs together, like a saw and its dust extractor."
    </p>
    if state.is_day_over { <p>"To plan for tomorrow, end the day first."</p> }
  </section>
}

fn summary(plan: Plan) -> Text {
  Share { asked, given, .. } = diary.site_share(plan)
  if asked == 0 { return "There's nothing to share out yet." }
  if given == asked {
    return "There's power for all {duration(asked)} that the crews asked for."
  }

  "The plan covers {duration(given)} of the {duration(asked)} that the crews asked for."
}
