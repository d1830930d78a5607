// The foreman's screen, which has the whole of today.
import icons { Icon }
import ../rules/diary
import ../rules/plan { Plan }
import ../rules/shares { Share }
import ../rules/times { clock, duration }
import ../state
import ./board { Board }
import ./dates
import ./dialogs
import ./sample_clock { SampleClock }
import ./timeline { Timeline }

pub view ForemanScreen() {
  <main class="screen">
    <header>
      <div>
        <div class="when">
          <h1>"{dates.weekday(state.site.today.date)} {clock(state.plan.now)}"</h1>
          <SampleClock/>
        </div>
        <p class="summary">{summary(state.plan)}</p>
      </div>
      <div class="row actions">
        <button
          class.primary={not state.is_day_over}
          disabled={state.plan.now == times.midnight}
          on.click={dialogs.open(:job(none))}
        >
          <Icon name={icons.plus}/>"Add a job"
        </button>
        <button disabled={state.plan.open_jobs().is_empty()} on.click={dialogs.open(:pin(none))}>
          <Icon name={icons.pin}/>"Pin a turn"
        </button>
        <button on.click={dialogs.open(:limits)}><Icon name={icons.gauge}/>"Limits"</button>
        <button class.primary={state.is_day_over} on.click={dialogs.open(:next_day)}>
          <Icon name={icons.sunset}/>"End the day"
        </button>
      </div>
    </header>
    <Board plan={state.plan}/>
    <Timeline plan={state.plan}/>
  </main>
}

fn summary(plan: Plan) -> Text {
  Share { asked, given, .. } = diary.site_share(plan)
  if asked == 0 { return "There's nothing to share out yet." }
  if given == asked {
    return "There's power for all {duration(asked)} that the crews asked for."
  }

  "The plan covers {duration(given)} of the {duration(asked)} that the crews asked for."
}
