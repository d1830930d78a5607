// The way in to each crew's screen.
import ../rules/briefing { Briefing }
import ../rules/names
import ../rules/news
import ../state
import ./crew_screen { CrewScreen, SampleWarning }
import ./handouts { CopyLinkButton }
import ./sample_clock { SampleClock }

// `chosen` is from the address, so it may not be any crew's name.
pub view CrewsScreen(chosen: Text?) {
  live crews = names.crews_with_a_screen(state.site.today)

  <main class="screen">
    if state.is_sample { <SampleWarning/> }
    if @crews.first_where(crew => crew.name == chosen) is some(crew) {
      told = state.site.today.told.filter(told => told.is_about(crew.name))
      <CrewScreen
        briefing={Briefing(state.site.today, crew)}
        date={state.site.today.date}
        now={state.plan.now}
        news={told.flat_map(it => news.by_job(it, state.plan))}
      />
      <footer class="row">
        <CopyLinkButton today={state.site.today} shown_for={state.day_shown} crew={crew}/>
        <SampleClock/>
      </footer>
    } else {
      <hgroup>
        <h1>"Which crew are you?"</h1>
        <p class="muted">
          if @crews.is_empty() {
            "No crew has asked for power today."
          } else {
            "Each crew has a screen that says where and when to plug in."
          }
        </p>
      </hgroup>
      <nav aria-label="Crews">
        for crew in @crews { <CrewLink briefing={Briefing(state.site.today, crew)}/> }
      </nav>
    }
  </main>
}

view CrewLink(briefing: Briefing) {
  <a class="crew-{briefing.crew.color}" href="?screen=crews&crew={briefing.crew.name}">
    <h2>{briefing.crew.name}</h2>
    for at, job in briefing.jobs key at {
      status = job.status(state.plan.now)
      <p class.on={status is :on(_)} class.next={status is :next(_)}>
        <span>{job.name}</span><b>{status.headline()}</b>
      </p>
    }
    if briefing.jobs.is_empty() { <p>"Not in the queue today"</p> }
  </a>
}
