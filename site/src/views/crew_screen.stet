// One crew's screen: where and when to plug in, and why they wait. Nothing on it moves or blinks.
import icons { Icon }
import time { Date }
import ../rules/briefing { Briefing, JobBriefing }
import ../rules/jobs { Turn }
import ../rules/news { JobNews }
import ../rules/reasons
import ../rules/times { Minute, clock, duration }
import ./dates
import ./job_news { NewsList }

pub view CrewScreen(briefing: Briefing, date: Date, now: Minute, news: List<JobNews> = []) {
  <header class="crew-{briefing.crew.color}">
    <h1>{briefing.crew.name}</h1>
    <p>{dates.day_and_time(date, now)}</p>
  </header>
  if not news.is_empty() {
    <section class="sheet news" aria-label="What has changed">
      <h2>"Changed since you were told"</h2>
      <NewsList news={news}/>
    </section>
  }
  <div class="jobs">
    for at, job in briefing.jobs key at { <JobCard job={job} now={now}/> }
  </div>
  <Fairness briefing={briefing}/>
}

// The sample's crews have common names, so a real crew could take its turns for their own.
pub view SampleWarning() {
  <p class="alert warning"><b>"This is the sample week, and not a real site's plan."</b></p>
}

view JobCard(job: JobBriefing, now: Minute) {
  live status = job.status(now)
  live turns = job.turns_left(now)

  <article data-job={job.name} class.on={@status is :on(_)} class.next={@status is :next(_)}>
    <div class="band">
      <h2>{job.name}</h2>
      <p class="headline" role="status">
        match @status {
          :on(_) => <Icon name={icons.zap}/>
          :next(_) => <Icon name={icons.hourglass}/>
          :no_turn | :out_of_turns => <Icon name={icons.unplug}/>
          :done => <Icon name={icons.check}/>
        }
        {@status.headline()}
      </p>
    </div>
    <div class="details">
      if job.waits.first_where(wait => wait.span.covers(now)) is some(wait) {
        <div class="why"><b>{wait.cause}</b><span>{wait.detail}</span></div>
      } else if now < job.opens and @status is :no_turn {
        for at, wait in job.waits key at {
          <div class="why">
            <span>"{wait.span.label()} "</span><b>"{wait.cause} "</b><span>{wait.detail}</span>
          </div>
        }
      } else if now < job.opens {
        <div class="why"><b>"This job's hours begin at {clock(job.opens)}."</b></div>
      }
      match @status {
        :on(turn) => {
          <Plugs turn={turn}/>
          <p class="afterward">{job.afterward(now)}</p>
        }
        :next(turn) => {
          <h3>"{how_soon(turn, now)}, plug in here"</h3>
          <Plugs turn={turn}/>
        }
        :no_turn | :out_of_turns | :done => <p>"Leave these machines unplugged."</p>
      }
      if @turns.size > 1 {
        <ul class="later" aria-label="Later turns">
          for at, turn in @turns[1..] key at {
            <li><b>"{turn.span.label()} "</b><span>{reasons.places(turn)}</span></li>
          }
        </ul>
      }
    </div>
  </article>
}

// A countdown would be wrong on a day that hasn't begun.
fn how_soon(turn: Turn, now: Minute) -> Text {
  if not times.has_day_begun(now) { return "At {clock(turn.span.from)}" }
  "In {duration(turn.span.from - now)}"
}

view Plugs(turn: Turn) {
  <ul class="plugs">
    for at, plug in turn.plugs key at {
      <li>
        <span class="number"><small>"Outlet "</small>"{plug.outlet} "</span>
        <span>{plug.machine.name}</span>
      </li>
    }
  </ul>
}

view Fairness(briefing: Briefing) {
  share = briefing.share

  <section class="sheet fairness" aria-label="Your share">
    if share.asked > 0 {
      <p>
        <b>"Today you get {duration(share.given)} of the {duration(share.asked)} you asked for."</b>
      </p>
      <p>"That's {share.percent()}%, and the site as a whole gets {briefing.site_percent}%."</p>
      if share.credit > 0 and not share.spends_credit() {
        amount = if share.given == 0 { "no" } else { "less than {duration(times.quarter)} of" }
        <p>"You get {amount} power today, so you keep your {duration(share.credit)} of credit."</p>
        if share.missed() > 0 {
          <p>
            "The {duration(share.missed())} you miss is added, which makes {duration(share.credit_for_tomorrow())} for tomorrow."
          </p>
        }
      } else {
        if share.credit > 0 {
          <p>"Your {duration(share.credit)} of credit is counted in today's plan."</p>
        }
        if share.missed() > 0 {
          <p>"The {duration(share.missed())} you miss becomes credit for tomorrow."</p>
        }
      }
    } else {
      <p><b>"You aren't in the queue today."</b></p>
      if share.credit > 0 {
        <p>"Your {duration(share.credit)} of credit is kept for when you are."</p>
      }
    }
  </section>
}
