// The crews that don't know their turns.
import icons { Icon }
import worker
import ../changes
import ../rules/afresh { Gain, gains_for_the_worst_off }
import ../rules/diary { Day }
import ../rules/news { JobNews }
import ../rules/reasons
import ../rules/setup { Crew }
import ../rules/sites { DayShown }
import ../rules/telling { Told }
import ../rules/times { duration }
import ./dialogs
import ./handouts { CopyLinkButton }
import ./job_news { NewsList }
import ./rename_dialog { RenameButton }

// `turns` is what the crew will have been told, once the foreman says so. A crew that hasn't been
// told yet has no `changed`.
data Entry { key name: Text, crew: Crew, changed: List<JobNews>?, turns: Told }

pub view WhoToTell(today: Day, shown_for: DayShown) {
  live entries = entries_of(today)

  <section class="sheet telling" aria-label="Who to tell">
    <header>
      <h2>
        if @entries.is_empty() { "Nobody to tell" } else { "Who to tell" }
      </h2>
      <ShareAfresh today={today}/>
      if not @entries.is_empty() {
        shown = @entries.map(entry => entry.turns)
        <button on.click={changes.tell(shown, shown_for)}>
          <Icon name={icons.check_check}/>"Everyone's told"
        </button>
      }
    </header>
    for entry in @entries {
      <div class="entry crew-{entry.crew.color}">
        <div class="name">
          <h3>{entry.name}</h3>
          // A crew with jobs has its pencil on the timeline.
          if entry.turns.jobs.is_empty() { <RenameButton crew={entry.crew}/> }
        </div>
        <div class="news">
          if entry.changed is some(changed) {
            <NewsList news={changed}/>
          } else {
            <p>"Not told yet"</p>
          }
        </div>
        <div class="row">
          <button aria-label="Told: {entry.name}" on.click={changes.tell([entry.turns], shown_for)}>
            <Icon name={icons.check}/>"Told"
          </button>
          <CopyLinkButton
            today={today}
            shown_for={shown_for}
            crew={entry.crew}
            is_in_a_list={true}
          />
        </div>
      </div>
    }
  </section>
}

view ShareAfresh(today: Day) {
  var gains = List<Gain>()

  task forget_the_last_plan {
    restart on today.plan.turns, today.plan.setup.crews

    @gains = []
  }

  // This plans a whole day, and again each minute, which on a large site would hold up the page.
  task weigh_up {
    restart on today.plan, today.has_kept_turns

    plan = copy today.plan
    @gains = if today.has_kept_turns {
      (await worker.run(() => gains_for_the_worst_off(plan))) else gains_for_the_worst_off(plan)
    } else {
      []
    }
  }

  <div class="row afresh">
    <button disabled={today.plan.open_jobs().is_empty()} on.click={dialogs.open(:afresh)}>
      <Icon name={icons.shuffle}/>"Share out afresh"
    </button>
    if not @gains.is_empty() {
      more = reasons.listed(@gains.map(gain => "{gain.crew} {duration(gain.minutes)} more"))
      <p class="gain" role="status">"Sharing afresh would give {more}."</p>
    }
  </div>
}

fn entries_of(today: Day) -> List<Entry> {
  plan = today.plan
  again = telling.to_tell_again(plan, today.told)
    .map(told => entry_for(told.crew_in(plan), news.by_job(told, plan), today))
  again + telling.not_told_yet(plan, today.told).map(crew => entry_for(crew, none, today))
}

fn entry_for(crew: Crew, changed: List<JobNews>?, today: Day) -> Entry {
  Entry { name: crew.name, crew, changed, turns: Told(today.plan, crew.name) }
}
