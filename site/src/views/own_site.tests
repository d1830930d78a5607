// The foreman's own site with the suggested limits, at 09:00 on a Monday, for page tests to share.
// Only one pump can run at a time.
import json
import test_tabs { BrowserTab, css, open_tab }
import time { Date }
import ../rules/diary { Day, Diary }
import ../rules/edits
import ../rules/fixtures
import ../rules/jobs { Job }
import ../rules/plan { Plan }
import ../rules/sample
import ../rules/setup { Crew, Setup }
import ./small_site { in_job }

pub fn open_own_site(wanted: [Job], crews: List<Crew> = []) -> BrowserTab {
  var day = Setup { supply: sample.supply, crews }
  for at, job in wanted { edits.save_job(edit day, Job { ..job, id: at + 1 }) }

  today = Day { date: Date { year: 2027, month: 3, day: 1 }, plan: Plan(day, 540) }
  site = json.encode(Diary { today })
  tab = open_tab("/")
  tab.store(:local, "site-generator", "\{\"shows_own\":true,\"sample\":{site},\"own\":{site}}")
  tab.reload()
  tab
}

pub fn add_job(tab: BrowserTab, job: Job) {
  machine = job.machines[0]
  tab.click("Add a job")
  for (field, text) in [
    ("Crew", job.crew),
    ("Work", job.name),
    ("Machine 1", machine.name),
    ("Running kW: machine 1", "{machine.draw.running / 1000}"),
    ("Starting kW: machine 1", "{machine.draw.starting / 1000}"),
    ("Any time from", "{job.window.from / 60}:00"),
    ("Until", "{job.window.until / 60}:00"),
    ("Needs power for", "{job.minutes / 60} h"),
  ] {
    tab.type(field, text)
  }

  if machine.is_three_phase { tab.click("3-phase: machine 1") }
  tab.click("Save and replan")
}

pub fn turns(tab: BrowserTab, job: Str) -> List<Text> {
  (times, outlets) = (tab.texts(in_job(job, ".time")), tab.texts(in_job(job, ".outlet")))
  List.filled_by(times.size, at => "{times[at]} at {outlets[at]}")
}

// Each crew that's listed, followed by what's said of it: each job's name, and then its lines.
pub fn listed(tab: BrowserTab) -> List<Text> {
  lines = tab.texts(css(".entry :is(h3, p, dt, dd)"))
  expect tab.is_visible("Nobody to tell") == lines.is_empty()
  lines
}
