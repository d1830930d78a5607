// A site that's small enough to work out by hand, for the page tests to share.
//
// The generator gives 8 kW, or 12 kW starting. The tilers' job draws 3 kW and the concreters'
// 6 kW, so they have to take turns, and have four hours to split. The tilers asked for four hours
// and the concreters for two, with two of credit:
//
//   07:00 concreters at outlet 7,  08:00 to 10:00 tilers at outlets 1 and 3,  10:00 concreters
import json
import test_tabs { BrowserTab, css, open_tab }
import time { Date }
import ../rules/diary { Day, Diary }
import ../rules/fixtures { board, extractor, hours, job_of, pump, saw }
import ../rules/jobs { Job }
import ../rules/plan { Plan }
import ../rules/setup { Crew, Setup }
import ../rules/times { Minute }

pub const small_setup = Setup {
  supply: board,
  crews: [Crew { name: "Tilers" }, Crew { name: "Concreters", color: 1, credit: 120 }],
  jobs: [
    Job { ..job_of(1, "Tilers", [saw, extractor], 240, hours(7, 11)), name: "Cut" },
    Job { ..job_of(2, "Concreters", [pump], 120, hours(7, 11)), name: "Pour" },
  ],
}

pub fn open_small_site(now: Minute = 420, setup: Setup = small_setup) -> BrowserTab {
  var plan = Plan(setup, 0)
  plan.advance(now)
  site = Diary { today: Day { date: Date { year: 2027, month: 6, day: 7 }, plan } }
  tab = open_tab("/")
  tab.store(:local, "site-generator", "\{\"sample\":{json.encode(site)}}")
  tab.reload()
  tab
}

pub fn in_job(name: Str, selector: Str) -> Text { css("[data-job='{name}'] {selector}") }

pub fn turn_times(tab: BrowserTab, job: Str) -> List<Text> { tab.texts(in_job(job, ".time")) }
