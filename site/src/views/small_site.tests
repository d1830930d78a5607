// A site that's small enough to work out by hand, for the page tests to share.
//
// The generator gives 8 kW, or 12 kW starting. The tilers' job draws 3 kW and the concreters'
// 6 kW, so they have to take turns, and have four hours to split. The tilers asked for four hours
// and the concreters for two, with two of credit:
//
//   07:00 concreters at outlet 7,  08:00 to 10:00 tilers at outlets 1 and 3,  10:00 concreters
import test_tabs { BrowserTab }
import ../rules/diary { Day, Diary }
import ../rules/fixtures { board, extractor, hours, job_of, monday, pump, saw }
import ../rules/jobs { Job }
import ../rules/plan { Plan }
import ../rules/setup { Crew, Setup }
import ../rules/times { Minute }
import ./saved_site { open_site }

pub const small_setup = Setup {
  supply: board,
  crews: [Crew { name: "Tilers" }, Crew { name: "Concreters", color: 1, credit: 120 }],
  jobs: [
    Job { ..job_of(1, "Tilers", [saw, extractor], 240, hours(7, 11)), name: "Cut" },
    Job { ..job_of(2, "Concreters", [pump], 120, hours(7, 11)), name: "Pour" },
  ],
}

pub fn open_small_site(now: Minute = 420, setup: Setup = small_setup) -> BrowserTab {
  var plan = Plan(setup, 0)
  plan.advance(now)
  open_site(Diary { today: Day { date: monday, plan } })
}
