// The foreman's own site with the suggested limits, at 09:00 on a Monday, for page tests to share.
// Only one pump can run at a time.
import test_tabs { BrowserTab }
import time { Date }
import ../rules/diary { Day, Diary }
import ../rules/fixtures { setup_with }
import ../rules/jobs { Job }
import ../rules/plan { Plan }
import ../rules/sample
import ../rules/setup { Crew, Setup }
import ./saved_site { open_site }

pub fn open_own_site(wanted: [Job], crews: List<Crew> = []) -> BrowserTab {
  numbered = List.filled_by(wanted.size, at => Job { ..wanted[at], id: at + 1 })
  plan = Plan(setup_with(numbered, Setup { supply: sample.supply, crews }), 540)
  today = Day { date: Date { year: 2027, month: 3, day: 1 }, plan }
  open_site(Diary { today }, is_own: true)
}
