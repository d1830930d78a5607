import random
import test_tabs { css }
import ../rules/edits
import ../rules/fixtures { hours, job_of, supply_of, watts }
import ../rules/generated { random_machines }
import ../rules/power { Wiring }
import ../rules/setup { Setup }
import ./small_site { open_small_site }

with test_tabs

test "a site with 12 crews, 36 jobs and 24 outlets is replanned" {
  set_time_limit(120s)
  supply =
    supply_of(Wiring.all.repeat(6), generator: watts(30_000, 50_000), phase: watts(11_000, 18_000))
  var large = Setup { supply, round: :half_hour }, dice = random.new(3)
  for id in 0..36 {
    edits.save_job(
      edit large,
      job_of(id, "Crew {id % 12}", random_machines(edit dice), 300, hours(7, 17)),
    )
  }

  tab = open_small_site(setup: large)
  tab.click("Mark dead: outlet 1")
  percents = tab.texts(css(".share b")).filter_map(text => text.replace("%", "").to_int()).sorted()
  expect percents.size == 12 and percents[11] - percents[0] <= 10
}
