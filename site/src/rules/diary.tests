import ./fixtures { hours, job_of, saw, supply_of }
import ./sample

const first_of_june = Date { year: 2027, month: 6, day: 1 }
const tiling = job_of(1, "Tilers", [saw], 360, hours(7, 13))
const ripping = job_of(2, "Carpenters", [saw], 360, hours(7, 13))

fn credits(site: Diary) -> List<(Text, Int)> {
  site.today.plan.setup.crews.map(crew => (crew.name, Int(crew.credit)))
}

// There's one outlet, and the tilers have it pinned for the whole day.
fn after_an_unfair_day() -> Diary {
  var site = Diary {
    today: Day { date: first_of_june, plan: Plan(Setup { supply: supply_of([:l1]) }, 0) },
  }

  site.start_day(first_of_june.with_day(2), [tiling, ripping])
  site.today.plan.pin(1, hours(7, 13))
  site
}

test "one day's waiting wins a larger share of the next" {
  var site = after_an_unfair_day()
  site.start_day(first_of_june.with_day(3), [tiling, ripping])
  expect credits(site) == [("Tilers", 0), ("Carpenters", 360)]
  plan = site.today.plan
  expect plan.setup.crews.map(crew => share_in(plan, crew).given) == [120, 240]
}

test "a second day with no power adds to a crew's credit, and a day with some spends it" {
  var site = after_an_unfair_day()
  site.start_day(first_of_june.with_day(3), [tiling, ripping])
  site.today.plan.pin(1, hours(7, 13))
  site.start_day(first_of_june.with_day(4), [tiling, ripping])
  expect credits(site) == [("Tilers", 0), ("Carpenters", 720)]
  site.today.plan.pin(1, hours(7, 12))
  site.start_day(first_of_june.with_day(5), [])
  expect credits(site) == [("Tilers", 60), ("Carpenters", 300)]
}

test "credit waits for a crew that's away, for longer than the days are kept" {
  var site = after_an_unfair_day()
  for day in 3..=20 { site.start_day(first_of_june.with_day(day), []) }

  expect credits(site) == [("Carpenters", 360)]
  expect site.days().map(day => Int(day.date.day)) == [14, 15, 16, 17, 18, 19, 20]
}

test "a repeated job asks for whole quarter hours, and no more than its hours hold" {
  expect repeated(Job { ..tiling, minutes: 37 }).minutes == 45
  expect repeated(Job { ..tiling, window: hours(11, 13) }).minutes == 120
}

test "the working hours stretch to take in early and late work" {
  late = Job { ..tiling, window: Span { from: 405, until: 1095 } }
  expect working_hours(Plan(Setup { supply: sample.supply, jobs: [late] }, 0)) == hours(6, 19)
}

test "on every day of the sample week, the crews end up within an hour's turn of each other" {
  var site = sample.opening()
  for day in 12..=14 {
    date = site.today.date.with_day(day)
    sample.start_day(edit site, date, sample.jobs_on(date) else [])
  }

  for day in site.days() {
    present = day.plan.setup.crews.filter(crew => share_in(day.plan, crew).asked > 0)
    for crew in present {
      own = share_in(day.plan, crew)
      if crew.name == "Welders" and day.date.day == 13 {
        // They leave at noon, and can't run beside the pour that's pinned from ten.
        expect own.given == 180
      } else if own.missed() > 0 {
        expect present.all(
          other => standing_with(share_in(day.plan, other), -60) <= standing_with(own, 60)
        )
      }
    }
  }
}

fn standing_with(share: Share, extra: Int) -> F64 {
  F64(share.given + extra) / F64(share.asked + share.credit)
}

test "a job that new limits strand earns credit only that day, and only if its hours had begun" {
  later = Job { ..ripping, window: hours(9, 15) }
  var site = after_an_unfair_day()
  site.start_day(first_of_june.with_day(3), [tiling, later])
  site.today.plan.advance(8 * 60)
  weak = supply_of([:l1], generator: fixtures.watts(1000, 1000))
  site.today.plan = edits.apply(site.today.plan, fixtures.new_limits(site.today.plan, weak))
  for day in 4..=5 {
    site.start_day(first_of_june.with_day(day), [tiling, later])
    expect credits(site) == [("Tilers", 300), ("Carpenters", 360)]
  }
}
