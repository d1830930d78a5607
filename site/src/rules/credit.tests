// Who earns credit and who spends it, followed from day to day on the foreman's own site.
import time
import ./diary
import ./edits { Edit }
import ./fixtures { big_pump, hours, job_of, monday, watts }
import ./jobs { Job }
import ./power { Machine, Watts }
import ./sample
import ./setup { Setup }
import ./sites { Sites }
import ./times { Minute, Span, WallTime }

// Day 0 is a Monday.
fn on(day: Int, minute: Minute) -> WallTime {
  WallTime { date: monday.with_day(monday.day + day), minute }
}

fn make(edit site: Sites, change: Edit, now: WallTime) {
  _ = site.change_plan(:revise(change, []), now)
}

fn own_site_with(wanted: [Job]) -> Sites {
  var site = Sites()
  site.start_own(Setup { supply: sample.supply }, on(0, 420))
  for job in wanted { make(edit site, :save_job(job), on(0, 420)) }

  site
}

// Ends the day that's being planned, and starts this one with the same jobs.
fn start(edit site: Sites, day: Int, now: WallTime) {
  same_jobs = site.shown_at(now).today.plan.setup.jobs.map(diary.repeated)
  site.start_day(on(day, 0).date, same_jobs, now)
}

fn credits(site: Sites) -> List<Int> {
  site.shown_at(on(0, 0)).today.plan.setup.crews.map(crew => Int(crew.credit))
}

// What a crew got, and what it counts as having asked for, on each day.
fn week_of(site: Sites, crew: Str) -> List<(Int, Int)> {
  site.shown_at(on(0, 0)).days().map(day => (day.share(crew).given, day.share(crew).asked))
}

const pouring = job_of(1, "Concreters", [big_pump], 120, hours(10, 12))

const two_long_jobs: List<Job> = [
  job_of(1, "Concreters", [big_pump], 240, hours(10, 14)),
  job_of(2, "Screeders", [big_pump], 240, hours(10, 14)),
]

test "a job whose hours were over before the day was started earns nothing" {
  var site = own_site_with([pouring])
  start(edit site, 1, on(1, 780))
  start(edit site, 2, on(2, 420))
  expect credits(site) == [0]
}

test "a day that's started or moved to noon counts the afternoon, and the next counts it all" {
  var site = own_site_with(two_long_jobs)
  if each("started", "moved") == "started" {
    start(edit site, 1, on(1, 720))
  } else {
    start(edit site, 4, on(0, 1000))
    expect site.move_day(on(1, 0).date, on(1, 720))
  }

  expect credits(site) == [120, 120]
  start(edit site, 2, on(2, 420))
  expect credits(site) == [60, 60]
  expect site.shown_at(on(2, 420)).today.plan.setup.jobs == two_long_jobs
  for crew in ["Concreters", "Screeders"] {
    expect week_of(site, crew) == [(120, 240), (60, 120), (120, 240)]
  }
}

test "a day that's started in the evening and ended at once leaves credit as it was" {
  var site = own_site_with(two_long_jobs)
  for day in 1..=2 { start(edit site, day, on(1, 1080)) }

  expect credits(site) == [120, 120]
  expect week_of(site, "Concreters") == [(120, 240), (0, 0), (120, 240)]
}

fn set_pump_outlets_dead(edit site: Sites, is_dead: Bool, now: WallTime) {
  for outlet in ["7", "8"] { make(edit site, :set_dead(outlet, is_dead), now) }
}

test "less than a quarter hour of power spends no credit, and a quarter hour spends it all" {
  (minutes_run, credit) = each((1, 179), (14, 166), (15, 45))
  var site = own_site_with([pouring])
  set_pump_outlets_dead(edit site, true, on(0, 420))
  site.start_day(on(1, 0).date, [Job { ..pouring, minutes: 60, window: hours(10, 11) }], on(1, 420))
  set_pump_outlets_dead(edit site, false, on(1, 420))
  expect credits(site) == [120]
  set_pump_outlets_dead(edit site, true, on(1, 600 + minutes_run))
  start(edit site, 2, on(2, 420))
  expect credits(site) == [credit]
}

const huge_pump = Machine { ..big_pump, draw: watts(20_000, 30_000) }

fn set_running_limit(edit site: Sites, limit: Watts, now: WallTime) {
  var supply = copy site.shown_at(now).today.plan.setup.supply
  supply.generator.running = limit
  make(edit site, fixtures.new_limits(site.shown_at(now).today.plan, supply), now)
}

fn earned_by(crew: Str, site: Sites) -> Int {
  site.shown_at(on(0, 0)).today.share(crew).credit_for_tomorrow()
}

test "new limits bring no credit to a job that could never have run" {
  var site = own_site_with([Job { ..pouring, machines: [huge_pump] }])
  set_running_limit(edit site, 15_000, on(0, 630))
  expect earned_by("Concreters", site) == 0
}

// The pour has waited on dead outlets since 10:00, and at 10:30 a new limit strands it.
fn with_the_pour_stranded() -> Sites {
  var site = own_site_with([pouring])
  set_pump_outlets_dead(edit site, true, on(0, 420))
  set_running_limit(edit site, 8000, on(0, 630))
  site
}

test "a job that's stranded earns credit through other changes, but not with other machines" {
  var site = with_the_pour_stranded()
  set_running_limit(edit site, 7000, on(0, 640))
  make(edit site, :save_job(Job { ..pouring, name: "Footings" }), on(0, 640))
  expect earned_by("Concreters", site) == 120
  make(edit site, :save_job(Job { ..pouring, machines: [huge_pump] }), on(0, 640))
  expect earned_by("Concreters", site) == 0
}

test "a new job earns nothing by taking the number of one that was stranded" {
  var site = with_the_pour_stranded()
  make(edit site, :drop_job(pouring.id), on(0, 630))
  roofing =
    job_of(pouring.id, "Roofers", [each(huge_pump, big_pump)], 60, Span { from: 630, until: 720 })
  make(edit site, :save_job(roofing), on(0, 630))
  expect earned_by("Roofers", site) == 0
  set_running_limit(edit site, 7000, on(0, 640))
  expect earned_by("Roofers", site) == 0
}
