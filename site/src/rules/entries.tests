import random
import ./diary
import ./edits
import ./fixtures { board, hours, job_of, saw }
import ./setup { Setup }

expect read_watts(" 2.2 ") == 2200 and read_watts("2,25") == 2250 and read_watts(".5") == 500
expect ["", "0", "-1", "two", "1.2.3", "0.0004", "5001"].all(typed => read_watts(typed) is none)

test "a figure reads back as it's shown" (watts: Watts) {
  expect read_watts(in_kilowatts(watts)) == watts
}

test "late in the day, a job can be edited but can't ask for more than the time that's left" {
  job = job_of(1, "Tilers", [saw], 120, hours(7, 16))
  var plan = Plan(Setup { supply: board, jobs: [job] }, 0)
  plan.advance(15 * 60)
  entry = JobEntry.of_job(job)
  expect entry.checked(plan) == job
  expect JobEntry { ..entry, minutes: 180 }.checked(plan).minutes == 180
  expect JobEntry { ..entry, minutes: 195 }.checked(plan) fails Mistake { .. }
}

test "time that's refused all at once is refused a little at a time too" {
  var plan = Plan(Setup { supply: board, jobs: [job_of(1, "Tilers", [saw], 120, hours(7, 16))] }, 0)
  plan.advance(15 * 60)
  entry = JobEntry.of_job(plan.setup.jobs[0])
  plan = edits.apply(plan, :save_job(JobEntry { ..entry, minutes: 180 }.checked(plan)))
  expect JobEntry { ..entry, minutes: 240 }.checked(plan) fails Mistake { .. }
}

test "a job that has the generator to itself earns no credit, however it asks for more" (
  seed: u16,
) {
  var dice = random.new(seed)
  var plan = Plan(Setup { supply: board, jobs: [job_of(1, "Tilers", [saw], 60, hours(7, 12))] }, 0)
  plan.advance(420)
  for _ in 0..8 {
    plan.advance(plan.now + dice.below(90))
    entry = JobEntry.of_job(plan.setup.jobs[0])
    (minutes, until) = (entry.minutes + 15 * dice.below(6), entry.until + 15 * dice.below(2))
    job = JobEntry { ..entry, minutes, until }.checked(plan) catch _ {
      expect minutes - minutes_given(plan.turns, 1, before: plan.now) > until - plan.now
      continue
    }

    plan = edits.apply(plan, :save_job(job))
    expect minutes_given(plan.turns, 1) == minutes
  }
}

test "after a late start, a job's hours can be reopened only for time that it could use" {
  var plan =
    Plan(Setup { supply: board, jobs: [job_of(1, "Tilers", [saw], 120, hours(10, 12))] }, 780)
  entry = JobEntry.of_job(plan.setup.jobs[0])
  expect JobEntry { ..entry, until: 840 }.checked(plan) succeeds
  plan.advance(900)
  expect JobEntry { ..entry, name: "Cut" }.checked(plan) succeeds
  expect JobEntry { ..entry, until: 1020 }.checked(plan) succeeds
  expect JobEntry { ..entry, until: 915 }.checked(plan) fails Mistake { .. }
}

test "a job that's alone earns no credit after a late start, however its hours are stretched" (
  seed: u16,
) {
  var dice = random.new(seed)
  setup = Setup { supply: board, jobs: [job_of(1, "Tilers", [saw], 120, hours(7, 10))] }
  var plan = Plan(setup, 420 + dice.below(240))
  for _ in 0..8 {
    plan.advance(plan.now + dice.below(60))
    entry = JobEntry.of_job(plan.setup.jobs[0])
    (minutes, until) = (entry.minutes + 15 * dice.below(2), entry.until + 15 * dice.below(7))
    job = JobEntry { ..entry, minutes, until }.checked(plan) catch _ {
      expect minutes - minutes_given(plan.turns, 1, before: plan.now) > until - plan.now
      continue
    }

    plan = edits.apply(plan, :save_job(job))
    expect diary.site_share(plan).missed() == 0
  }
}
