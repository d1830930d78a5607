import random
import ./edits
import ./fixtures { board, heater, hours, job_of, pump, saw, supply_of }
import ./setup { Setup }

const pouring = job_of(1, "Concreters", [pump], 60, hours(7, 8))
const sawing = job_of(2, "Carpenters", [saw], 60, hours(7, 12))

fn told(plan: Plan, job: Job) -> List<Text> {
  waits_of(plan, job)
    .map(wait => [wait.span.label(), wait.cause, wait.detail].filter(it => it != "").join(" "))
}

test "a crew is told who has the power, and which limit stops them sharing it" {
  plan = Plan(Setup { supply: board, jobs: [pouring, sawing] }, 420)
  expect told(plan, pouring) == []
  expect told(plan, sawing) == [
    "07:00–08:00 It's the turn of Concreters. The starting surge would take the generator to 13 kW, and its limit is 12 kW.",
  ]
}

test "a crew is told about a pin, whether it's theirs or another's" {
  var plan = Plan(Setup { supply: board, jobs: [pouring, sawing] }, 420)
  plan.pin(1, hours(7, 8))
  expect waits_of(plan, sawing)[0].cause == "“Job 1” is pinned for 07:00–08:00."
  plan.pin(2, hours(10, 11))
  expect told(plan, sawing) == ["07:00–10:00 The foreman has pinned this job for later."]
}

test "a crew is told when the outlets are taken, dead or too small" {
  drying = job_of(3, "Carpenters", [heater], 60, hours(7, 8))
  plan = Plan(Setup { supply: supply_of([:l1]), jobs: [pouring, sawing, drying] }, 420)
  expect told(plan, sawing)
    == ["07:00–08:00 It's the turn of your own job “Job 3”. There's no outlet left for “Saw”."]
  expect waits_of(plan, pouring)[0].cause == "This is too much for the supply, even by itself."
  expect told(edits.apply(plan, :set_dead("1", true)), sawing)
    == ["07:00–12:00 An outlet needs fixing first. Every outlet that could take “Saw” is dead."]
}

test "linked machines wait for a repair if only one outlet is left" {
  both = job_of(1, "Tilers", [saw, fixtures.extractor], 60, hours(7, 8))
  plan = edits.apply(
    Plan(Setup { supply: supply_of([:l1, :l2]), jobs: [both] }, 420),
    :set_dead("1", true),
  )
  expect told(plan, both)
    == ["07:00–08:00 An outlet needs fixing first. There's no outlet left for “Extractor”."]
}

test "every minute that a job wants power and hasn't got it has one reason" (seed: u16) {
  var dice = random.new(seed)
  plan = Plan(fixtures.random_setup(edit dice), 420 + dice.below(60))
  for job in plan.setup.jobs {
    (waits, own) = (waits_of(plan, job), plan.turns_of(job.id))
    expect waits.all(wait => not wait.cause.is_empty())
    for minute in plan.now..900 by 4 {
      is_waiting = job.window.covers(minute)
        and minutes_given(own, job.id, before: minute) < job.minutes
        and not own.any(turn => turn.span.covers(minute))
      expect waits.count(wait => wait.span.covers(minute)) == if is_waiting { 1 } else { 0 }
    }
  }
}

test "a crew that waits for another crew and for itself is told which is which" {
  welding = job_of(3, "Welders", [saw], 60, hours(7, 8))
  drying = job_of(4, "Carpenters", [heater], 60, hours(7, 8))
  plan = Plan(Setup { supply: supply_of([:l1, :l2]), jobs: [sawing, welding, drying] }, 420)
  expect waits_of(plan, sawing)[0].cause == "It's the turn of Welders and your own job “Job 4”."
}
