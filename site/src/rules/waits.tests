import random
import ./diary { Day }
import ./edits
import ./fixtures { board, heater, hours, job_of, pump, saw, supply_of }
import ./generated { random_change, random_day }
import ./power { Outlet, Supply }
import ./setup { Setup }
import ./telling { Told }
import ./undoing { Step }

const pouring = job_of(1, "Concreters", [pump], 60, hours(7, 8))
const ripping = job_of(2, "Carpenters", [saw], 60, hours(7, 12))

fn said(plan: Plan, job: Job) -> List<Text> {
  waits_of(plan, [], job)
    .map(wait => [wait.span.label(), wait.cause, wait.detail].filter(it => it != "").join(" "))
}

test "a crew is told who has the power, and which limit stops them sharing it" {
  plan = Plan(Setup { supply: board, jobs: [pouring, ripping] }, 420)
  expect said(plan, pouring) == []
  expect said(plan, ripping) == [
    "07:00–08:00 It's the turn of Concreters. The starting surge would take the generator to 13 kW, and its limit is 12 kW.",
  ]
}

test "a crew is told about a pin, whether it's theirs or another's" {
  var plan = Plan(Setup { supply: board, jobs: [pouring, ripping] }, 420)
  plan.pin(1, hours(7, 8))
  expect waits_of(plan, [], ripping)[0].cause == "“Job 1” is pinned for 07:00–08:00."
  plan.pin(2, hours(10, 11))
  expect said(plan, ripping) == ["07:00–10:00 The foreman has pinned this job for later."]
}

test "a crew is told when the outlets are taken, dead or too small" {
  drying = job_of(3, "Carpenters", [heater], 60, hours(7, 8))
  plan = Plan(Setup { supply: supply_of([:l1]), jobs: [pouring, ripping, drying] }, 420)
  expect said(plan, ripping)
    == ["07:00–08:00 It's the turn of your own job “Job 3”. There's no outlet left for “Saw”."]
  expect waits_of(plan, [], pouring)[0].cause == "This is too much for the supply, even by itself."
  expect said(edits.apply(plan, :set_dead("1", true)), ripping)
    == ["07:00–12:00 An outlet needs fixing first. Every outlet that could take “Saw” is dead."]
}

test "linked machines wait for a repair if only one outlet is left" {
  both = job_of(1, "Tilers", [saw, fixtures.extractor], 60, hours(7, 8))
  plan = edits.apply(
    Plan(Setup { supply: supply_of([:l1, :l2]), jobs: [both] }, 420),
    :set_dead("1", true),
  )
  expect said(plan, both)
    == ["07:00–08:00 An outlet needs fixing first. There's no outlet left for “Extractor”."]
}

test "every minute that a job wants power and hasn't got it has one reason" (seed: u16) {
  var dice = random.new(seed)
  plan = Plan(generated.random_setup(edit dice), 420 + dice.below(60))
  for job in plan.setup.jobs {
    (waits, own) = (waits_of(plan, [], job), plan.turns_of(job.id))
    expect waits.all(wait => not wait.cause.is_empty())
    for minute in plan.now..900 by 4 {
      is_waiting = job.window.covers(minute)
        and minutes_given(own, job.id, before: minute) < job.minutes
        and not own.any(turn => turn.span.covers(minute))
      expect waits.count(wait => wait.span.covers(minute)) == if is_waiting { 1 } else { 0 }
    }
  }
}

test "a crew that waits for another crew and for itself is told which is which" {
  welding = job_of(3, "Welders", [saw], 60, hours(7, 8))
  drying = job_of(4, "Carpenters", [heater], 60, hours(7, 8))
  plan = Plan(Setup { supply: supply_of([:l1, :l2]), jobs: [ripping, welding, drying] }, 420)
  expect waits_of(plan, [], ripping)[0].cause
    == "It's the turn of Welders and your own job “Job 4”."
}

fn runs(turns: [Turn], job: Int, minute: Int) -> Bool {
  turns.any(turn => turn.job == job and turn.span.covers(minute))
}

fn fits(supply: Supply, job: Job, minute: Int, others: [Turn]) -> Bool {
  span = Span { from: minute, until: minute + 1 }
  _ = pairing.pair(supply, job.machines, span, others) catch _ { return false }
  true
}

// What a crew would take each reason to mean, if it read that at this minute.
fn is_true(cause: Str, today: Day, job: Job, minute: Int) -> Bool {
  (setup, turns) = (today.plan.setup, today.plan.turns)
  mended = setup.supply.outlets.map(it => Outlet { ..it, is_dead: false })
  could_ever_run = fits(Supply { ..setup.supply, outlets: mended }, job, minute, [])
  later = turns.filter(turn => turn.job == job.id and minute < turn.span.from)
  next_start = later.map(turn => turn.span.from).min()
  has_all_its_time = minutes_given(turns, job.id) >= job.minutes
  next_quarter = minute - minute % 15 + 15
  match cause {
    "This is too much for the supply, even by itself." => not could_ever_run
    "An outlet needs fixing first." => could_ever_run and not fits(setup.supply, job, minute, [])
    "The foreman has pinned this job for later." =>
      has_all_its_time and not later.is_empty() and later.all(turn => turn.is_pinned)
    "You keep the turn that you were told." => next_start is some(start)
      and today.told.any(told => told.crew == job.crew and runs(told.turns, job.id, start))
    "This job keeps the later turn that was planned for it." =>
      has_all_its_time and not later.is_empty()
    "The power isn't handed on for a gap this short." => any soon in minute..=next_quarter {
      soon == job.window.until
        or runs(turns, job.id, soon)
        or not fits(setup.supply, job, soon, turns)
    }
    "The power changes hands on the next quarter hour." => setup.jobs.any(
      it => runs(turns, it.id, next_quarter) and not runs(turns, it.id, next_quarter - 1)
    )
    else => not fits(setup.supply, job, minute, turns)
      and names_just_the_holders(cause, today.plan, job, minute)
  }
}

fn names_just_the_holders(cause: Str, plan: Plan, job: Job, minute: Int) -> Bool {
  (pins, holders) = cause.cut_text("It's the turn of ")
  running = plan.turns_at(minute)
  plan.setup.jobs.all(other => {
    is_pinned = pins.contains("“{other.name}” is pinned for")
    name = if other.crew == job.crew { "“{other.name}”" } else { other.crew }
    is_named = (holders else "").contains(name)
    is_pinned == running.any(turn => turn.job == other.id and turn.is_pinned)
      and (is_pinned or is_named or not runs(running, other.id, minute))
      and (not is_named or running.any(turn => plan.setup.job_of(turn).crew == other.crew))
  })
}

test "through a hectic day, every reason is true from the start of its wait to the end" (
  seed: u32,
) {
  var dice = random.new(seed)
  var today = random_day(edit dice)
  for _ in 0..6 {
    for crew in copy today.plan.setup.crews {
      if dice.below(3) == 0 { today.tell(Told(today.plan, crew.name)) }
    }

    today.plan.advance(today.plan.now + dice.below(3) * dice.below(10))
    change = random_change(edit dice, today.plan)
    today.plan = (Step(today.plan, change, today.promised()) catch _ { continue }).after
    for job in today.plan.setup.jobs {
      for wait in waits_of(today.plan, today.told, job) {
        for minute in [
          wait.span.from,
          wait.span.from + dice.below(wait.span.length()),
          wait.span.until - 1,
        ] {
          expect is_true(wait.cause, today, job, minute)
        }
      }
    }
  }
}

fn causes(turns: [Turn], job: Job, told: [Turn] = []) -> List<Text> {
  plan = fixtures.plan_of([pouring, job], turns)
  waits_of(plan, [Told { crew: job.crew, jobs: [job], turns: told.list() }], job)
    .map(wait => "{wait.span.label()} {wait.cause}")
}

test "where there's room, the reason depends on what comes next, and on what the crew was told" {
  pour = fixtures.turn_of(pouring, Span { from: 420, until: 470 }, ["7"])
  (soon, late) =
    (fixtures.turn_of(ripping, hours(8, 9), ["1"]), fixtures.turn_of(ripping, hours(10, 11), ["1"]))
  expect causes([pour, soon], ripping)[1..]
    == ["07:50–08:00 The power changes hands on the next quarter hour."]
  expect causes([pour, late], ripping, told: [late])[1..]
    == ["07:50–10:00 You keep the turn that you were told."]
  expect causes([pour, late], ripping, told: [soon])[1..]
    == ["07:50–10:00 This job keeps the later turn that was planned for it."]
  expect causes([pour], Job { ..ripping, window: hours(7, 8) })[1..]
    == ["07:50–08:00 The power isn't handed on for a gap this short."]
  expect causes([], ripping) == ["07:00–12:00 The plan has no turn for this job at this time."]
}
