import random
import ./edits
import ./fixtures { board, heater, hours, job_of, pump, saw, turn_of }
import ./generated { random_change, random_day }
import ./going_without { wronged_crews }
import ./news
import ./plan { Plan }
import ./setup { Crew }
import ./telling { Told }
import ./undoing { Step }

const cutting = job_of(1, "Tilers", [saw], 120, hours(7, 17))
const pouring = job_of(2, "Concreters", [pump], 120, hours(7, 17))
const drying = job_of(3, "Plasterers", [heater], 120, hours(7, 17))
const promise = turn_of(cutting, hours(10, 12), ["1"])

const usual_setup = Setup {
  supply: board,
  crews: [Crew { name: "Concreters", credit: 60 }],
  jobs: [cutting, pouring, drying],
}

fn passes(turns: [Turn], setup: Setup = usual_setup, owed: [Turn] = []) -> Bool {
  Replan { setup, now: 540, promised: [promise], turns, owed }.keeps_its_promises()
}

fn cutting_at(from: Int, until: Int, outlet: Str = "1") -> Turn {
  turn_of(cutting, hours(from, until), [outlet])
}

test "the check objects to a turn that's moved or cut, unless its job has less time or other hours" {
  expect passes([cutting_at(10, 11), cutting_at(11, 12)])
  for turn in [cutting_at(9, 11), cutting_at(10, 11), cutting_at(10, 12, outlet: "2")] {
    expect not passes([turn])
  }

  shorter = Setup { ..usual_setup, jobs: [Job { ..cutting, minutes: 60 }] }
  expect passes([cutting_at(10, 11)], shorter) and not passes([cutting_at(11, 12)], shorter)
  later = Setup { ..usual_setup, jobs: [Job { ..cutting, window: hours(11, 17) }] }
  expect passes([cutting_at(11, 13)], later) and not passes([cutting_at(12, 14)], later)
}

test "a pin excuses only what it makes impossible" {
  pour = Turn { ..turn_of(pouring, hours(11, 12), ["7"]), is_pinned: true }
  expect passes([cutting_at(10, 11), pour]) and not passes([pour])
  expect not passes([cutting_at(10, 11), Turn { ..pour, is_pinned: false }])

  dry = Turn { ..turn_of(drying, hours(11, 12), ["1"]), is_pinned: true }
  expect passes([cutting_at(10, 11), cutting_at(11, 12, outlet: "3"), dry])
  expect not passes([cutting_at(10, 11), dry])
    and not passes([cutting_at(10, 12, outlet: "3"), dry])
}

test "going without excuses one round, for a crew that comes first" {
  (early, late) = (turn_of(pouring, hours(10, 11), ["7"]), turn_of(pouring, hours(11, 12), ["7"]))
  expect passes([cutting_at(10, 11), late], owed: [late])
  expect not passes([cutting_at(10, 11), late], Setup { ..usual_setup, crews: [] }, owed: [late])
  expect not passes([early, late], owed: [early, late])
  both = turn_of(pouring, hours(10, 12), ["7"])
  expect not passes([both], owed: [both])
}

// What a crew has plugged in at a minute, in an order that doesn't depend on the turns'.
fn in_use(plan: Plan, crew: Str, minute: Int) -> List<Text> {
  plan.turns
    .filter(turn => turn.span.covers(minute) and plan.setup.job_of(turn).crew == crew)
    .flat_map(turn => turn.plugs)
    .map(
      it => "{it.outlet} {it.machine.name} {it.machine.draw.running} {it.machine.draw.starting} {it.machine.is_three_phase}"
    )
    .sorted()
}

// A plan that failed a check would panic, and the foreman would lose his change.
test "through a hectic day, every replan passes the checks, and just the right crews are listed" (
  seed: u32,
) {
  var dice = random.new(seed)
  var today = random_day(edit dice), told_from = Map<Text, Plan>()
  for _ in 0..8 {
    for crew in copy today.plan.setup.crews {
      if dice.below(3) > 0 { continue }
      today.tell(Told(today.plan, crew.name))
      told_from[crew.name] = copy today.plan
    }

    today.plan.advance(today.plan.now + dice.below(3) * dice.below(10))
    change = random_change(edit dice, today.plan)
    step = Step(today.plan, change, today.promised()) catch _ { continue }
    today.plan = copy step.after

    plan = today.plan
    expect wronged_crews(plan) == []
    listed = telling.to_tell_again(plan, today.told).map(told => told.crew)
    for told in today.told {
      then = told_from.get(told.crew) else panic("it was told")
      differs = any minute in plan.now..900 {
        in_use(then, told.crew, minute) != in_use(plan, told.crew, minute)
      }

      expect listed.has(told.crew) == differs and news.by_job(told, plan).is_empty() != differs
    }
  }
}

fn loses_something(crew: Str, before: Plan, after: Plan) -> Bool {
  any minute in before.now..900 {
    not in_use(before, crew, minute).all(it => in_use(after, crew, minute).has(it))
  }
}

test "a latecomer costs a told crew nothing, unless it comes first and has no other room" (
  seed: u32,
) {
  var dice = random.new(seed)
  var plan = copy random_day(edit dice).plan
  for id in 20..26 {
    plan.advance(plan.now + 5 * dice.below(4))
    (before, latecomer) = (copy plan, generated.crowded_job(edit dice, id))
    plan = edits.apply(before, :save_job(latecomer), promised: before.turns)
    losers = before.setup.crews.filter(crew => loses_something(crew.name, before, plan))
    if losers.is_empty() { continue }
    expect losers.all(crew => comes_before(plan.setup, latecomer.crew, crew.name))
    expect before.turns_of_crew(latecomer.crew) == [] and plan.turns_of(id) != []
    for from in max(plan.now, latecomer.window.from)..latecomer.window.until {
      if from != plan.now and from % 15 != 0 { continue }
      span = Span { from, until: from + 1 }
      expect pairing.pair(plan.setup.supply, latecomer.machines, span, before.turns) fails _
    }
  }
}

fn rename_through_a_day(seed: u32) {
  var dice = random.new(seed)
  var today = random_day(edit dice)
  for _ in 0..6 {
    crew = copy today.plan.setup.crews[dice.below(7)].name
    today.tell(Told(today.plan, crew))
    step = Step(today.plan, random_change(edit dice, today.plan), today.promised()) catch _ {
      continue
    }

    today.plan = copy step.after
    today.plan.advance(today.plan.now + dice.below(3) * dice.below(10))

    before = copy today.plan
    job = before.setup.jobs.first() else continue
    today.plan = edits.apply(before, :save_job(Job { ..job, name: "Other" }), [], today.promised())
    expect not today.told.any(told => loses_something(told.crew, before, today.plan))
    if before.setup.round.minutes_into(before.now) == 0 { continue }
    for turn in before.turns_at(before.now).filter(turn => turn.span.from < before.now) {
      expect today.plan.turns_at(before.now)
        .any(it => it.job == turn.job and it.plugs == turn.plugs)
    }
  }
}

test "whoever has been told, renaming a job costs them nothing, and leaves turns under way alone" (
  seed: u32,
) {
  rename_through_a_day(seed)
}

// On the first, two crews have to split a gap. On the second, a turn under way stops and resumes.
test "renaming a job costs nothing on two days when a crew that was owed power took a kept turn" {
  rename_through_a_day(each(8279, 10_714))
}
