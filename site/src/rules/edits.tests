import random
import ./diary
import ./fixtures { board, carpentry, heater, hours, job_of, pump, watts }
import ./generated
import ./jobs { Plug }
import ./power { Power, Wiring }
import ./times

const pouring = job_of(2, "Concreters", [pump], 120, hours(7, 17))
const drying = job_of(3, "Plasterers", [heater], 120, hours(7, 17))

fn pinned_day() -> Plan {
  var plan = Plan(Setup { supply: board }, 420)
  for job in [carpentry, pouring, drying] { plan = apply(plan, :save_job(job)) }

  plan.pin(1, hours(8, 10))
  plan.pin(3, hours(9, 10))
  plan.pin(2, hours(12, 14))
  plan
}

fn jobs_in_the_way(change: Edit) -> List<Int> {
  pins_in_the_way(pinned_day(), change).map(pin => pin.job)
}

test "a new crew gets its own color, and a known one is found however it's typed" {
  plan = apply(pinned_day(), :save_job(Job { ..carpentry, id: 4, crew: "CARPENTERS" }))
  expect plan.setup.crews.map(crew => crew.color) == [0, 1, 2]
  expect plan.setup.jobs_of("Carpenters").size == 2
}

test "a dropped job goes, unless it has had power" {
  var plan = Plan(Setup { supply: board, jobs: [carpentry] }, 420)
  expect apply(plan, :drop_job(1)).setup.jobs.is_empty()
  plan.advance(480)
  finished = apply(plan, :drop_job(1))
  expect finished.setup.jobs[0].minutes == 60
  expect finished.turns.map(turn => turn.span) == [hours(7, 8)]
}

test "a pin on a dead outlet keeps its time at another, but only with the foreman's say" {
  plan = pinned_day()
  pin = plan.pins()[0]
  change = Edit.set_dead(pin.plugs[0].outlet, true)
  expect pins_in_the_way(plan, change) == [pin]
  expect apply(plan, change) fails Fault.unsound(_)
  moved = apply(plan, change, agreed: [pin]).pins()[0]
  expect moved.span == pin.span and moved.plugs != pin.plugs
}

test "a pin with nowhere else to go is released" {
  plan = pinned_day()
  change = Edit.set_dead("7", true)
  expect apply(plan, change, agreed: pins_in_the_way(plan, change)).pins().map(pin => pin.job)
    == [1, 3]
}

test "only the pins that no longer fit are in the way" {
  plan = pinned_day()
  expect jobs_in_the_way(fixtures.new_limits(plan, board, :half_hour)) == []
  expect jobs_in_the_way(fixtures.new_limits(plan, Supply {
    ..board,
    generator: watts(4000, 9000),
  })) == [3, 2]

  expect jobs_in_the_way(:drop_job(1)) == [1]
  expect jobs_in_the_way(:save_job(Job { ..pouring, minutes: 105 })) == [2]
  expect jobs_in_the_way(:save_job(Job { ..pouring, window: hours(7, 13) })) == [2]
}

fn plugs_at(plan: Plan, minute: Int) -> List<Plug> {
  plan.turns.filter(turn => turn.span.from <= minute < turn.span.until).flat_map(turn => turn.plugs)
}

// Counts in thirds of a watt, so as to share no arithmetic with the safety check.
fn phase_holds(plugs: [Plug], phase: Wiring, limit: Power) -> Bool {
  var running = 0, starting = 0
  for plug in plugs {
    thirds = if plug.wiring == phase { 3 } else if plug.wiring == :three_phase { 1 } else { 0 }
    running += thirds * plug.machine.draw.running
    starting += thirds * plug.machine.draw.starting
  }

  running <= 3 * limit.running and starting <= 3 * limit.starting
}

fn random_edit(edit dice: random.Rng, plan: Plan) -> Edit {
  match dice.below(4) {
    0 => :save_job(generated.random_job(edit dice, dice.below(9)))
    1 => :drop_job(dice.below(9))
    2 => :set_dead("{1 + dice.below(5)}", dice.below(3) > 0)
    else => fixtures.new_limits(plan, generated.random_supply(edit dice))
  }
}

fn gives_away_elapsed_time(plan: Plan, change: Edit) -> Bool {
  :save_job(job) = change else return false
  plan.turns.any(
    turn => turn.job == job.id
      and turn.span.from < plan.now
      and plan.setup.job_of(turn).crew != job.crew
  )
}

test "through a hectic day, fair edits always go through, and nothing is overloaded or rewritten" (
  seed: u16,
) {
  var dice = random.new(seed)
  var plan = Plan(generated.random_setup(edit dice), 400)
  for _ in 0..5 {
    plan.advance(plan.now + dice.below(50))
    before = copy plan
    for _ in 0..6 {
      plan.pin(dice.below(7), generated.random_span(edit dice)) catch _ { continue }
    }

    var change = random_edit(edit dice, plan)
    if gives_away_elapsed_time(plan, change) and change is :save_job(job) {
      expect apply(plan, change, agreed: pins_in_the_way(plan, change)) fails ChangesHands {}
      change = :save_job(Job { ..job, crew: plan.setup.job(job.id)?.crew else job.crew })
    }

    plan = apply(plan, change, agreed: pins_in_the_way(plan, change))
    for minute in 400..plan.now by 7 { expect plugs_at(plan, minute) == plugs_at(before, minute) }

    supply = plan.setup.supply
    for minute in plan.now..900 by 15 {
      plugs = plugs_at(plan, minute)
      expect plugs.sum(plug => Int(plug.machine.draw.running)) <= supply.generator.running
      expect phase_holds(plugs, :l1, supply.l1)
        and phase_holds(plugs, :l2, supply.l2)
        and phase_holds(plugs, :l3, supply.l3)
    }

    expect plan.setup.jobs.all(
      job => minutes_given(plan.turns, job.id)
        <= max(job.minutes, minutes_given(plan.turns, job.id, before: plan.now))
    )
  }
}

test "a pin that the foreman wasn't asked about can't be left outside what its job asks for" {
  plan = pinned_day()
  expect apply(plan, :save_job(Job { ..pouring, window: hours(7, 13) })) fails Fault.unwanted(_)
  expect apply(plan, :save_job(Job { ..pouring, window: hours(13, 17) })) fails Fault.unwanted(_)
  expect apply(plan, :save_job(Job { ..pouring, minutes: 119 })) fails Fault.unwanted(_)
  expect apply(plan, :save_job(Job { ..pouring, window: hours(12, 14) })) succeeds
}

test "whatever becomes of the supply, a crew whose hours have begun still asked for as much" (
  seed: u16,
) {
  var dice = random.new(seed)
  var plan = Plan(generated.random_setup(edit dice), 420)
  for _ in 0..3 {
    plan.advance(plan.now + dice.below(150))
    before = copy plan
    plan = apply(plan, fixtures.new_limits(plan, generated.random_supply(edit dice)))
    plan = apply(plan, :set_dead("{1 + dice.below(5)}", dice.below(2) == 0))
    for job in plan.setup.jobs {
      if plan.setup.jobs_of(job.crew).all(own => own.window.from < plan.now) {
        expect asked_by(job.crew, plan) >= asked_by(job.crew, before)
      }
    }
  }
}

fn asked_by(crew: Str, plan: Plan) -> Int { diary.share_in(plan, plan.setup.crew(crew)).asked }

// The turns that have begun, as far as the end of the round.
fn promised(plan: Plan) -> List<Turn> {
  into_round = plan.setup.round.minutes_into(plan.now)
  if into_round == 0 { return [] }
  round_ends = plan.now - into_round + plan.setup.round.minutes
  plan.turns.filter(turn => turn.span.from < plan.now < turn.span.until).map(turn => Turn {
    ..turn,
    span: times.Span { from: plan.now, until: min(turn.span.until, round_ends) },
  })
}

test "a turn that's under way keeps its outlets and its time through a change to anything else" {
  set_time_limit(120s)
  var dice = random.new(1)
  for _ in 0..300 {
    var plan = Plan(generated.crowded_setup(edit dice), 420)
    for job in copy plan.setup.jobs {
      from = job.window.from + 15 * dice.below(3)
      if dice.below(2) == 0 {
        plan.pin(job.id, times.Span { from, until: from + 15 }) catch _ {}
      }
    }

    for _ in 0..6 {
      plan.advance(plan.now + 5 * dice.below(4))
      (job, outlet) = (generated.crowded_job(edit dice, dice.below(14)), "{1 + dice.below(9)}")
      change: Edit = match dice.below(4) {
        0 => :drop_job(job.id)
        1 => :set_dead(outlet, dice.below(2) == 0)
        else => :save_job(job)
      }

      spared = promised(plan).filter(turn => turn.job != job.id and not turn.uses(outlet))
      plan = apply(plan, change) catch _ { continue }
      for turn in spared {
        expect plan.turns.any(
          it => it.job == turn.job and it.plugs == turn.plugs and it.span.contains(turn.span)
        )
      }
    }
  }
}
