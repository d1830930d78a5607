import random
import ./fixtures { board, carpentry, hours, job_of, pump, saw, watts }
import ./generated
import ./power

const quiet_day = Setup { supply: board, jobs: [carpentry] }

fn outline(plan: Plan) -> List<Text> {
  jobs.joined(plan.turns).map(turn => "{turn.span.label()} at {turn.plugs[0].outlet}")
}

test "when an outlet dies, its machine moves that minute, and the morning stays as it was" {
  var plan = Plan(quiet_day, 420), broken = copy quiet_day
  plan.advance(550)
  broken.supply.outlets[0].is_dead = true
  plan.replan(broken)
  expect outline(plan) == ["07:00–09:10 at 1", "09:10–11:00 at 2"]
}

test "the clock doesn't go back" {
  var plan = Plan(quiet_day, 600)
  plan.advance(500)
  expect plan.now == 600 and outline(plan) == ["10:00–14:00 at 1"]
}

test "a saved plan reads back, unless it has been made unsafe" {
  plan = Plan(quiet_day, 420)
  text = json.encode(plan)
  expect json.try_decode<Plan>(text) == plan
  expect json.try_decode<Plan>(text.replace(`"running":8000`, `"running":1000`)) is none
}

test "a job runs only in its window, for no longer than it asked, and waits only if it can't fit" (
  seed: u16,
  is_crowded: Bool,
) {
  var dice = random.new(seed)
  setup = if is_crowded {
    generated.crowded_setup(edit dice)
  } else {
    generated.random_setup(edit dice)
  }

  plan = Plan(setup, 0)
  for job in plan.setup.jobs {
    own = plan.turns.filter(turn => turn.job == job.id)
    expect own.all(turn => job.window.contains(turn.span))
    expect own.sum(turn => turn.span.length()) <= job.minutes
    for from in job.window.from..job.window.until by 15 {
      if own.any(turn => turn.span.covers(from)) { continue }
      if jobs.minutes_given(own, job.id, before: from) == job.minutes { break }
      expect pairing.pair(
        plan.setup.supply,
        job.machines,
        Span { from, until: from + 15 },
        plan.turns,
      ) fails _
    }
  }
}

const pouring = job_of(2, "Concreters", [pump], 180, hours(8, 16))
const pour_day = Setup { supply: board, jobs: [carpentry, pouring] }

fn with_pour_pinned() -> Plan {
  var plan = Plan(pour_day, 450)
  plan.pin(2, hours(9, 11))
  plan
}

test "other turns make way for a pin" {
  plan = with_pour_pinned()
  expect plan.turns.filter(turn => turn.span.overlaps(hours(9, 11))) == plan.pins()
  expect plan.pins().map(turn => (turn.job, turn.span)) == [(2, hours(9, 11))]
}

test "an impossible pin is refused with its reason" {
  var plan = with_pour_pinned()
  expect plan.pin(7, hours(12, 13)) fails PinRefusal.no_such_job
  expect plan.pin(1, hours(7, 8)) fails PinRefusal.in_the_past
  expect plan.pin(2, hours(16, 17)) fails PinRefusal.outside_window(_)
  expect plan.pin(2, hours(10, 11)) fails PinRefusal.already_pinned(_)
  expect plan.pin(2, hours(12, 14)) fails PinRefusal.longer_than_needed(60)
  expect plan.pin(1, hours(10, 12)) fails PinRefusal.blocked(:overload(safety.Overload {
    circuit: :generator,
    stage: :starting,
    load: 13_000,
    limit: 12_000,
  }))
}

test "a lower limit is refused while a pin would break it" {
  var plan = with_pour_pinned()
  weaker = Setup { ..pour_day, supply: power.Supply { ..board, generator: watts(5000, 12_000) } }
  expect plan.replan(weaker) fails Fault.overloaded(540, _)
  plan.unpin(plan.pins()[0])
  plan.replan(weaker)
  expect plan.turns.all(turn => turn.job == 1)
}

test "a plan that was saved with a pin beyond its job reads back, with the job stretched to fit" {
  plan = with_pour_pinned()
  var saved = plan.stand_in()
  saved.setup.jobs[1] = Job { ..pouring, minutes: 30, window: hours(12, 16) }
  read = Plan.from_stand_in(saved) else panic("the plan was lost")
  expect read.turns == plan.turns
  expect read.setup.jobs == [carpentry, Job { ..pouring, window: hours(9, 16) }]
}

test "however a saved job's hours and time had been changed, no safe plan is lost" (seed: u16) {
  var dice = random.new(seed)
  var plan = Plan(generated.random_setup(edit dice), 420)
  plan.advance(420 + dice.below(200))
  var saved = plan.stand_in()
  for edit job in saved.setup.jobs {
    (job.minutes, job.window) = (1 + dice.below(120), generated.random_span(edit dice))
  }

  expect Plan.from_stand_in(saved)?.turns == plan.turns
}

// Tries every outlet for every machine, against the rules of a plan and not the search's own tests.
fn could_join(plan: Plan, turn: Turn, machines: [power.Machine]) -> Bool {
  machine = machines.get(turn.plugs.size)
    else return first_fault(plan.setup, fixed_turns(plan.turns, plan.now) + [turn], plan.now)
      is none

  plan.setup.supply.outlets.any(outlet => {
    plug = Plug { machine, outlet: outlet.label, wiring: outlet.wiring }
    could_join(plan, Turn { ..turn, plugs: copy turn.plugs + [plug] }, machines)
  })
}

test "beside other pins, a pin that's possible goes through, and any other is refused" (seed: u16) {
  var dice = random.new(seed)
  var plan = Plan(generated.crowded_setup(edit dice), 420)
  for _ in 0..8 {
    plan.advance(plan.now + dice.below(8))
    job = plan.setup.jobs[dice.below(plan.setup.jobs.size)]
    from = job.window.from + 5 * dice.below(6)
    span = Span { from, until: from + 5 * (1 + dice.below(4)) }
    is_possible = plan.now <= from
      and could_join(plan, Turn { job: job.id, span, plugs: [], is_pinned: true }, job.machines)
    if is_possible {
      expect plan.pin(job.id, span) succeeds
    } else {
      expect plan.pin(job.id, span) fails _
    }
  }
}

test "a latecomer doesn't cost a crew the turn that it's in the middle of" {
  crews = ["Tilers", "Carpenters", "Roofers"]
  var setup = Setup {
    supply: fixtures.supply_of([:l1, :l2]),
    jobs: List.filled_by(3, id => job_of(id, crews[id], [saw], 60, hours(7, 8))),
  }

  var plan = Plan(setup, 420)
  plan.pin(2, Span { from: 450, until: 480 })
  plan.advance(440)
  told = plan.turns_of(0)
  expect told.map(turn => turn.span) == [hours(7, 8)]

  setup.jobs.push(job_of(3, "Carpenters", [saw], 30, hours(7, 8)))
  plan.replan(setup)
  expect plan.turns_of(0) == told
}

test "a job that's given more time runs straight on, even from an odd minute" {
  var plan = Plan(Setup { supply: board, jobs: [Job { ..carpentry, minutes: 60 }] }, 427)
  plan.advance(483)
  plan.replan(quiet_day)
  expect outline(plan) == ["07:07–11:07 at 1"]
}
