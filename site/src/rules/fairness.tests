// Compares the planner with a search of every plan of whole hours. The search has its own sums for
// the limits, the shares and the credit, so it shares no slip with the planner.
import random
import time
import ./diary
import ./fixtures { hours, job_of, supply_of, watts }
import ./jobs { Job }
import ./plan { Plan }
import ./power { Machine, Supply, Wiring }
import ./setup { Crew, Setup }

const crews = 3
const first_hour = 7
const last_hour = 12

// Three crews have four jobs between them, on two or three outlets. A job's id is its position.
fn small_site(edit dice: random.Rng) -> Setup {
  wirings = List.filled_by(2 + dice.below(2), _ => Wiring.all[dice.below(3)])
  Setup {
    supply: supply_of(wirings, generator: watts(4000 + 1000 * dice.below(3), 9000)),
    crews: List.filled_by(crews, at => Crew { name: "Crew {at}", credit: 60 * dice.below(4) }),
    jobs: List.filled_by(4, id => small_job(edit dice, id)),
  }
}

fn small_job(edit dice: random.Rng, id: Int) -> Job {
  from = first_hour + dice.below(3)
  length = 1 + dice.below(last_hour - from)
  machines: jobs.Machines = match dice.below(4) {
    0 => [fixtures.saw]
    1 => [fixtures.heater]
    2 => [fixtures.extractor]
    else => [fixtures.saw, fixtures.extractor]
  }

  job_of(
    id,
    "Crew {id % crews}",
    machines,
    60 * (1 + dice.below(length)),
    hours(from, from + length),
  )
}

fn holds(machines: [Machine], limit: power.Power) -> Bool {
  machines.sum(it => Int(it.draw.running)) <= limit.running
    and machines.sum(it => Int(it.draw.starting)) <= limit.starting
}

// Tries every outlet for every machine. Any of them can take any of these machines by itself.
fn can_run(supply: Supply, machines: [Machine], taken: [Int] = []) -> Bool {
  if taken.size < machines.size {
    return any at in 0..supply.outlets.size {
      not taken.has(at) and can_run(supply, machines, taken.list() + [at])
    }
  }

  holds(machines, supply.generator) and Wiring.all.all(phase => {
    on_phase =
      List.filled_by(taken.size, at => at).filter(at => supply.outlets[taken[at]].wiring == phase)
    holds(on_phase.map(at => machines[at]), supply.l1)
  })
}

// The minutes that each job gets, in every plan of whole hours.
fn every_outcome(site: Setup) -> List<List<Int>> {
  teams = List
    .filled_by(1 << site.jobs.size, bits => site.jobs.filter(job => (bits >> job.id) % 2 == 1))
    .filter(team => can_run(site.supply, team.flat_map(job => job.machines.list())))
  var outcomes = Set.of([List.filled(site.jobs.size, 0)])
  for hour in first_hour..last_hour {
    var next = Set<List<Int>>()
    for given in outcomes {
      for team in teams {
        if team.all(job => job.window.covers(60 * hour) and given[job.id] < job.minutes) {
          _ = next.add(site.jobs.map(job => given[job.id] + if team.has(job) { 60 } else { 0 }))
        }
      }
    }

    outcomes = next
  }

  outcomes.keys()
}

fn outcome_of(plan: Plan) -> List<Int> {
  plan.setup.jobs.map(job => plan.turns.sum(turn => if turn.job == job.id {
    turn.span.until - turn.span.from
  } else {
    0
  }))
}

fn minutes_of(site: Setup, crew: Crew, each_job: [Int]) -> Int {
  site.jobs.sum(job => if job.crew == crew.name { each_job[job.id] } else { 0 })
}

fn asked(site: Setup, crew: Crew) -> Int {
  minutes_of(site, crew, site.jobs.map(job => Int(job.minutes)))
}

// The smallest share, with credit counted as time asked for, if each crew had `extra` minutes more.
fn worst_share(site: Setup, given: [Int], extra: Int = 0) -> F64 {
  shares = site.crews.map(
    crew => F64(minutes_of(site, crew, given) + extra) / F64(asked(site, crew) + crew.credit)
  )
  shares.min() else panic("a site has crews")
}

// Expects that a plan comes close to the best, and returns whether it's as good.
fn is_the_fairest(site: Setup, given: [Int]) -> Bool {
  outcomes = every_outcome(site)
  best =
    outcomes.map(outcome => worst_share(site, outcome)).max() else panic("there's always a plan")
  expect outcomes.has(given.list())
  expect worst_share(site, given, extra: 60) >= best
  expect (worst_share(site, given) > 0.0) == (best > 0.0)
  worst_share(site, given) == best
}

test "with several outlets and credit, the crew that does worst does nearly as well as it could" {
  var dice = random.new(1), missed = 0
  for _ in 0..500 {
    site = small_site(edit dice)
    if not is_the_fairest(site, outcome_of(Plan(site, 0))) { missed += 1 }
  }

  // The planner tries only a few drafts, so it may miss the best on one site in a hundred.
  expect missed <= 5
}

test "on each day of a week, the crew that does worst by its credit does nearly as well as it could" {
  var dice = random.new(2), missed = 0
  for _ in 0..60 {
    var model = small_site(edit dice)
    var site = fixtures.monday_with([], model)

    for _ in 0..5 {
      given = outcome_of(site.today.plan)
      if not is_the_fairest(model, given) { missed += 1 }
      model.crews = model.crews.map(crew => {
        got = minutes_of(model, crew, given)
        Crew { ..crew, credit: asked(model, crew) - got + if got < 15 { crew.credit } else { 0 } }
      })

      changed = dice.below(4)
      model.jobs[changed] = small_job(edit dice, changed)
      site.start_day(diary.next_working_day(site.today.date), model.jobs)
      expect site.today.plan.setup.crews == model.crews
    }
  }

  expect missed <= 3
}

test "a crew with credit and all morning leaves the early hours to two crews that need them" {
  pair: jobs.Machines = [fixtures.saw, fixtures.extractor]
  site = Setup {
    supply: supply_of([:l1, :l2], generator: watts(4000, 9000)),
    crews: [Crew { name: "A", credit: 120 }, Crew { name: "B", credit: 180 }, Crew { name: "C" }],
    jobs: [
      job_of(0, "A", pair, 240, hours(7, 11)),
      job_of(1, "B", pair, 60, hours(8, 9)),
      job_of(2, "C", pair, 120, hours(7, 9)),
      job_of(3, "A", [fixtures.saw], 240, hours(7, 11)),
    ],
  }

  given = outcome_of(Plan(site, 0))
  expect site.crews.map(crew => minutes_of(site, crew, given)) == [120, 60, 60]
}
