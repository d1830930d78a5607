import random
import ./fixtures { board, extractor, heater, hours, job_of, pump, saw, sawing, supply_of, turn_of }
import ./generated
import ./jobs { Job, minutes_given }
import ./plan { Plan }
import ./setup { Crew }

const one_outlet = supply_of([:l1])

fn minutes_each(setup: Setup, fixed: [Turn] = [], now: Minute = 0) -> List<Int> {
  turns = fixed.list() + propose(setup, fixed, now)
  setup.jobs.map(job => minutes_given(turns, job.id))
}

test "with power to spare, everyone starts at once, on a phase each, and stays put" {
  setup = Setup {
    supply: board,
    jobs: [
      sawing("A", 3, 7, 13, id: 1),
      sawing("B", 2, 7, 13, id: 2),
      sawing("C", 4, 7, 13, id: 3),
    ],
  }

  turns = propose(setup, [], 0).sorted_by(turn => turn.job)
  expect turns.map(turn => turn.span) == [hours(7, 10), hours(7, 9), hours(7, 11)]
  expect Set.of(turns.map(turn => turn.plugs[0].wiring)).size == 3
}

test "it's the share of each request that's evened out, and not the hours" {
  setup = Setup {
    supply: one_outlet,
    jobs: [sawing("A", 6, 7, 13, id: 1), sawing("B", 3, 7, 13, id: 2)],
  }

  expect minutes_each(setup) == [240, 120]
}

test "a crew gains nothing by splitting its request into several jobs" {
  setup = Setup {
    supply: one_outlet,
    jobs: [
      sawing("A", 6, 7, 13, id: 1),
      sawing("B", 3, 7, 13, id: 2),
      sawing("B", 3, 7, 13, id: 3),
    ],
  }

  expect minutes_each(setup)[0] == 180
}

test "credit wins a larger share and the first turn, but shuts nobody out" {
  crews: List<Crew> = [Crew { name: "A" }, Crew { name: "B", credit: 360 }]
  setup = Setup {
    supply: one_outlet,
    crews,
    jobs: [sawing("A", 6, 7, 13, id: 1), sawing("B", 6, 7, 13, id: 2)],
  }

  expect minutes_each(setup) == [120, 240]
  expect propose(setup, [], 0)[0].job == 2
}

test "a crew that leaves early goes before one that has all day" {
  setup = Setup {
    supply: one_outlet,
    jobs: [sawing("A", 4, 7, 17, id: 1), sawing("B", 4, 7, 11, id: 2)],
  }

  expect minutes_each(setup) == [240, 240]
}

test "a heavy machine isn't starved by light ones" {
  window = hours(7, 13)
  wanted: List<Job> = [
    job_of(1, "A", [heater], 360, window),
    job_of(2, "B", [heater], 360, window),
    job_of(3, "C", [pump], 360, window),
  ]
  expect minutes_each(Setup { supply: board, jobs: wanted }) == [180, 180, 180]
}

test "linked machines wait together when there's an outlet for only one" {
  cutting = job_of(1, "A", [saw, extractor], 60, hours(7, 13))
  expect minutes_each(Setup { supply: one_outlet, jobs: [cutting] }) == [0]
}

test "others use the power right up to a pin, which counts toward its crew's share" {
  setup = Setup {
    supply: one_outlet,
    jobs: [sawing("A", 2, 7, 9, id: 1), sawing("B", 2, 7, 9, id: 2)],
  }

  pin = Turn {
    ..turn_of(setup.jobs[0], times.Span { from: 450, until: 510 }, ["1"]),
    is_pinned: true,
  }

  expect propose(setup, [pin], 0).map(turn => (turn.job, turn.span.label()))
    == [(2, "07:00–07:30"), (2, "08:30–09:00")]
}

test "a turn that's under way runs to the end of its round" {
  setup = Setup {
    supply: one_outlet,
    jobs: [sawing("A", 6, 7, 13, id: 1), sawing("B", 3, 7, 13, id: 2)],
  }

  so_far = turn_of(setup.jobs[0], times.Span { from: 420, until: 550 }, ["1"])
  expect propose(setup, [so_far], 550)[..2].map(turn => (turn.job, Int(turn.span.from)))
    == [(1, 550), (2, 600)]
}

test "shorter rounds split an hour that two crews both want" {
  setup = Setup {
    supply: one_outlet,
    jobs: [sawing("A", 1, 7, 8, id: 1), sawing("B", 1, 7, 8, id: 2)],
  }

  expect minutes_each(setup) == [60, 0]
  expect minutes_each(Setup { ..setup, round: :half_hour }) == [30, 30]
}

test "a job's turn stops where its own pin begins" {
  setup = Setup { supply: board, jobs: [sawing("A", 2, 7, 13, id: 1)] }
  pin = Turn {
    ..turn_of(setup.jobs[0], times.Span { from: 450, until: 510 }, ["1"]),
    is_pinned: true,
  }

  expect propose(setup, [pin], 0).map(turn => turn.span.label()) == ["07:00–07:30", "08:30–09:00"]
}

test "a newcomer who picks first doesn't push a crew off its outlet for nothing" {
  var supply = supply_of([:l1, :l2])
  supply.outlets[1].limit = fixtures.watts(7000, 9000)
  setup = Setup { supply, jobs: [sawing("A", 3, 7, 13, id: 1), sawing("B", 1, 8, 13, id: 2)] }
  expect propose(setup, [], 0).map(turn => turn.plugs[0].outlet) == ["1", "2"]
}

fn worst_percent(wanted: [Job], given: [Int]) -> Int {
  List.filled_by(wanted.size, at => 100 * given[at] / wanted[at].minutes).min() else 100
}

// Tries every way of handing out one outlet, an hour at a time.
fn best_worst_percent(wanted: [Job], edit given: List<Int>, from: Int) -> Int {
  var best = worst_percent(wanted, given)
  if from == 13 * 60 { return best }
  takers = wanted.filter(job => job.window.covers(from) and given[job.id] < job.minutes)
  if takers.is_empty() { return best_worst_percent(wanted, edit given, from + 60) }
  for job in takers {
    given[job.id] += 60
    best = max(best, best_worst_percent(wanted, edit given, from + 60))
    given[job.id] -= 60
  }

  best
}

test "on 500 small sites, no other plan does better for the crew that does worst" {
  var dice = random.new(1)
  for _ in 0..500 {
    wanted = List.filled_by(3, id => {
      from = 7 + dice.below(4)
      length = 1 + dice.below(13 - from)
      sawing("Crew {id}", 1 + dice.below(length), from, from + length, id: id)
    })

    var nothing_yet = List.filled(3, 0)
    best = best_worst_percent(wanted, edit nothing_yet, 420)
    given = minutes_each(Setup { supply: one_outlet, jobs: wanted })
    expect worst_percent(wanted, given) == best
  }
}

test "a day that's started late is planned as if its jobs' hours began then" (seed: u16) {
  var dice = random.new(seed)
  (setup, now) = (generated.random_setup(edit dice), 420 + dice.below(300))
  trimmed = setup.jobs.filter_map(job => {
    window = try job.window.rest(now)
    Job { ..job, window, minutes: min(job.minutes, window.length()) }
  })

  expect Plan(setup, now).turns == Plan(Setup { ..setup, jobs: trimmed }, 0).turns
}
