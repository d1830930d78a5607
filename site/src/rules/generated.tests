// The supplies, jobs, days and changes that the tests draw at random.
import random
import ./diary { Day }
import ./edits { Edit }
import ./fixtures { board, job_of, monday, new_limits, supply_of, watts }
import ./jobs { Job, Machines }
import ./plan { Plan }
import ./power { Machine, Outlet, Power, Supply, Wiring }
import ./setup { Crew, History, Round, Setup }
import ./times { Span }
import ./undoing { Change }

// The numbers are round, so that loads often land exactly on a limit.
fn random_power(edit dice: random.Rng, least: Int, steps: Int) -> Power {
  running = least + 500 * dice.below(steps)
  watts(running, running + 500 * dice.below(steps))
}

pub fn random_supply(edit dice: random.Rng) -> Supply {
  outlets = List.filled_by(2 + dice.below(6), at => Outlet {
    label: "{at + 1}",
    wiring: Wiring.all[dice.below(4)],
    limit: random_power(edit dice, 2000, 6),
    is_dead: dice.below(8) == 0,
  })

  Supply {
    generator: random_power(edit dice, 4000, 12),
    l1: random_power(edit dice, 2000, 6),
    l2: random_power(edit dice, 2000, 6),
    l3: random_power(edit dice, 2000, 6),
    outlets,
  }
}

pub fn random_machines(edit dice: random.Rng) -> Machines {
  List.filled_by(1 + dice.below(3), at => Machine {
    name: "Machine {at + 1}",
    draw: random_power(edit dice, 500, 5),
    is_three_phase: dice.below(8) == 0,
  })
}

pub fn random_span(edit dice: random.Rng) -> Span {
  from = 420 + 15 * dice.below(16)
  Span { from, until: from + 15 * (1 + dice.below(16)) }
}

pub fn random_job(edit dice: random.Rng, id: Int) -> Job {
  window = random_span(edit dice)
  minutes = 15 * (1 + dice.below(window.length() / 15))
  job_of(id, "Crew {dice.below(4)}", random_machines(edit dice), minutes, window)
}

pub fn random_setup(edit dice: random.Rng) -> Setup {
  Setup {
    supply: random_supply(edit dice),
    jobs: List.filled_by(1 + dice.below(7), id => random_job(edit dice, id)),
    round: Round.all[dice.below(3)],
  }
}

// Seven crews with various credit and histories want the same few hours, so some often get nothing.
pub fn crowded_setup(edit dice: random.Rng) -> Setup {
  Setup {
    supply: supply_of(List.filled_by(1 + dice.below(5), _ => Wiring.all[dice.below(3)])),
    crews: List.filled_by(7, at => Crew { name: "Crew {at}", credit: 45 * dice.below(5) }),
    jobs: List.filled_by(2 + dice.below(8), id => crowded_job(edit dice, id)),
    round: Round.all[dice.below(3)],
    histories: List.filled_by(6, at => History {
      name_key: "crew {at}",
      given: 60 * dice.below(4),
      asked: 180,
    }),
  }
}

pub fn crowded_job(edit dice: random.Rng, id: Int) -> Job {
  (from, quarters) = (420 + 15 * dice.below(6), 1 + dice.below(6))
  window = Span { from, until: from + 15 * quarters }
  job_of(id, "Crew {id % 7}", random_machines(edit dice), 15 * (1 + dice.below(quarters)), window)
}

pub fn random_day(edit dice: random.Rng) -> Day {
  var setup = crowded_setup(edit dice)
  if dice.below(2) == 0 { setup.supply = board }
  if dice.below(2) == 0 {
    setup.jobs = List.filled_by(8, id => random_job(edit dice, id))
  }

  Day { date: monday, plan: Plan(setup, 400 + dice.below(30)) }
}

pub fn random_change(edit dice: random.Rng, plan: Plan) -> Change {
  new_job = crowded_job(edit dice, dice.below(14))
  job = plan.setup.jobs.get(dice.below(plan.setup.jobs.size + 1)) else new_job
  from = max(plan.now, job.window.from) + dice.below(3) * dice.below(16)
  span = Span { from, until: from + 1 + dice.below(45) }
  change: Edit = match dice.below(12) {
    0 | 1 => return :pin(job.id, span)
    2 => return if plan.pins().last() is some(pin) { :unpin(pin) } else { :pin(job.id, span) }
    3 => new_limits(plan, random_supply(edit dice), Round.all[dice.below(3)])
    4 => new_limits(plan, weaker(edit dice, plan.setup.supply), plan.setup.round)
    5 => :set_dead("{1 + dice.below(4)}", dice.below(3) > 0)
    6 => :drop_job(job.id)
    7 => :save_job(Job { ..job, machines: new_job.machines })
    8 => :save_job(Job {
      ..job,
      minutes: 1 + dice.below(90),
      window: Span { from, until: from + 90 },
    })
    else => :save_job(new_job)
  }

  :revise(change, edits.pins_in_the_way(plan, change))
}

fn weaker(edit dice: random.Rng, supply: Supply) -> Supply {
  running = 2000 + 500 * dice.below(12)
  limit = watts(running, running + 3000)
  if dice.below(2) == 0 {
    Supply { ..supply, generator: limit }
  } else {
    Supply { ..supply, l1: limit }
  }
}
