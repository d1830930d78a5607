// Short ways to write the supplies, jobs and turns that the tests use.
import random
import ./edits { Edit, Limits }
import ./jobs { Job, Machines, Minutes, Plug, Turn }
import ./plan { Plan, SavedPlan }
import ./power { Machine, Outlet, Power, Supply, Watts, Wiring }
import ./relabeling
import ./setup { Crew, History, Round, Setup }
import ./times { Minute, Span }

pub fn hours(from: Int, until: Int) -> Span { Span { from: from * 60, until: until * 60 } }

pub fn watts(running: Watts, starting: Watts) -> Power { Power { running, starting } }

pub const saw = Machine { name: "Saw", draw: watts(2000, 4000) }
pub const extractor = Machine { name: "Extractor", draw: watts(1000, 2000) }
pub const heater = Machine { name: "Heater", draw: watts(3000, 3000) }
pub const pump = Machine { name: "Pump", draw: watts(6000, 9000), is_three_phase: true }

// The sample's generator can run only one of these at a time.
pub const big_pump = Machine { ..pump, draw: watts(9000, 15_000) }

// The outlets are labeled from "1".
pub fn supply_of(
  wirings: [Wiring],
  generator: Power = watts(8000, 12_000),
  phase: Power = watts(4000, 7000),
) -> Supply {
  outlets = List.filled_by(wirings.size, at => Outlet {
    label: "{at + 1}",
    wiring: wirings[at],
    limit: if wirings[at] == :three_phase { watts(11_000, 20_000) } else { watts(3600, 7000) },
  })

  Supply { generator, l1: phase, l2: phase, l3: phase, outlets }
}

pub const board = supply_of([:l1, :l1, :l2, :l2, :l3, :l3, :three_phase])

// Saves the limits, with each row that's in both supplies under the label that it had.
pub fn new_limits(plan: Plan, supply: Supply, round: Round = :hour) -> Edit {
  labels = Map.of(supply.outlets, it => (it.label, it.label))
  :set_supply(Limits { supply, round, seen: relabeling.rows_of(plan.setup), labels })
}

pub fn job_of(id: Int, crew: Str, machines: Machines, minutes: Minutes, window: Span) -> Job {
  Job { id, crew, name: "Job {id}", machines, minutes, window }
}

// A turn at the given outlets of `board`.
pub fn turn_of(job: Job, span: Span, outlets: [Str]) -> Turn {
  plugs = List.filled_by(outlets.size, at => Plug {
    machine: job.machines[at],
    outlet: outlets[at],
    wiring: board.outlet(outlets[at])?.wiring else :l1,
  })

  Turn { job: job.id, span, plugs }
}

// A plan on `board` that has just these turns.
pub fn plan_of(wanted: [Job], turns: [Turn], now: Minute = 420) -> Plan {
  var day = Setup { supply: board }
  for job in wanted { edits.save_job(edit day, job) }

  Plan.from_stand_in(SavedPlan { setup: day, now, turns: turns.list() }) else panic("it's unsafe")
}

// The numbers are round, so that loads often land exactly on a limit.
fn random_power(edit dice: random.Rng, least: Int, steps: Int) -> Power {
  running = least + 500 * dice.below(steps)
  watts(running, running + 500 * dice.below(steps))
}

pub fn random_supply(edit dice: random.Rng) -> Supply {
  outlets = List.filled_by(2 + dice.below(6), at => Outlet {
    label: "{at + 1}",
    wiring: Wiring.all[dice.below(4)],
    limit: random_power(edit dice, 2000, 6),
    is_dead: dice.below(8) == 0,
  })

  Supply {
    generator: random_power(edit dice, 4000, 12),
    l1: random_power(edit dice, 2000, 6),
    l2: random_power(edit dice, 2000, 6),
    l3: random_power(edit dice, 2000, 6),
    outlets,
  }
}

pub fn random_machines(edit dice: random.Rng) -> Machines {
  List.filled_by(1 + dice.below(3), at => Machine {
    name: "Machine {at + 1}",
    draw: random_power(edit dice, 500, 5),
    is_three_phase: dice.below(8) == 0,
  })
}

pub fn random_span(edit dice: random.Rng) -> Span {
  from = 420 + 15 * dice.below(16)
  Span { from, until: from + 15 * (1 + dice.below(16)) }
}

pub fn random_job(edit dice: random.Rng, id: Int) -> Job {
  window = random_span(edit dice)
  minutes = 15 * (1 + dice.below(window.length() / 15))
  job_of(id, "Crew {dice.below(4)}", random_machines(edit dice), minutes, window)
}

pub fn random_setup(edit dice: random.Rng) -> Setup {
  Setup {
    supply: random_supply(edit dice),
    jobs: List.filled_by(1 + dice.below(7), id => random_job(edit dice, id)),
    round: Round.all[dice.below(3)],
  }
}

// Seven crews with various credit and histories want the same few hours, so some often get nothing.
pub fn crowded_setup(edit dice: random.Rng) -> Setup {
  Setup {
    supply: supply_of(List.filled_by(1 + dice.below(5), _ => Wiring.all[dice.below(3)])),
    crews: List.filled_by(7, at => Crew { name: "Crew {at}", credit: 45 * dice.below(5) }),
    jobs: List.filled_by(2 + dice.below(8), id => crowded_job(edit dice, id)),
    round: Round.all[dice.below(3)],
    histories: List.filled_by(6, at => History {
      name_key: "crew {at}",
      given: 60 * dice.below(4),
      asked: 180,
    }),
  }
}

pub fn crowded_job(edit dice: random.Rng, id: Int) -> Job {
  (from, quarters) = (420 + 15 * dice.below(6), 1 + dice.below(6))
  window = Span { from, until: from + 15 * quarters }
  job_of(id, "Crew {id % 7}", random_machines(edit dice), 15 * (1 + dice.below(quarters)), window)
}
