// Short ways to write the supplies, jobs and turns that the tests use.
import time { Date }
import ./diary { Day, Diary }
import ./edits { Edit }
import ./jobs { Job, Machines, Minutes, Plug, Turn }
import ./limits { Limits }
import ./plan { Plan, SavedPlan }
import ./power { Machine, Outlet, Power, Supply, Watts, Wiring }
import ./relabeling
import ./sample
import ./setup { Crew, Round, Setup }
import ./times { Minute, Span }

pub const monday = Date { year: 2027, month: 6, day: 7 }

pub fn hours(from: Int, until: Int) -> Span { Span { from: from * 60, until: until * 60 } }

pub fn watts(running: Watts, starting: Watts) -> Power { Power { running, starting } }

pub const saw = Machine { name: "Saw", draw: watts(2000, 4000) }
pub const extractor = Machine { name: "Extractor", draw: watts(1000, 2000) }
pub const heater = Machine { name: "Heater", draw: watts(3000, 3000) }
pub const pump = Machine { name: "Pump", draw: watts(6000, 9000), is_three_phase: true }

// The sample's generator can run only one of these at a time.
pub const big_pump = Machine { ..pump, draw: watts(9000, 15_000) }

// The outlets are labeled from "1".
pub fn supply_of(
  wirings: [Wiring],
  generator: Power = watts(8000, 12_000),
  phase: Power = watts(4000, 7000),
) -> Supply {
  outlets = List.filled_by(wirings.size, at => Outlet {
    label: "{at + 1}",
    wiring: wirings[at],
    limit: if wirings[at] == :three_phase { watts(11_000, 20_000) } else { watts(3600, 7000) },
  })

  Supply { generator, l1: phase, l2: phase, l3: phase, outlets }
}

pub const board = supply_of([:l1, :l1, :l2, :l2, :l3, :l3, :three_phase])

// Saves the limits, with each row that's in both supplies under the label that it had.
pub fn new_limits(plan: Plan, supply: Supply, round: Round = :hour) -> Edit {
  labels = Map.of(supply.outlets, it => (it.label, it.label))
  :set_supply(Limits { supply, round, seen: relabeling.rows_of(plan.setup), labels })
}

pub fn job_of(id: Int, crew: Str, machines: Machines, minutes: Minutes, window: Span) -> Job {
  Job { id, crew, name: "Job {id}", machines, minutes, window }
}

// A job that needs a saw for `length` hours, and is named for its crew.
pub fn sawing(crew: Str, length: Int, from: Int, until: Int, id: Int = 0) -> Job {
  Job { id, crew, name: crew, machines: [saw], minutes: 60 * length, window: hours(from, until) }
}

pub fn pumping(crew: Str, length: Int, from: Int, until: Int, id: Int = 0) -> Job {
  Job { ..sawing(crew, length, from, until, id: id), machines: [big_pump] }
}

// The jobs are numbered from 0, and differ only in that and in their crews.
pub fn an_hour_each(crews: [Str]) -> List<Job> {
  List.filled_by(crews.size, id => job_of(id, crews[id], [saw], 60, hours(10, 16)))
}

pub const carpentry = job_of(1, "Carpenters", [saw], 240, hours(7, 17))

// A turn at the given outlets of `board`.
pub fn turn_of(job: Job, span: Span, outlets: [Str]) -> Turn {
  plugs = List.filled_by(outlets.size, at => Plug {
    machine: job.machines[at],
    outlet: outlets[at],
    wiring: board.outlet(outlets[at])?.wiring else :l1,
  })

  Turn { job: job.id, span, plugs }
}

// Each job's crew is listed under the name that it has here, with no tidying.
pub fn setup_with(wanted: [Job], start: Setup = Setup { supply: sample.supply }) -> Setup {
  var filled = copy start
  for job in wanted { edits.save_job(edit filled, job) }

  filled
}

// A plan on `board` that has just these turns.
pub fn plan_of(wanted: [Job], turns: [Turn], now: Minute = 420) -> Plan {
  saved = SavedPlan { setup: setup_with(wanted, Setup { supply: board }), now, turns: turns.list() }
  Plan.from_stand_in(saved) else panic("it's unsafe")
}

// A plan on the sample's supply, where `credit` is for "Crew 0", "Crew 1" and so on.
pub fn plan_with(wanted: [Job], credit: [Size], now: Minute = 0) -> Plan {
  crews = List.filled_by(credit.size, at => Crew { name: "Crew {at}", credit: credit[at] })
  Plan(Setup { supply: sample.supply, crews, jobs: wanted.list() }, now)
}

// A site whose first day hasn't begun.
pub fn monday_with(wanted: [Job], start: Setup = Setup { supply: sample.supply }) -> Diary {
  Diary { today: Day { date: monday, plan: Plan(setup_with(wanted, start), 0) } }
}

// The names go in as they are, as an earlier version would have saved them.
pub fn site_of(crews: [Str]) -> Diary { monday_with(an_hour_each(crews), Setup { supply: board }) }
