// Reads what the foreman has typed into a form, or tells him what to correct.
import unicode
import ./diary { Day }
import ./jobs { Job, Machines, minutes_given }
import ./names
import ./plan { Plan }
import ./power { Machine, Power, Watts, in_kilowatts }
import ./telling { Told }
import ./times { Span, clock, duration }

type Kilowatts = Decimal(3)

pub data Mistake { message: Text }

pub data PowerEntry { running: Text = "", starting: Text = "" }

pub fn PowerEntry.from(power: Power) -> PowerEntry {
  PowerEntry { running: in_kilowatts(power.running), starting: in_kilowatts(power.starting) }
}

// A blank surge isn't taken to mean that there's none, since that guess could trip the generator.
pub fn PowerEntry.checked(self, subject: Str) -> Power fails Mistake {
  range = "in kW, above 0 and up to {in_kilowatts(power.max_watts)}"
  running = read_watts(@running)
    else fail Mistake { message: "{subject} needs a running figure {range}." }
  starting = read_watts(@starting)
    else fail Mistake { message: "{subject} needs a starting figure {range}." }
  if starting < running {
    fail Mistake { message: "{subject} can't have a starting figure below its running one." }
  }

  Power { running, starting }
}

fn read_watts(typed: Str) -> Watts? {
  kilowatts = try Kilowatts.read(typed.trim().replace(",", "."))
  Watts.of(kilowatts.units)
}

// `row` only tells the form's rows apart.
pub data MachineEntry {
  key row: Int,
  name: Text = "",
  draw: PowerEntry = PowerEntry {},
  is_three_phase: Bool = false,
}

pub fn MachineEntry.from(row: Int, machine: Machine) -> MachineEntry {
  MachineEntry {
    row,
    name: machine.name,
    draw: PowerEntry.from(machine.draw),
    is_three_phase: machine.is_three_phase,
  }
}

fn MachineEntry.checked(self) -> Machine fails Mistake {
  name = unicode.trim(@name)
  if name.is_empty() { fail Mistake { message: "Give each machine a name." } }
  Machine { name, draw: @draw.checked("“{name}”"), is_three_phase: @is_three_phase }
}

pub data JobEntry {
  id: Int? = none,
  crew: Text = "",
  name: Text = "",
  machines: List<MachineEntry> = [MachineEntry { row: 0 }],
  minutes: Int,
  from: Int,
  until: Int,
}

pub fn JobEntry.of_job(job: Job) -> JobEntry {
  JobEntry {
    id: job.id,
    crew: job.crew,
    name: job.name,
    machines: List.filled_by(job.machines.size, row => MachineEntry.from(row, job.machines[row])),
    minutes: job.minutes,
    from: job.window.from,
    until: job.window.until,
  }
}

pub fn JobEntry.add_machine(edit self) {
  @machines.push(MachineEntry { row: (@machines.last()?.row else 0) + 1 })
}

pub fn JobEntry.checked(self, plan: Plan, told: [Told] = [], earlier: [Day] = []) -> Job
    fails Mistake {
  (crew, name) = (@checked_crew(plan, told, earlier), unicode.trim(@name))
  machines = Machines.of(@machines.map(machine => machine.checked()))
    else fail Mistake { message: "A job has from 1 to {jobs.max_linked_machines} machines." }
  if @from >= @until {
    fail Mistake { message: "The job's hours have to end after they begin." }
  }

  // A new job isn't given the number of one that a crew was told of, or it would be taken for that.
  known = plan.setup.jobs + told.flat_map(it => it.jobs)
  job = Job {
    id: @id else ((known.map(job => job.id).max() else 0) + 1),
    crew,
    name: if name.is_empty() { machines[0].name } else { name },
    machines,
    minutes: @minutes,
    window: Span { from: @from, until: @until },
  }

  check_crew(job, plan)
  check_time(job, plan)
  job
}

// A job keeps a name that isn't retyped, even a blank one that an earlier version saved.
fn JobEntry.checked_crew(self, plan: Plan, told: [Told], earlier: [Day]) -> Text fails Mistake {
  own = plan.setup.jobs.filter(job => job.id == @id).map(job => job.crew)
  if own.has(@crew) { return @crew }
  if names.tidied(@crew).is_empty() { fail Mistake { message: "Say which crew this is for." } }
  names.for_a_job(@crew, own, plan, told, earlier)
}

fn check_crew(job: Job, plan: Plan) fails Mistake {
  earlier = plan.setup.job(job.id) else return
  if not names.is_same_crew(job.crew, earlier.crew)
      and minutes_given(plan.turns, job.id, before: plan.now) > 0 {
    fail Mistake {
      message: "“{earlier.name}” has had power today, so its crew can't be changed. Finish it, and add another job for {job.crew}. If it's only the spelling, rename the crew with the pencil beside its name on Plan.",
    }
  }
}

// Time that a crew goes without becomes credit, so it can't ask for time that it could never use.
fn check_time(job: Job, plan: Plan) fails Mistake {
  already_run = minutes_given(plan.turns, job.id, before: min(plan.now, job.window.from))
  if job.minutes - already_run > job.window.length() {
    fail Mistake { message: "{duration(job.minutes)} doesn't fit in {job.window.label()}." }
  }

  earlier = plan.setup.job(job.id)
  extra = plan.setup.time_asked(job) - (earlier.map(it => plan.setup.time_asked(it)) else 0)
  if extra > 0 and out_of_reach(job, plan) > (earlier.map(it => out_of_reach(it, plan)) else 0) {
    fail Mistake {
      message: "It's {clock(plan.now)}, which is too late to fit in {duration(extra)} more by {clock(job.window.until)}.",
    }
  }
}

// The time that a job would miss even if it had power for all the rest of its hours.
fn out_of_reach(job: Job, plan: Plan) -> Int {
  still_needed = plan.setup.time_asked(job) - minutes_given(plan.turns, job.id, before: plan.now)
  max(0, still_needed - (job.window.rest(plan.now)?.length() else 0))
}
