// The changes that the foreman makes to a day's setup, and what they mean for his pins.
import ./jobs { Job, Minutes, Turn, minutes_given }
import ./limits { Limits }
import ./names
import ./plan { ChangesHands, Plan, keeps_the_past }
import ./power { Outlet, Supply }
import ./relabeling { Relabeling, RowsChanged }
import ./repinning
import ./safety { Fault }
import ./setup { Crew, Setup }

pub const crew_colors = 8

pub type Edit =
  | save_job(Job)
  | drop_job(Int)
  | set_dead(outlet: Text, is_dead: Bool)
  | set_supply(Limits)

// A plan is safe only by its own setup, so that has to be what the foreman entered.
spec fn Edit.is_made(self, before: Setup, after: Setup) -> Bool {
  match self {
    :save_job(job) => after.supply == before.supply
      and after.job(job.id) is some(saved)
      and saved == Job { ..job, crew: saved.crew }
    :drop_job(_) => after.supply == before.supply
    :set_dead(label, is_dead) => after.supply == Supply {
      ..before.supply,
      outlets: before.supply.outlets.map(it => if it.label == label {
        Outlet { ..it, is_dead }
      } else {
        it
      }),
    }
    :set_supply(limits) => limits.is_made(before, after)
  }
}

// Only new limits strand a job or let one go.
spec fn Edit.strands_the_right_jobs(self, before: Plan, after: Setup) -> Bool {
  if self is :set_supply(limits) { return limits.strands_the_right_jobs(before, after) }
  strands_the_same_jobs(before.setup, after)
}

// A new job isn't stranded, even if it has the number of one that was.
pub spec fn strands_the_same_jobs(before: Setup, after: Setup) -> Bool {
  every job in after.jobs {
    after.is_stranded(job) == (before.job(job.id) is not none and before.is_stranded(job))
  }
}

// Whether the thing that this edit is about has changed since the foreman saw it.
pub fn Edit.is_overtaken(self, seen: Setup, current: Setup) -> Bool {
  match self {
    :save_job(job) => seen.job(job.id) != current.job(job.id)
    :drop_job(id) => seen.job(id) != current.job(id)
    :set_dead(label, _) => seen.supply.outlet(label) != current.supply.outlet(label)
      or seen.relabelings != current.relabelings
    :set_supply(_) => seen.supply != current.supply
  }
}

// A day keeps the minute, the histories and the credit that it started with, and a new crew has no
// credit.
pub spec fn keeps_the_start(before: Setup, after: Setup) -> Bool {
  after.started_at == before.started_at
    and after.histories == before.histories
    and (every name: Text { after.crew(name).credit == before.crew(name).credit })
    and if before.lists_each_crew_once() { after.lists_each_crew_once() }
}

pub spec fn Edit.keeps(self, promised: [Turn], before: Plan, after: Plan) -> Bool {
  if self is :set_supply(limits) { return limits.keeps(promised, before, after) }
  after.keeps(with_the_same_crew(promised, before.setup, after.setup))
}

pub spec fn Edit.spares_the_pins(self, agreed: [Turn], before: Plan, after: Plan) -> Bool {
  if self is :set_supply(limits) { return limits.spares_the_pins(agreed, before, after) }
  every turn in before.turns {
    if turn.is_pinned and not agreed.has(turn) { after.turns.has(turn) }
  }
}

// `agreed` has the pins that the foreman has let go of.
pub fn apply(plan: Plan, change: Edit, agreed: [Turn] = [], promised: [Turn] = []) -> Plan
    fails Fault | ChangesHands | RowsChanged {
  claim if succeeds { keeps_the_past(plan, result) and result.now == plan.now }
  claim if succeeds { change.is_made(plan.setup, result.setup) }
  claim if succeeds { change.strands_the_right_jobs(plan, result.setup) }
  claim if succeeds { keeps_the_start(plan.setup, result.setup) }
  claim if succeeds and change is :set_supply(limits) {
    limits.revives_nothing(plan.setup, result.setup)
  }

  claim if succeeds { change.keeps(promised, plan, result) }
  claim if succeeds { change.spares_the_pins(agreed, plan, result) }

  if change is :set_supply(limits) { return limits.apply(plan, agreed, promised) }
  setup = edited(plan, change)
  var next = copy plan
  released = repinning.release(edit next, agreed, promised)
  repinning.replan(edit next, setup, released, with_the_same_crew(promised, plan.setup, setup))
  next
}

// A turn was promised to a crew, so a job that goes to another crew doesn't take it along.
fn with_the_same_crew(turns: [Turn], before: Setup, after: Setup) -> List<Turn> {
  turns.filter(turn => after.job(turn.job)?.crew == before.job(turn.job)?.crew)
}

// The pins that couldn't stay as they are. Where two overload something together, the earlier
// stays.
pub fn pins_in_the_way(plan: Plan, change: Edit) -> List<Turn> {
  next = edited(plan, change)
  relabeling = if change is :set_supply(limits) {
    limits.relabeling(plan)
  } else {
    Relabeling { at: plan.now }
  }

  var staying = List<Turn>(), in_the_way = List<Turn>()
  for pin in plan.pins() {
    together = copy staying + [pin]
    is_safe =
      safety.first_fault(next.supply, next.jobs, relabeling.of_turns(together), plan.now) is none
    if is_safe and is_still_wanted(plan, next, pin, together) {
      staying.push(pin)
    } else {
      in_the_way.push(pin)
    }
  }

  in_the_way
}

fn is_still_wanted(plan: Plan, next: Setup, pin: Turn, pins: [Turn]) -> Bool {
  job = next.job(pin.job) else return false
  rest = pin.span.rest(plan.now) else return true
  pinned_ahead = minutes_given(pins, job.id) - minutes_given(pins, job.id, before: plan.now)
  job.window.contains(rest)
    and minutes_given(plan.turns, job.id, before: plan.now) + pinned_ahead <= job.minutes
}

fn edited(plan: Plan, change: Edit) -> Setup {
  claim change.is_made(plan.setup, result) and keeps_the_start(plan.setup, result)
  claim change is :set_supply(_) or strands_the_same_jobs(plan.setup, result)

  var next = copy plan.setup
  match change {
    :save_job(job) => save_job(edit next, job)
    :drop_job(id) => drop_job(edit next, id, minutes_given(plan.turns, id, before: plan.now))
    :set_dead(label, is_dead) => for edit outlet in next.supply.outlets {
      if outlet.label == label { outlet.is_dead = is_dead }
    }
    :set_supply(limits) => next = limits.setup_for(plan)
  }

  next
}

// "tilers" are the same crew as "Tilers", and so share its place in the queue and its credit.
pub fn save_job(edit setup: Setup, job: Job) {
  claim keeps_the_start(old setup, setup) and setup.supply == old setup.supply

  crew = names.find(setup.crews, job.crew)?.name
  if crew is none {
    setup.crews.push(Crew { name: job.crew, color: least_used_color(setup.crews) })
  }

  saved = Job { ..job, crew: crew else job.crew }
  if setup.jobs.find_where(other => other.id == job.id) is some(at) {
    setup.jobs[at] = saved
  } else {
    // A new job can have the number of one that was stranded and then removed.
    setup.stranded.retain(other => other.id != job.id)
    setup.jobs.push(saved)
  }
}

fn least_used_color(crews: [Crew]) -> Int {
  uses = List.filled_by(crew_colors, color => crews.count(crew => crew.color == color))
  uses.find_min_by(count => count) else 0
}

// A job that has had power stays on the plan as finished, so that its hours still count.
fn drop_job(edit setup: Setup, id: Int, minutes_run: Int) {
  at = setup.jobs.find_where(job => job.id == id) else return
  if Minutes.of(minutes_run) is some(minutes) {
    setup.jobs[at].minutes = minutes
  } else {
    _ = setup.jobs.remove(at)
  }
}
