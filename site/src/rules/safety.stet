// What makes a plan safe, and the check that every plan has to pass.
import ./jobs { Job, Plug, Turn, load_at, total_load }
import ./power { Circuit, Stage, Supply }
import ./times { Minute }

part proofs/safety

// The rules are about the rest of the day, since the hours before `now` ran under whatever limits
// were entered at the time.
pub spec fn is_safe(supply: Supply, jobs: [Job], turns: [Turn], now: Minute) -> Bool {
  (every minute in now..times.midnight { is_within_limits(supply, turns, minute) })
    and (every turn in turns {
      if now < turn.span.until { is_sound(supply, jobs, turn) }
    })
    and nothing_clashes(turns, now)
}

pub spec fn is_within_limits(supply: Supply, turns: [Turn], minute: Int) -> Bool {
  every circuit: Circuit {
    every stage: Stage {
      total_load(turns, minute, circuit, stage) <= supply.limit(circuit).at(stage)
    }
  }
}

pub fn is_sound(supply: Supply, jobs: [Job], turn: Turn) -> Bool {
  is_whole_job(jobs, turn)
    and turn.plugs.all(plug => has_fit_outlet(supply, plug))
    and has_separate_outlets(turn)
}

pub fn is_whole_job(jobs: [Job], turn: Turn) -> Bool {
  job = jobs.first_where(job => job.id == turn.job) else return false
  turn.plugs.map(plug => plug.machine) == job.machines
}

pub fn has_fit_outlet(supply: Supply, plug: Plug) -> Bool {
  outlet = supply.outlet(plug.outlet) else return false
  not outlet.is_dead and outlet.wiring == plug.wiring and outlet.suits(plug.machine)
}

fn has_separate_outlets(turn: Turn) -> Bool {
  every later in 0..turn.plugs.size {
    every earlier in 0..later { turn.plugs[earlier].outlet != turn.plugs[later].outlet }
  }
}

fn nothing_clashes(turns: [Turn], now: Minute) -> Bool {
  every later in 0..turns.size {
    every earlier in 0..later { not clash(turns[earlier], turns[later], now) }
  }
}

fn clash(a: Turn, b: Turn, now: Minute) -> Bool {
  a.span.overlaps(b.span)
    and now < min(a.span.until, b.span.until)
    and (a.job == b.job or a.plugs.any(plug => b.uses(plug.outlet)))
}

pub data Overload { circuit: Circuit, stage: Stage, load: Int, limit: Int }

pub type Fault =
  | unsound(Turn)
  | overloaded(minute: Minute, overload: Overload)
  | clashing
  | unwanted(Turn)

pub fn first_fault(supply: Supply, jobs: [Job], turns: [Turn], now: Minute) -> Fault? {
  claim (result is none) == is_safe(supply, jobs, turns, now)

  for turn in turns {
    if now < turn.span.until and not is_sound(supply, jobs, turn) { return :unsound(turn) }
  }

  if not nothing_clashes(turns, now) { return :clashing }
  first_overload(supply, turns, now)
}

// The load only rises when a turn begins, so those are the only minutes that need a look.
fn first_overload(supply: Supply, turns: [Turn], now: Minute) -> Fault? {
  claim (result is none)
    == every minute in now..times.midnight { is_within_limits(supply, turns, minute) }

  for turn in turns {
    if turn.span.until <= now { continue }
    start = max(turn.span.from, now)
    if overload_at(supply, turns, start) is some(overload) { return :overloaded(start, overload) }
  }

  prove every minute in now..times.midnight { is_within_limits(supply, turns, minute) } by {
    starts_are_enough(supply, turns, now, minute)
  }

  none
}

fn overload_at(supply: Supply, turns: [Turn], minute: Minute) -> Overload? {
  claim (result is none) == is_within_limits(supply, turns, minute)

  for circuit in Circuit.all {
    for stage in Stage.all {
      (load, limit) = (load_at(turns, minute, circuit, stage), supply.limit(circuit).at(stage))
      if load > limit { return Overload { circuit, stage, load, limit } }
    }
  }

  none
}
