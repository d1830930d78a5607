// What must never happen to anyone on the site. These are worded without the helpers that the
// safety check uses, so that a slip in one of those can't hide here too.
import ./jobs { Plug, Turn }
import ./plan { Plan }
import ./power { Stage, Wiring }
import ./times

pub proof fn nobody_is_sent_to_an_outlet_that_cannot_take_them(plan: Plan, turn: Turn, plug: Plug) {
  require plan.turns.has(turn) and plan.now < turn.span.until and turn.plugs.has(plug)
  claim any outlet in plan.setup.supply.outlets {
    outlet.label == plug.outlet
      and outlet.wiring == plug.wiring
      and not outlet.is_dead
      and plug.machine.draw.running <= outlet.limit.running
      and plug.machine.draw.starting <= outlet.limit.starting
      and plug.machine.is_three_phase == (outlet.wiring == :three_phase)
  }
}

pub proof fn no_saw_runs_without_its_extractor(plan: Plan, turn: Turn) {
  require plan.turns.has(turn) and plan.now < turn.span.until
  claim any job in plan.setup.jobs {
    job.id == turn.job
      and turn.plugs.size == job.machines.size
      and every at in 0..job.machines.size { turn.plugs[at].machine == job.machines[at] }
  }
}

pub proof fn two_crews_never_meet_at_one_outlet(
  plan: Plan,
  first: Size,
  second: Size,
  minute: Int,
) {
  require first < second < plan.turns.size and plan.now <= minute
  require plan.turns[first].span.from <= minute < plan.turns[first].span.until
  require plan.turns[second].span.from <= minute < plan.turns[second].span.until
  claim every mine in plan.turns[first].plugs {
    every theirs in plan.turns[second].plugs { mine.outlet != theirs.outlet }
  }
}

pub proof fn everything_can_start_at_once(plan: Plan, minute: Int) {
  require plan.now <= minute < times.midnight
  claim surge_at(plan.turns, minute) <= plan.setup.supply.generator.starting

  prove surge_at(plan.turns, minute) == jobs.total_load(plan.turns, minute, :generator, :starting)
}

spec fn surge_at(turns: [Turn], minute: Int) -> Int {
  turns.sum(turn => if turn.span.from <= minute < turn.span.until {
    turn.plugs.sum(plug => Int(plug.machine.draw.starting))
  } else {
    0
  })
}
