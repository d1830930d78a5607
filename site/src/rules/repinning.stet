// Replanning never moves a pin. So the pins that the foreman has let go of are taken out first, and
// then put back at their own times if there's still a way. Each of those steps starts from the same
// promised turns, so nothing is lost to a plan that nobody sees.
import ./jobs { Turn }
import ./plan { ChangesHands, Plan, keeps_the_past, keeps_the_pins }
import ./safety { Fault }
import ./setup { Setup }

// Returns those of the `agreed` pins that the plan had.
pub fn release(edit plan: Plan, agreed: [Turn], promised: [Turn]) -> List<Turn> {
  claim keeps_the_past(old plan, plan) and plan.now == old plan.now and plan.setup == old plan.setup
  claim every turn in old plan.turns {
    not turn.is_pinned or agreed.has(turn) or plan.turns.has(turn)
  }

  released = agreed.filter(pin => plan.turns.has(pin))
  for pin in agreed { plan.unpin(pin, promised) }

  released
}

pub fn replan(edit plan: Plan, setup: Setup, released: [Turn], promised: [Turn])
    fails Fault | ChangesHands {
  claim keeps_the_past(old plan, plan) and plan.now == old plan.now
  claim keeps_the_pins(old plan.turns, plan.turns)
  claim if succeeds { plan.setup == setup and plan.keeps(promised) }

  plan.replan(setup, promised)
  for pin in released {
    plan.pin(pin.job, pin.span.rest(plan.now) else continue, promised) catch _ { continue }
  }
}
