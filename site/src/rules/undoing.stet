// Taking back a change, which mustn't be a way to rewrite the hours that have passed.
import ./jobs { Plug }
import ./plan { Plan }
import ./times { Minute }

pub data Step { before: Plan, after: Plan }

// Returns none if there has been another change, or if some crew has already worked to this one.
pub fn Step.undone(self, current: Plan) -> Plan? {
  if current.setup != @after.setup or current.turns != @after.turns or current.now < @after.now {
    return none
  }

  for minute in @before.now..current.now {
    if plugged_in(current, minute) != plugged_in(@before, minute) { return none }
  }

  var restored = copy @before
  restored.advance(current.now)
  restored
}

fn plugged_in(plan: Plan, minute: Minute) -> Map<Int, List<Plug>> {
  Map.of(plan.turns_at(minute), turn => (turn.job, turn.plugs))
}
