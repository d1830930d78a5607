// Making a change and taking it back, neither of which may rewrite the hours that have passed.
import ./edits { Edit }
import ./jobs { Plug, Turn }
import ./plan {
  ChangesHands, PinRefusal, Plan, has_the_same_past, keeps_the_past, keeps_the_pins, plugged_in,
}
import ./relabeling { RowsChanged }
import ./safety { Fault }
import ./times { Minute, Span }

pub type Change = revise(Edit, agreed: List<Turn>) | pin(job: Int, span: Span) | unpin(Turn)

pub type Step { pub readonly before: Plan, pub readonly after: Plan }
  claim keeps_the_past(@before, @after) and @before.now == @after.now
  claim edits.keeps_the_start(@before.setup, @after.setup)

pub fn Step.new(plan: Plan, change: Change, promised: [Turn] = []) -> Step
    fails Fault | ChangesHands | RowsChanged | PinRefusal {
  claim if succeeds { result.before == plan }
  claim if succeeds { change.spares_the_other_pins(plan, result.after) }
  claim if succeeds and change is :revise(:set_supply(limits), _) {
    limits.revives_nothing(plan.setup, result.after.setup)
  }

  claim if succeeds { change.keeps(promised, plan, result.after) }

  var after = copy plan
  match change {
    :revise(revision, agreed) => after = edits.apply(plan, revision, agreed, promised)
    :pin(job, span) => after.pin(job, span, promised)
    :unpin(turn) => after.unpin(turn, promised)
  }

  Step { before: plan, after }
}

pub fn Step.afresh(plan: Plan) -> Step {
  claim result.before == plan and result.after.setup == plan.setup
  claim keeps_the_pins(plan.turns, result.after.turns)

  var after = copy plan
  after.share_afresh()
  Step { before: plan, after }
}

pub spec fn Change.keeps(self, promised: [Turn], before: Plan, after: Plan) -> Bool {
  match self {
    :revise(revision, _) => revision.keeps(promised, before, after)
    :pin(_, _) | :unpin(_) => after.keeps(promised)
  }
}

pub spec fn Change.spares_the_other_pins(self, before: Plan, after: Plan) -> Bool {
  match self {
    :revise(revision, agreed) => revision.spares_the_pins(agreed, before, after)
    :pin(_, _) => keeps_the_pins(before.turns, after.turns)
    :unpin(pin) => keeps_the_pins(before.turns.filter(turn => turn != pin), after.turns)
  }
}

// Returns none if there has been another change, or if some crew has already worked to this one.
pub fn Step.undone(self, current: Plan) -> Plan? {
  claim (result is not none)
    == (current.setup == @after.setup
      and current.turns == @after.turns
      and @after.now <= current.now
      and not current.would_change_hands(@before.setup)
      and every minute in @before.now..current.now {
        is_permutation(plugged_in(@before.turns, minute), plugged_in(current.turns, minute))
      })

  claim if result is some(restored) {
    has_the_same_past(current, restored)
      and restored.setup == @before.setup
      and restored.turns == @before.turns
      and restored.now == current.now
  }

  swapped(current, @after, @before)
}

// Takes a step that was worked out a while ago. Returns none if there has been a change since, or
// if some crew has meanwhile done what the step wouldn't have had it do.
pub fn Step.taken(self, current: Plan) -> Plan? {
  claim (result is not none)
    == (current.setup == @before.setup
      and current.turns == @before.turns
      and @before.now <= current.now
      and not current.would_change_hands(@after.setup)
      and every minute in @after.now..current.now {
        is_permutation(plugged_in(@after.turns, minute), plugged_in(current.turns, minute))
      })

  claim if result is some(taken) {
    has_the_same_past(current, taken)
      and taken.setup == @after.setup
      and taken.turns == @after.turns
      and taken.now == current.now
  }

  swapped(current, @before, @after)
}

fn swapped(current: Plan, expected: Plan, wanted: Plan) -> Plan? {
  if current.setup != expected.setup
      or current.turns != expected.turns
      or current.now < expected.now {
    return none
  }

  if current.would_change_hands(wanted.setup) { return none }
  for minute in wanted.now..current.now {
    if not run_alike(wanted, current, minute) { return none }
  }

  var caught_up = copy wanted
  caught_up.advance(current.now)
  caught_up
}

fn run_alike(one: Plan, other: Plan, minute: Minute) -> Bool {
  claim result == is_permutation(plugged_in(one.turns, minute), plugged_in(other.turns, minute))

  (mine, theirs) = (running_at(one, minute), running_at(other, minute))
  (copy mine + theirs).all(job => mine.count(it => it == job) == theirs.count(it => it == job))
}

fn running_at(plan: Plan, minute: Minute) -> List<(Int, List<Plug>)> {
  claim result == plugged_in(plan.turns, minute)

  plan.turns_at(minute).map(turn => (turn.job, turn.plugs))
}
