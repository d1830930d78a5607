// One day's plan. Only this file can make or change one, so no other code can break its claims.
//
// Here and in the planner's files, these words each have one meaning.
// - The `fixed` turns are the pins and the past, which no replan changes.
// - The `promised` turns are the told crews', as they stood before a replan.
// - The `kept` turns are as much of the promised ones as that replan can keep.
// - An `owed` turn is given to a crew that would otherwise go without, even in place of kept ones.
// - The `firm` turns are the fixed ones, and any others that can't give way to the turn in hand.
// - The turns `under_way` are those that had the power as the replan began.
import json { Json }
import ./around { Proposal }
import ./choosing
import ./going_without { Outcome }
import ./jobs { Job, Plug, Turn }
import ./pairing { Obstacle }
import ./power { has_unique_labels }
import ./promises { Replan }
import ./relabeling { Relabeling }
import ./renaming { Rename }
import ./safety { Fault }
import ./setup { Setup }
import ./times { Minute, Span }
import ./wanted

part proofs/plan

pub type Plan {
  pub readonly setup: Setup,
  pub readonly now: Minute,
  pub readonly turns: List<Turn>,
}
  claim safety.is_safe(@setup.supply, @setup.jobs, @turns, @now)
  claim wanted.is_all_wanted(@setup.jobs, @turns, @now)
  // These go by crews' names. A rename has its own claim, which leaves every turn as it was.
  claim every method except [rename_crew] { keeps_the_past(old self, self) }
  // New labels replan nothing either, as their own claim says.
  claim every method except [rename_crew, relabel] {
    (@setup == old @setup and @turns == old @turns) or @is_decided_by_credit(old @turns)
  }

// The clock never goes back, and every minute that has passed has the same machines in the same
// outlets, for the same crews.
pub spec fn keeps_the_past(before: Plan, after: Plan) -> Bool {
  before.now <= after.now and every minute in 0..before.now {
    plugged_in(after.turns, minute) == plugged_in(before.turns, minute)
      and has_the_same_crews(before, after, minute)
  }
}

// The same, though the machines may be listed in another order, as they can be after an Undo.
pub spec fn has_the_same_past(before: Plan, after: Plan) -> Bool {
  before.now <= after.now and every minute in 0..before.now {
    is_permutation(plugged_in(after.turns, minute), plugged_in(before.turns, minute))
      and has_the_same_crews(before, after, minute)
  }
}

spec fn has_the_same_crews(before: Plan, after: Plan, minute: Int) -> Bool {
  every (job, _) in plugged_in(before.turns, minute) {
    after.setup.job(job)?.crew == before.setup.job(job)?.crew
  }
}

pub spec fn plugged_in(turns: [Turn], minute: Int) -> [(Int, List<Plug>)] {
  turns.flat_map(turn => if turn.span.from <= minute < turn.span.until {
    [(turn.job, turn.plugs)]
  } else {
    []
  })
}

spec fn Plan.is_decided_by_credit(self, earlier: [Turn]) -> Bool {
  under_way = earlier.filter(turn => turn.span.covers(@now))
  Outcome { setup: @setup, now: @now, turns: @turns, under_way }.passes_nobody_over()
}

pub spec fn keeps_the_pins(before: [Turn], after: [Turn]) -> Bool {
  every turn in before {
    if turn.is_pinned { after.has(turn) }
  }
}

// No promised turn has lost a minute or an outlet, except in the cases that promises.stet allows.
pub spec fn Plan.keeps(self, promised: [Turn]) -> Bool { are_kept(promised, @setup, @turns, @now) }

spec fn are_kept(promised: [Turn], setup: Setup, turns: [Turn], now: Minute) -> Bool {
  any owed: List<Turn> {
    Replan { setup, now, promised, turns, owed }.keeps_its_promises()
  }
}

pub fn Plan.new(setup: Setup, now: Minute) -> Plan {
  claim result.setup == Setup { ..setup, started_at: now }
  claim result.now == now and result.is_decided_by_credit([])

  started = Setup { ..setup, started_at: now }
  Plan { setup: started, now, turns: completed(started, [], now, []) }
}

// The plan of a day that hasn't begun, as it would be if it began only at `now`.
pub fn starting_at(plan: Plan, now: Minute) -> Plan? {
  require plan.now == 0
  claim (result is none) == any turn in plan.turns { turn.is_pinned and turn.span.from < now }
  claim if result is some(late) {
    late.setup == Setup { ..plan.setup, started_at: now }
      and late.now == now
      and keeps_the_pins(plan.turns, late.turns)
  }

  pins = plan.turns.filter(turn => turn.is_pinned)
  if pins.any(pin => pin.span.from < now) { return none }
  setup = Setup { ..plan.setup, started_at: now }
  Plan { setup, now, turns: completed(setup, pins, now, []) }
}

pub fn Plan.advance(edit self, to: Minute) {
  claim identical(self, Plan { ..old self, now: max(old @now, to) })

  @now = max(@now, to)
}

pub fn Plan.rename_crew(edit self, rename: Rename) {
  claim identical(self, Plan { ..old self, setup: rename.of_setup(old @setup) })

  @setup = rename.of_setup(@setup)
}

// Nothing is replanned, and the hours that have passed keep the labels that they had.
pub fn Plan.relabel(edit self, relabeling: Relabeling) {
  require relabeling.at == @now
  claim @setup == relabeling.of_setup(old @setup) and @now == old @now
  claim @turns == relabeling.of_turns(old @turns)

  (setup, turns) = (relabeling.of_setup(@setup), relabeling.of_turns(@turns))
  if first_fault(setup, turns, @now) is not none { panic("two outlets were given one label") }
  self = Plan { setup, now: @now, turns }
}

pub data ChangesHands {}

// Plans the rest of the day again, around the turns in `promised`. It fails only if the new setup
// would make a pinned turn unsafe, leave it outside what its job asks for, or give elapsed time to
// another crew.
pub fn Plan.replan(edit self, setup: Setup, promised: [Turn] = []) fails Fault | ChangesHands {
  claim keeps_the_pins(old @turns, @turns)
  claim @now == old @now
  claim if fails { identical(self, old self) } else { @setup == setup and @keeps(promised) }
  claim if fails {
    (old self).would_change_hands(setup)
      or any turn in old @turns { turn.is_pinned and @now < turn.span.until }
  }

  if @would_change_hands(setup) { fail ChangesHands {} }
  fixed = fixed_turns(@turns, @now)
  if first_fault(setup, fixed, @now) is some(fault) { fail fault }
  self = Plan { setup, now: @now, turns: completed(setup, fixed, @now, @turns_at(@now), promised) }
}

// Plans the rest of the day as if nobody had been told.
pub fn Plan.share_afresh(edit self) {
  claim keeps_the_pins(old @turns, @turns) and @setup == old @setup and @now == old @now

  @turns = completed(@setup, fixed_turns(@turns, @now), @now, @turns_at(@now))
}

// Whether a job that has had power would belong to another crew, or to none, in this setup.
pub fn Plan.would_change_hands(self, setup: Setup) -> Bool {
  @turns.any(
    turn => turn.span.from < @now and setup.job(turn.job)?.crew != @setup.job(turn.job)?.crew
  )
}

pub type PinRefusal =
  | no_such_job
  | in_the_past
  | outside_window(Span)
  | already_pinned(Span)
  | longer_than_needed(minutes_left: Int)
  | blocked(Obstacle)

// Whether some choice of outlets would let this turn join the past and the other pins.
// `only_the_rules_forbid_a_pin` shows that this asks no more and no less than a plan's own rules.
spec fn Plan.can_pin(self, id: Int, span: Span) -> Bool {
  job = @setup.job(id) else return false
  fixed = pins_and_past(@turns, @now)
  @now <= span.from
    and has_time_for(job, span, fixed)
    and pairing.has_a_way(@setup.supply, job.machines, span, fixed)
}

spec fn has_time_for(job: Job, span: Span, turns: [Turn]) -> Bool {
  job.window.contains(span)
    and jobs.minutes_given(turns, job.id) + span.length() <= job.minutes
    and every turn in turns { turn.job != job.id or not turn.span.overlaps(span) }
}

// The pins, and what has already run of the other turns.
spec fn pins_and_past(turns: [Turn], now: Minute) -> [Turn] {
  turns.filter(turn => turn.is_pinned or turn.span.from < now).map(turn => fixed_part(turn, now))
}

spec fn fixed_part(turn: Turn, now: Minute) -> Turn {
  if turn.is_pinned or not turn.span.from < now < turn.span.until { return turn }
  Turn { ..turn, span: Span { from: turn.span.from, until: now } }
}

spec fn PinRefusal.is_true_of(self, plan: Plan, id: Int, span: Span) -> Bool {
  fixed = pins_and_past(plan.turns, plan.now)
  match self {
    :no_such_job => every job in plan.setup.jobs { job.id != id }
    :in_the_past => span.from < plan.now
    :outside_window(window) => any job in plan.setup.jobs {
      job.id == id and job.window == window and not window.contains(span)
    }
    :already_pinned(other) => any turn in plan.turns {
      turn.is_pinned and turn.job == id and turn.span == other and other.overlaps(span)
    }
    :longer_than_needed(left) => left < span.length() and any job in plan.setup.jobs {
      job.id == id and left == max(0, job.minutes - jobs.minutes_given(fixed, id))
    }
    :blocked(_) => any job in plan.setup.jobs {
      job.id == id and not pairing.has_a_way(plan.setup.supply, job.machines, span, fixed)
    }
  }
}

// Fixes a job's turn at a time, and plans everyone else around it.
pub fn Plan.pin(edit self, job: Int, span: Span, promised: [Turn] = []) fails PinRefusal {
  claim keeps_the_pins(old @turns, @turns) and @setup == old @setup and @now == old @now
  claim if fails { identical(self, old self) } else { @keeps(promised) }
  claim if succeeds {
    any turn in @turns { turn.is_pinned and turn.job == job and turn.span == span }
  }

  claim if has_unique_labels(@setup.supply.outlets) { succeeds == (old self).can_pin(job, span) }
  claim if has_unique_labels(@setup.supply.outlets) and fails refusal {
    refusal.is_true_of(self, job, span)
  }

  fixed = fixed_turns(@turns, @now)
  pinned = Turn { job, span, plugs: @plugs_for_pin(job, span, promised), is_pinned: true }
  @turns = completed(@setup, fixed + [pinned], @now, @turns_at(@now), promised)
}

// Ordinary turns make way for a pin, so only the limits and the other pins can block one.
fn Plan.plugs_for_pin(self, id: Int, span: Span, promised: [Turn]) -> List<Plug> fails PinRefusal {
  // An impossible pin is refused here, and isn't left for the check on the planner to stop.
  claim if succeeds { @now <= span.from }
  claim if has_unique_labels(@setup.supply.outlets) { succeeds == @can_pin(id, span) }
  claim if has_unique_labels(@setup.supply.outlets) and fails refusal {
    refusal.is_true_of(self, id, span)
  }

  if span.from < @now { fail PinRefusal.in_the_past }
  job = @setup.job(id) else fail PinRefusal.no_such_job
  if not job.window.contains(span) { fail PinRefusal.outside_window(job.window) }

  fixed = fixed_turns(@turns, @now)
  if fixed.first_where(turn => turn.job == id and turn.span.overlaps(span)) is some(other) {
    fail PinRefusal.already_pinned(other.span)
  }

  minutes_left = max(0, job.minutes - jobs.minutes_given(fixed, id))
  if span.length() > minutes_left { fail PinRefusal.longer_than_needed(minutes_left) }
  choosing.plugs_for_pin(self, job, span, fixed, promised) catch obstacle {
    fail PinRefusal.blocked(obstacle)
  }
}

// Hands what's left of one pinned turn back to be shared.
pub fn Plan.unpin(edit self, pin: Turn, promised: [Turn] = []) {
  claim every turn in old @turns {
    if turn.is_pinned and turn != pin { @turns.has(turn) }
  }

  claim @setup == old @setup and @now == old @now
  claim not (pin.is_pinned and @turns.has(pin))
  claim @keeps(promised)

  fixed = fixed_turns(without_pin(@turns, pin), @now)
  @turns = completed(@setup, fixed, @now, @turns_at(@now), promised)
}

fn without_pin(turns: [Turn], pin: Turn) -> List<Turn> {
  claim every minute: Int { plugged_in(result, minute) == plugged_in(turns, minute) }
  claim every turn in turns { turn == pin or result.has(turn) }
  claim every turn in result { not turn.is_pinned or turn != pin }

  var loosened = List<Turn>()
  for turn in turns {
    loosened.push(Turn { ..turn, is_pinned: turn.is_pinned and turn != pin })
  }

  loosened
}

pub fn Plan.turns_at(self, minute: Minute) -> List<Turn> {
  @turns.filter(turn => turn.span.covers(minute))
}

pub fn Plan.running_now(self) -> List<Turn> {
  if times.has_day_begun(@now) { @turns_at(@now) } else { [] }
}

// A job's turns in order of time, as its crew would count them.
pub fn Plan.turns_of(self, job: Int) -> List<Turn> {
  // The foreman unpins what he's shown, so each pin here has to be one that the plan holds.
  claim every turn in result { not turn.is_pinned or @turns.has(turn) }
  claim keeps_the_pins(@turns.filter(turn => turn.job == job), result)

  jobs.joined(@turns.filter(turn => turn.job == job))
}

pub fn Plan.turns_of_crew(self, crew: Str) -> List<Turn> {
  own = @setup.jobs_of(crew)
  @turns.filter(turn => own.any(job => job.id == turn.job))
}

// The jobs that could still use some power.
pub fn Plan.open_jobs(self) -> List<Job> {
  @setup.jobs.filter(
    job => @now < job.window.until
      and jobs.minutes_given(@turns, job.id, before: @now) < job.minutes
  )
}

// The pins that haven't ended yet, in order of time.
pub fn Plan.pins(self) -> List<Turn> {
  @turns.filter(turn => turn.is_pinned and @now < turn.span.until).sorted_by(turn => turn.span.from)
}

// What a replan has to leave alone: the pinned turns, and whatever has already run of the others.
fn fixed_turns(turns: [Turn], now: Minute) -> List<Turn> {
  claim result == pins_and_past(turns, now)
  claim every minute in 0..now { plugged_in(result, minute) == plugged_in(turns, minute) }
  claim keeps_the_pins(turns, result)
  claim every turn in result {
    turn.span.until <= now or (turn.is_pinned and turns.has(turn))
  }

  var fixed = List<Turn>()
  for turn in turns {
    if turn.is_pinned or turn.span.until <= now {
      fixed.push(turn)
    } else if turn.span.from < now {
      fixed.push(Turn { ..turn, span: Span { from: turn.span.from, until: now } })
    }
  }

  fixed
}

// Whether these could be the turns of a plan.
pub spec fn is_allowed(setup: Setup, turns: [Turn], now: Minute) -> Bool {
  safety.is_safe(setup.supply, setup.jobs, turns, now)
    and wanted.is_all_wanted(setup.jobs, turns, now)
}

fn first_fault(setup: Setup, turns: [Turn], now: Minute) -> Fault? {
  claim (result is none) == is_allowed(setup, turns, now)

  if safety.first_fault(setup.supply, setup.jobs, turns, now) is some(fault) { return fault }
  :unwanted(try wanted.first_unwanted(setup.jobs, turns, now))
}

// Adds the planner's turns. A bug there stops the change, and never reaches a crew.
fn completed(
  setup: Setup,
  fixed: [Turn],
  now: Minute,
  under_way: [Turn],
  promised: [Turn] = [],
) -> List<Turn> {
  claim is_allowed(setup, result, now) and are_kept(promised, setup, result, now)
  claim every minute in 0..now { plugged_in(result, minute) == plugged_in(fixed, minute) }
  claim Outcome { setup, now, turns: result, under_way }.passes_nobody_over()
  claim every turn in fixed { result.has(turn) }
  claim every turn in result { not turn.is_pinned or fixed.has(turn) }

  Proposal { turns: proposed, owed } =
    choosing.rest_of_the_day(setup, fixed, promised, now, under_way)
  if proposed.any(turn => turn.span.from < now) { panic("the planner changed the past") }
  if proposed.any(turn => turn.is_pinned) { panic("the planner made a pin") }
  turns = fixed.list() + proposed
  if first_fault(setup, turns, now) is not none {
    panic("the planner proposed a turn that's unsafe, or wasn't asked for")
  }

  outcome = Outcome { setup, now, turns, under_way }
  if outcome.has_passed_over() { panic("the planner left out a crew that was owed a turn") }

  replan = Replan { setup, now, promised, turns, owed }
  if not replan.keeps_its_promises() { panic("the planner took a told crew's turn") }

  turns
}

pub data SavedPlan { setup: Setup, now: Minute, turns: List<Turn> }
pub Plan is Json

// A plan that's read from storage is checked like any other.
pub Plan is StandIn {
  fn stand_in(self) -> SavedPlan { SavedPlan { setup: @setup, now: @now, turns: @turns } }

  fn from_stand_in(take saved: SavedPlan) -> Plan? {
    claim if result is some(plan) { plan.now == saved.now and plan.turns == saved.turns }
    claim if is_allowed(saved.setup, saved.turns, saved.now) { result?.setup == saved.setup }

    SavedPlan { setup: entered, now, turns } = take saved
    setup = covering(entered, turns, now)
    if first_fault(setup, turns, now) is not none { return none }
    Plan { setup, now, turns }
  }
}

// An earlier version of the page could save a pin that its job no longer asked for. A crew may have
// worked to that pin since, so it's the job that's made to fit.
fn covering(setup: Setup, turns: [Turn], now: Minute) -> Setup {
  if wanted.first_unwanted(setup.jobs, turns, now) is none { return setup }
  Setup { ..setup, jobs: setup.jobs.map(job => wanted.stretched(job, turns, now)) }
}
