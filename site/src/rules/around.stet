// Plans the rest of a day around the turns that are kept. Those give way only to a crew that would
// otherwise go without. Nothing here is trusted: plan.stet checks whatever it proposes.
import ./draft { Draft }
import ./going_without { Outcome }
import ./jobs { Turn, within }
import ./keeping
import ./ordering { Descending, descending }
import ./planner
import ./setup { Setup }
import ./shares { Share }
import ./times { Minute, midnight }

// `owed` has those of the turns that crews were given so as not to go without.
pub data Proposal { turns: List<Turn>, owed: List<Turn> = [] }

pub fn propose(
  setup: Setup,
  fixed: [Turn],
  promised: [Turn],
  now: Minute,
  under_way: [Turn],
) -> Proposal {
  kept = keeping.kept_turns(setup, fixed, promised, now, under_way)
  if kept.is_empty() {
    return Proposal { turns: planner.propose(setup, fixed, now, under_way) }
  }

  // A stage holds the kept turns and the owed ones. Each has one more owed turn than the last, for
  // a crew that comes no earlier. So an owed turn is never taken back, but the stages of later
  // crews are dropped, and made again if need be.
  var stages: List<Proposal> = [Proposal { turns: kept }]
  loop {
    held = copy stages[stages.size - 1]
    attempt = drafted_around(held.turns, setup, fixed, now, under_way)
    crew = first_passed_over(attempt.draft, setup)
      else return Proposal { turns: attempt.turns, owed: held.owed }

    stages.retain(stage => stage.owed.all(turn => not comes_first(attempt.draft, crew, turn)))
    stages.push(next_stage(copy stages[stages.size - 1], crew, attempt, setup, fixed))
  }
}

// The held turns, with the planner's `added` to them. The draft has those and the fixed ones.
data Attempt { turns: List<Turn>, added: List<Turn>, draft: Draft }

fn drafted_around(
  held: [Turn],
  setup: Setup,
  fixed: [Turn],
  now: Minute,
  under_way: [Turn],
) -> Attempt {
  // The planner would stop any turn but a pin for a crew that's owed power, and which held turn
  // gives way is for this file to choose. So the planner, and only it, is shown them as pins.
  as_pins = held.map(turn => Turn { ..turn, is_pinned: true })
  added = planner.propose(setup, fixed.list() + as_pins, now, under_way)
  turns = jobs.joined(held.list() + added)
  draft = Draft(setup, fixed.list() + turns, now, carrying_on(under_way, turns, now))
  Attempt { turns, added, draft }
}

// Of the crews that get nothing though they could take a later crew's place, the first.
fn first_passed_over(draft: Draft, setup: Setup) -> Text? {
  outcome = Outcome { setup, now: draft.now, turns: draft.turns, under_way: draft.under_way }
  setup.jobs
    .filter(job => draft.share(job.crew).given == 0 and outcome.has_an_opening(job))
    .min_by(job => draft.precedence(job.crew))?.crew
}

// What the planner added is dropped, to be drafted again, apart from turns that have begun.
fn next_stage(
  base: Proposal,
  crew: Str,
  attempt: Attempt,
  setup: Setup,
  fixed: [Turn],
) -> Proposal {
  draft = attempt.draft
  begun = attempt.added.flat_map(turn => within([turn], draft.now, mid_turn_until(draft, turn)))
  firm = fixed.list() + begun
  with_a_turn_for(
    crew,
    base,
    firm,
    Draft(setup, copy firm + base.turns, draft.now, draft.under_way),
  )
}

fn comes_first(draft: Draft, crew: Str, turn: Turn) -> Bool {
  draft.precedence(crew) < draft.precedence(draft.job_of(turn).crew)
}

// A turn that has to stop or move is under way only until then.
fn carrying_on(under_way: [Turn], turns: [Turn], now: Minute) -> List<Turn> {
  turns
    .filter(turn => turn.span.covers(now))
    .flat_map(turn => within(under_way.filter(it => it.job == turn.job), now, turn.span.until))
}

// A job that's in the middle of a turn keeps the time that it was given, to the end of the round.
fn mid_turn_until(draft: Draft, turn: Turn) -> Minute {
  begun = draft.under_way.first_where(it => it.job == turn.job) else return draft.now
  if draft.was_cut_short(turn.job) {
    min(begun.span.until, draft.round.end_of(draft.now))
  } else {
    draft.now
  }
}

// If there's room beside all that's held, the crew is made sure of a quarter hour there, and the
// rest is shared as usual, since others may need it too. Otherwise it goes where it does least
// harm.
fn with_a_turn_for(crew: Str, held: Proposal, firm: [Turn], draft: Draft) -> Proposal {
  if longest_turns(crew, draft, draft.turns).first() is some(turn) {
    enough = within([turn], draft.now, min(turn.span.until, turn.span.from + times.quarter))
    return Proposal { turns: held.turns + enough, owed: held.owed + enough }
  }

  var staying = List<Turn>(), yielding = List<Turn>()
  for turn in held.turns {
    until = if comes_first(draft, crew, turn) { mid_turn_until(draft, turn) } else { midnight }
    staying.extend(within([turn], draft.now, until))
    yielding.extend(within([turn], until, midnight))
  }

  obstacles = firm.list() + staying
  choice = longest_turns(crew, draft, obstacles)
      .map(turn => taking(turn, yielding, obstacles, draft))
      .min_by(choice => harm_of(choice, draft))
    else panic("a crew that's passed over has an opening")

  span = choice.turn.span
  outside = within(yielding, draft.now, span.from) + within(yielding, span.until, midnight)
  Proposal {
    turns: jobs.joined(staying + outside + choice.left + [choice.turn]),
    owed: held.owed + [choice.turn],
  }
}

// The longest turns that any of a crew's jobs could have beside these, each within one round.
fn longest_turns(crew: Str, draft: Draft, others: [Turn]) -> List<Turn> {
  beside = Draft { ..draft, turns: others.list() }
  var found = List<Turn>()
  for request in draft.requests.filter(it => it.job.crew == crew) {
    first = max(draft.now, request.job.window.from)
    for from in first..request.job.window.until {
      if from != first and from % times.quarter != 0 { continue }
      if beside.longest_turn(request, from) is some(turn) { found.push(turn) }
    }
  }

  longest = found.map(turn => turn.span.length()).max()
  found.filter(turn => turn.span.length() == longest)
}

// An owed turn, the kept turns that there were during it, and what's left of those.
data Choice { turn: Turn, were: List<Turn>, left: List<Turn> }

fn taking(offer: Turn, yielding: [Turn], firm: [Turn], draft: Draft) -> Choice {
  were = within(yielding, offer.span.from, offer.span.until)
  turn = Turn { ..offer, plugs: keeping.plugs_sparing(draft, offer, were, firm) }
  beside = within(firm, turn.span.from, turn.span.until) + [turn]
  Choice { turn, left: keeping.fitted(draft, were, beside), were }
}

// The least is chosen. It's worst to leave a crew with nothing, and next to disturb a turn that's
// under way. After that, choices are compared by their worst loss, then by the next, and so on.
data Harm { leaves_a_crew_nothing: Bool, disturbs_a_turn_under_way: Bool, worst_first: List<Loss> }
Harm is Ordered

// A loss is the worse the less its crew is left with, and then the sooner that crew comes. One that
// only has to move counts as being left with everything.
data Loss { standing_left: Descending, credit: Int, earlier_share: Descending }
Loss is Ordered

fn harm_of(choice: Choice, draft: Draft) -> Harm {
  disturbed = choice.were.filter(turn => not choice.left.has(turn))
  crews = Set.of(disturbed.map(turn => draft.job_of(turn).crew))
  var losses = List<Loss>(), leaves_a_crew_nothing = false
  for crew in crews {
    share = draft.share(crew)
    lost = minutes_of(crew, choice.were, draft) - minutes_of(crew, choice.left, draft)
    left = Share { ..share, given: share.given - lost }
    leaves_a_crew_nothing = leaves_a_crew_nothing or left.given == 0
    losses.push(Loss {
      standing_left: descending(if lost == 0 { 1.0 } else { left.standing() }),
      credit: share.credit,
      earlier_share: descending(draft.precedence(crew).earlier_share),
    })
  }

  Harm {
    leaves_a_crew_nothing,
    disturbs_a_turn_under_way: disturbed.any(turn => keeping.is_under_way(draft, turn)),
    worst_first: losses.sorted().reversed(),
  }
}

fn minutes_of(crew: Str, turns: [Turn], draft: Draft) -> Int {
  turns.filter(turn => draft.job_of(turn).crew == crew).sum(turn => turn.span.length())
}
