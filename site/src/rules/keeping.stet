// Finds what a replan can keep of the told crews' turns. Nothing here is trusted: plan.stet checks
// whatever comes of it.
import ./draft { Draft, Precedence }
import ./jobs { Job, Plug, Turn, minutes_given, within }
import ./moving
import ./pairing
import ./safety
import ./setup { Setup }
import ./shares { Share }
import ./times { Minute, Span }

pub fn kept_turns(
  setup: Setup,
  fixed: [Turn],
  promised: [Turn],
  now: Minute,
  under_way: [Turn],
) -> List<Turn> {
  wanted = setup.jobs.flat_map(job => still_wanted(job, fixed, promised, now))
  if wanted.is_empty() { return [] }
  whole = fixed.list() + wanted
  if safety.first_fault(setup.supply, setup.jobs, whole, now) is none { return wanted }
  fitted(Draft(setup, whole, now, under_way), wanted, fixed)
}

// A job's promised minutes that are in its hours and not pinned, until it has all that it asks for.
fn still_wanted(job: Job, fixed: [Turn], promised: [Turn], now: Minute) -> List<Turn> {
  hours = job.window.rest(now) else return []
  (own, pins) = (promised.filter(it => it.job == job.id), fixed.filter(it => it.job == job.id))
  var wanted = List<Turn>(), minutes_left = job.minutes - minutes_given(pins, job.id)
  for span in jobs.steady_spans(copy own + pins, hours) {
    if minutes_left <= 0 or pins.any(pin => pin.span.covers(span.from)) { continue }
    turn = own.first_where(turn => turn.span.covers(span.from)) else continue
    until = min(span.until, span.from + minutes_left)
    wanted.push(Turn { ..turn, span: Span { from: span.from, until }, is_pinned: false })
    minutes_left -= until - span.from
  }

  jobs.joined(wanted)
}

// As much of the wanted turns as can run beside the firm ones. The draft has them all.
// Those that can stay where they are do so first, so one that has to move never disturbs another.
pub fn fitted(draft: Draft, wanted: [Turn], firm: [Turn]) -> List<Turn> {
  var kept = List<Turn>(), lost = Map<Text, Int>()
  for round in draft.round.spans_from(draft.now) {
    // Where ranks are equal, a job that had the last round carries on.
    queue = wanted
      .filter(turn => turn.span.overlaps(round))
      .sorted_by(
        turn => (
          rank(draft, turn, lost),
          not kept.any(it => it.job == turn.job and it.span.until == round.from),
        )
      )
    if queue.is_empty() { continue }
    for span in jobs.steady_spans(copy queue + firm, round) {
      var beside = within(firm, span.from, span.until), displaced = List<Turn>()
      first_new = beside.size
      for turn in queue.filter(turn => turn.span.covers(span.from)) {
        if moving.in_place(draft.supply, draft.job_of(turn), turn, span, beside) is some(same) {
          beside.push(same)
        } else {
          displaced.push(turn)
        }
      }

      for turn in displaced {
        if elsewhere(draft, turn, span, beside, kept) is some(moved) {
          beside.push(moved)
        } else {
          lost.get_or_insert(draft.job_of(turn).crew, 0) += span.length()
        }
      }

      kept.extend(beside[first_new..])
    }
  }

  jobs.joined(kept)
}

// A pin that's possible at some outlets takes those that disturb the kept turns least.
pub fn plugs_for_pin(
  pin: Turn,
  setup: Setup,
  fixed: [Turn],
  promised: [Turn],
  now: Minute,
) -> List<Plug> {
  during = within(promised, pin.span.from, pin.span.until)
  if during.is_empty() { return pin.plugs }
  kept = kept_turns(setup, fixed, promised, now, [])
  own = copy during.filter(turn => turn.job == pin.job).max_by(turn => turn.span.length())
  wish = Turn { ..pin, plugs: own?.plugs else pin.plugs }
  plugs_sparing(Draft(setup, fixed.list() + kept, now, []), wish, kept, fixed)
}

// Outlets for a new turn that spare as many of the kept turns as they can, in order of rank, and
// then are as near as can be to those that it comes with.
pub fn plugs_sparing(draft: Draft, new: Turn, kept: [Turn], firm: [Turn]) -> List<Plug> {
  (job, span) = (draft.job_of(new), new.span)
  others = within(kept.filter(it => it.job != job.id), span.from, span.until)
    .sorted_by(turn => rank(draft, turn, Map()))
  var spared = within(firm, span.from, span.until)
  steady = jobs.steady_spans(copy others + spared, span)
  for part in others.flat_map(
    turn => steady.flat_map(it => within([copy turn], it.from, it.until))
  ) {
    spared.push(part)
    _ = pairing.pair(draft.supply, job.machines, span, spared) catch _ {
      _ = spared.pop()
      continue
    }
  }

  moving.near(draft.supply, job, span, spared, moving.outlets_for(job, new))
    else panic("a turn is spared only if there's still a way")
}

// The lowest is spared first: a turn under way, and then the crew that does worst.
data SparingRank { is_still_to_come: Bool, standing: F64, precedence: Precedence }
SparingRank is Ordered

// `lost` has the minutes that each crew has given up so far.
fn rank(draft: Draft, turn: Turn, lost: Map<Text, Int>) -> SparingRank {
  crew = draft.job_of(turn).crew
  share = draft.share(crew)
  left = Share { ..share, given: share.given - (lost.get(crew) else 0) }
  SparingRank {
    is_still_to_come: not is_under_way(draft, turn),
    standing: left.standing(),
    precedence: draft.precedence(crew),
  }
}

// Whether this is part of a turn that began before now.
pub fn is_under_way(draft: Draft, part: Turn) -> Bool {
  own = draft.turns.filter(turn => turn.job == part.job)
  own.any(turn => turn.span.covers(draft.now - 1))
    and own.any(turn => turn.span.covers(draft.now) and turn.span.overlaps(part.span))
}

// The turn for this span, with as few machines moved as can be. Among such ways, it prefers outlets
// that will do for the rest of the turn, and that nobody is in the middle of using.
fn elsewhere(draft: Draft, turn: Turn, span: Span, beside: [Turn], kept: [Turn]) -> Turn? {
  job = draft.job_of(turn)
  (usual, last) = (moving.outlets_for(job, turn), jobs.latest_outlets(kept, job.id, span.from))
  plain = try moving.near(draft.supply, job, span, beside, usual, last)

  others =
    draft.under_way.filter(it => it.job != job.id and not beside.any(own => own.job == it.job))
  begun = beside.list() + within(others, draft.now, draft.round.end_of(draft.now))
  later = within(draft.turns.filter(it => it.job != job.id), span.until, turn.span.until)
  ways = [
    moving.near(
      draft.supply,
      job,
      Span { from: span.from, until: turn.span.until },
      copy begun + later,
      usual,
      last,
    ),
    moving.near(draft.supply, job, span, begun, usual, last),
  ].filter_map(way => way)

  moves = moving.count_moves(plain, usual)
  plugs = ways.first_where(way => moving.count_moves(way, usual) <= moves) else plain
  Turn { job: job.id, span, plugs }
}
