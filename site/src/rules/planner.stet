// Shares out the rest of a day. Nothing here is trusted: plan.stet checks whatever it proposes.
import ./draft { Draft, Precedence }
import ./jobs { Turn }
import ./ordering { Descending, descending }
import ./setup { Setup }
import ./times { Minute }

const max_drafts = 12

// If the fairest draft leaves a crew with nothing for the sake of crews that come after it, that
// crew is owed a turn, and that draft is made again.
pub fn propose(setup: Setup, fixed: [Turn], now: Minute, under_way: [Turn] = []) -> List<Turn> {
  var blank = Draft(setup, fixed, now, under_way)
  var best = fairest(copy blank)
  for at, request in best.requests { blank.requests[at].head_start = request.head_start }

  loop {
    passed_over = best.passed_over()
    if passed_over.size == 0 { return jobs.joined(best.turns[fixed.size..]) }
    for crew in passed_over {
      if not blank.owed.add(crew) { panic("the planner passed over a crew that was owed a turn") }
    }

    best = filled(blank)
  }
}

// A single draft can't see that one crew leaves at noon while another has all day. So each draft
// gives a head start to the jobs that went short in the one before, and the fairest draft wins.
fn fairest(take blank: Draft) -> Draft {
  var latest = filled(blank)
  var best = copy latest
  for attempt in 1..max_drafts {
    if not latest.requests.any(it => it.minutes_left > 0 and blank.now < it.job.window.until) {
      break
    }

    give_head_starts(edit blank, latest, 1.0 / F64(attempt).sqrt())
    latest = filled(blank)
    if merit(latest) > merit(best) { best = copy latest }
  }

  best
}

fn filled(blank: Draft) -> Draft {
  var attempt = blank
  attempt.fill_day()
  attempt
}

// A crew that got nothing gains twice as much, or it might never overtake one that's always short.
fn give_head_starts(edit blank: Draft, outcome: Draft, strength: F64) {
  for at, request in outcome.requests {
    if request.minutes_left > 0 and outcome.shares.get(request.job.crew) is some(share) {
      shortfall = if share.given == 0 { 2.0 } else { 1.0 - share.standing() }
      blank.requests[at].head_start += strength * shortfall
    }
  }
}

// The greatest wins. Drafts are compared by the crew that does worst, then by the next worst, and
// so on. Of two that are equally fair, the one with less plugging and unplugging wins.
data Merit { worst_first: List<Fortune>, turn_count: Descending }
Merit is Ordered

// How a crew's day goes. Getting nothing is worse than any share, and is worst for the crew that
// comes first. Precedence counts for nothing among the crews that have a share.
data Fortune { standing: F64, precedence: Precedence = no_precedence }
Fortune is Ordered

const no_precedence = Precedence { credit: descending(0.0), earlier_share: 0.0 }

fn merit(attempt: Draft) -> Merit {
  fortunes = attempt.shares.map((crew, share) => if share.given == 0 and share.asked > 0 {
    Fortune { standing: 0.0, precedence: attempt.precedence(crew) }
  } else {
    Fortune { standing: share.standing() }
  })

  turn_count = F64(jobs.joined(attempt.turns).size)
  Merit { worst_first: fortunes.sorted(), turn_count: descending(turn_count) }
}
