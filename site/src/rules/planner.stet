// Shares out the rest of a day. Nothing here is trusted: plan.stet checks whatever it proposes.
import ./draft { Draft }
import ./jobs { Turn }
import ./setup { Setup }
import ./times { Minute }

const max_drafts = 12

// A single draft can't see that one crew leaves at noon while another has all day. So each draft
// gives a head start to the jobs that went short in the one before, and the fairest draft wins.
pub fn propose(setup: Setup, kept: [Turn], now: Minute) -> List<Turn> {
  var blank = Draft(setup, kept, now)
  var latest = filled(blank)
  var best = copy latest
  for attempt in 1..max_drafts {
    if not latest.requests.any(it => it.minutes_left > 0 and now < it.job.window.until) { break }
    give_head_starts(edit blank, latest, 1.0 / F64(attempt).sqrt())
    latest = filled(blank)
    if merit(latest) > merit(best) { best = copy latest }
  }

  jobs.joined(best.turns[kept.size..])
}

fn filled(blank: Draft) -> Draft {
  var attempt = blank
  attempt.fill_day()
  attempt
}

fn give_head_starts(edit blank: Draft, outcome: Draft, strength: F64) {
  for at, request in outcome.requests {
    if request.minutes_left > 0 and outcome.shares.get(request.job.crew) is some(share) {
      blank.requests[at].head_start += strength * (1.0 - share.standing())
    }
  }
}

// Drafts are compared by the crew that does worst, then by the next worst, and so on. Of two that
// are equally fair, the one with less plugging and unplugging wins.
fn merit(attempt: Draft) -> (List<F64>, Int) {
  standings = attempt.shares.values().map(share => share.standing()).sorted()
  (standings, -jobs.joined(attempt.turns).size)
}
