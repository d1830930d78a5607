// A job gets power only in its own hours, and for no longer than it asked.
import ./jobs { Job, Minutes, Turn, minutes_given }
import ./times { Minute, Span }

// This is about the turns that haven't ended, since a job can be changed after it has had power.
// The time that it has already had still counts against what it asked for.
pub spec fn is_all_wanted(jobs: [Job], turns: [Turn], now: Minute) -> Bool {
  every turn in turns {
    if now < turn.span.until { is_wanted(jobs, turns, turn, now) }
  }
}

pub fn is_wanted(jobs: [Job], turns: [Turn], turn: Turn, now: Minute) -> Bool {
  job = jobs.first_where(job => job.id == turn.job) else return false
  job.window.from <= max(turn.span.from, now)
    and turn.span.until <= job.window.until
    and minutes_given(turns, job.id) <= job.minutes
}

pub fn first_unwanted(jobs: [Job], turns: [Turn], now: Minute) -> Turn? {
  claim (result is none) == is_all_wanted(jobs, turns, now)

  turns.first_where(turn => now < turn.span.until and not is_wanted(jobs, turns, turn, now))
}

// The job with just enough more hours and time to cover its turns that haven't ended.
pub fn stretched(job: Job, turns: [Turn], now: Minute) -> Job {
  var wider = copy job
  for turn in turns.filter(turn => turn.job == job.id) {
    rest = turn.span.rest(now) else continue
    wider.minutes = Minutes.of(max(job.minutes, minutes_given(turns, job.id))) else job.minutes
    wider.window = Span {
      from: min(wider.window.from, rest.from),
      until: max(wider.window.until, rest.until),
    }
  }

  wider
}
