// When somebody has to go without for a whole day, credit decides who, and then the shares of the
// earlier days. This is the rule, and the check that each replan has to pass. It takes nothing from
// the drafts, so it can't share a slip with them, and the search for outlets that they both use is
// proved.
import ./jobs { Job, Turn }
import ./pairing
import ./power { has_unique_labels }
import ./setup { Setup }
import ./times { Minute, Span, quarter }

// What a replan came to. `under_way` has the turns that had the power as it began.
pub data Outcome { setup: Setup, now: Minute, turns: [Turn], under_way: [Turn] }

// No crew is left with nothing if one of its jobs could run in place of crews that come after it.
pub spec fn Outcome.passes_nobody_over(self) -> Bool {
  if has_unique_labels(@setup.supply.outlets) {
    every job in @setup.jobs { @has_some_power(job.crew) or not @could_have_a_turn(job) }
  }
}

// Power changes hands at once, as a job's hours begin, or on a quarter hour.
spec fn Outcome.could_have_a_turn(self, job: Job) -> Bool {
  first = max(@now, job.window.from)
  any minute in first..job.window.until {
    (minute == first or minute % quarter == 0) and @could_step_in(job, minute)
  }
}

spec fn Outcome.has_some_power(self, crew: Str) -> Bool {
  any job in @setup.jobs {
    job.crew == crew and any turn in @turns { turn.job == job.id }
  }
}

spec fn Outcome.could_step_in(self, job: Job, minute: Int) -> Bool {
  require 0 <= minute < times.midnight

  staying = @turns.filter(turn => turn.span.covers(minute) and @outranks(turn, job.crew, minute))
  pairing.has_a_way(@setup.supply, job.machines, Span { from: minute, until: minute + 1 }, staying)
}

spec fn Outcome.outranks(self, turn: Turn, crew: Str, minute: Int) -> Bool {
  holder = @setup.job(turn.job) else return true
  turn.is_pinned or not @comes_first(crew, holder.crew) or @is_mid_turn(turn.job, minute)
}

// A crew comes first if it has more credit, or as much and a lower share of the earlier days.
spec fn Outcome.comes_first(self, crew: Str, other: Str) -> Bool {
  (mine, theirs) = (@setup.history(crew), @setup.history(other))
  lead = @setup.crew(crew).credit - @setup.crew(other).credit
  lead > 0 or (lead == 0 and mine.given * theirs.asked < theirs.given * mine.asked)
}

// A job that's in the middle of a turn keeps the time that it was given, to the end of the round.
spec fn Outcome.is_mid_turn(self, job: Int, minute: Int) -> Bool {
  round_began = @now - @setup.round.minutes_into(@now)
  round_began < @now
    and minute < round_began + @setup.round.minutes
    and (any turn in @turns {
      turn.job == job and turn.span.until == @now and (not turn.is_pinned or turn.is_cut)
    })
    and any turn in @under_way {
      turn.job == job and turn.span.from <= minute < turn.span.until
    }
}

pub fn Outcome.has_passed_over(self) -> Bool {
  claim if has_unique_labels(@setup.supply.outlets) { result == not @passes_nobody_over() }

  for job in @setup.jobs {
    if @setup.jobs_of(job.crew).any(own => @turns.any(turn => turn.job == own.id)) { continue }
    if @has_an_opening(job) { return true }
  }

  false
}

pub fn Outcome.has_an_opening(self, job: Job) -> Bool {
  claim if has_unique_labels(@setup.supply.outlets) { result == @could_have_a_turn(job) }

  first = max(@now, job.window.from)
  for minute in first..job.window.until {
    if (minute == first or minute % quarter == 0) and @fits_at(job, minute) { return true }
  }

  false
}

fn Outcome.fits_at(self, job: Job, minute: Minute) -> Bool {
  require minute < times.midnight
  claim if has_unique_labels(@setup.supply.outlets) { result == @could_step_in(job, minute) }

  staying =
    @turns.filter(turn => turn.span.covers(minute) and not @gives_way(turn, job.crew, minute))
  span = Span { from: minute, until: minute + 1 }
  _ = pairing.pair(@setup.supply, job.machines, span, staying) catch _ { return false }
  true
}

fn Outcome.gives_way(self, turn: Turn, crew: Str, minute: Minute) -> Bool {
  holder = @setup.job(turn.job) else return false
  if turn.is_pinned or not comes_before(@setup, crew, holder.crew) { return false }

  into_round = @setup.round.minutes_into(@now)
  into_round == 0
    or into_round + minute - @now >= @setup.round.minutes
    or not @turns.any(it => it.job == turn.job and it.breaks_off_at(@now))
    or not @under_way.any(it => it.job == turn.job and it.span.covers(minute))
}

pub fn comes_before(setup: Setup, crew: Str, other: Str) -> Bool {
  (credit, their_credit) = (setup.crew(crew).credit, setup.crew(other).credit)
  if credit != their_credit { return credit > their_credit }
  (mine, theirs) = (setup.history(crew), setup.history(other))
  mine.given * theirs.asked < theirs.given * mine.asked
}
