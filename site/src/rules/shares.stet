// How fairness is measured, and how waiting becomes credit.
import ./jobs { Job, Turn, minutes_given }
import ./power { has_unique_labels }
import ./setup { Credit, Crew, Setup }
import ./times

// One crew's day, in minutes. Machines that run together count once.
pub data Share { asked: Int, given: Int, credit: Credit } where 0 <= given <= asked

pub spec fn time_given(crew: Str, setup: Setup, turns: [Turn]) -> Int {
  setup.jobs.filter(job => job.crew == crew).sum(job => time_of(job, turns))
}

// A job that could never run isn't counted as asked for, or anyone could earn credit by entering
// one. Nor does one job's extra time make up for what another has missed.
pub spec fn time_missed(crew: Str, setup: Setup, turns: [Turn]) -> Int {
  setup.jobs.filter(job => job.crew == crew).sum(job => shortfall_of(job, setup, turns))
}

spec fn shortfall_of(job: Job, setup: Setup, turns: [Turn]) -> Int {
  if not setup.could_ever_run(job) and not setup.is_stranded(job) { return 0 }
  max(0, setup.time_asked(job) - time_of(job, turns))
}

spec fn time_of(job: Job, turns: [Turn]) -> Int {
  turns.sum(turn => if turn.job == job.id { turn.span.until - turn.span.from } else { 0 })
}

pub fn share_of(crew: Crew, setup: Setup, turns: [Turn]) -> Share {
  claim result.credit == crew.credit
  claim result.given == setup.jobs_of(crew.name).sum(job => minutes_given(turns, job.id))
  claim result.given == time_given(crew.name, setup, turns)
  claim if has_unique_labels(setup.supply.outlets) {
    result.asked == result.given + time_missed(crew.name, setup, turns)
  }

  own = setup.jobs_of(crew.name)
  var asked = 0, given = 0
  for at, job in own {
    invariant if has_unique_labels(setup.supply.outlets) {
      asked == given + own[..at].sum(it => shortfall_of(it, setup, turns))
    }

    minutes = minutes_given(turns, job.id)
    given += minutes
    asked += if setup.is_in_the_queue(job) { max(setup.time_asked(job), minutes) } else { minutes }
  }

  Share { asked, given, credit: crew.credit }
}

pub fn combined(shares: [Share]) -> Share {
  Share { asked: shares.sum(it => it.asked), given: shares.sum(it => it.given), credit: 0 }
}

pub fn Share.missed(self) -> Credit { @asked - @given }

pub fn Share.percent(self) -> Int {
  // A crew that goes short is never shown as having had everything.
  claim 0 <= result <= 100 and (result == 100) == (@given == @asked)

  if @asked == 0 { 100 } else { 100 * @given / @asked }
}

// This is what the planner evens out. Credit counts as extra time asked for, so a crew that waited
// yesterday seems further behind today, and the others' shares still count.
pub fn Share.standing(self) -> F64 {
  if @asked == 0 { 1.0 } else { F64(@given) / (F64(@asked) + F64(@credit)) }
}

// A crew that's away, or gets next to nothing, keeps the credit that it has.
pub fn Share.spends_credit(self) -> Bool { @given >= times.quarter }

pub fn Share.credit_for_tomorrow(self) -> Credit {
  claim result == if @given >= 15 { @asked - @given } else { @credit + @asked - @given }

  // No minute that a crew went without is forgotten.
  claim @given + result >= @asked

  if @spends_credit() { @missed() } else { @credit + @missed() }
}
