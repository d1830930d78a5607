// A site's run of days, with each day's waiting carried into the next as credit.
import json { Json }
import time { Date }
import ./edits
import ./jobs { Job, Turn }
import ./names { crews_in }
import ./plan { Plan, has_the_same_past, keeps_the_pins, starting_at }
import ./power { has_unique_labels }
import ./setup { Crew, History, Setup }
import ./shares { Share, share_of }
import ./telling { Told }
import ./times { Minute, Span, WallTime }

// A week is kept, counting today.
const earlier_days_kept = 6
const usual_hours = Span { from: 7 * times.hour, until: 16 * times.hour }

// What was told is beside the plan and not in it, so that telling and Undo leave each other alone.
pub data Day {
  key date: Date,
  plan: Plan,
  told: List<Told> = [],
  // Whether the latest change was made around told crews' turns, and not shared out freely.
  has_kept_turns: Bool = false,
}

pub fn Day.tell(edit self, shown: Told) {
  claim @date == old @date and identical(@plan, old @plan)
  claim every it: Told {
    @told.has(it) == (it == shown or ((old @told).has(it) and not it.is_about(shown.crew)))
  }

  @told.retain(it => not it.is_about(shown.crew))
  @told.push(shown)
}

// The told crews' turns as they stand, which may not be as they were told.
pub fn Day.promised(self) -> List<Turn> {
  claim every told in @told {
    every turn in @plan.turns {
      if @plan.setup.job(turn.job)?.crew == told.crew_in(@plan).name { result.has(turn) }
    }
  }

  @told.flat_map(told => @plan.turns_of_crew(told.crew_in(@plan).name))
}

pub data Diary { today: Day, earlier: List<Day> = [] }
Diary is Json

// Either it's the same day with the same past, or that day has been put away just as it was.
pub spec fn keeps_its_history(before: Diary, after: Diary) -> Bool {
  if after.today.date == before.today.date {
    after.earlier == before.earlier and has_the_same_past(before.today.plan, after.today.plan)
  } else {
    has_put_away(before, after)
  }
}

// Only the oldest day is forgotten, and only to make room.
spec fn has_put_away(before: Diary, after: Diary) -> Bool {
  finished = after.earlier.last() else return false
  finished.date == before.today.date
    and finished.plan.setup == before.today.plan.setup
    and finished.plan.turns == before.today.plan.turns
    and finished.plan.now == times.midnight
    and after.earlier == before.earlier.last_items(5) + [finished]
}

pub fn Diary.days(self) -> List<Day> { @earlier + [@today] }

pub fn Day.share(self, crew: Str) -> Share { share_in(@plan, @plan.setup.crew(crew)) }

pub fn next_working_day(date: Date) -> Date {
  days_on = match date.weekday() {
    5 => 3
    6 => 2
    else => 1
  }

  date.plus_days(days_on) else date
}

// A day with 15 minutes of power spends a crew's credit, and whatever it missed is credit for the
// next.
pub spec fn credit_after(plan: Plan, crew: Str) -> Int {
  missed = shares.time_missed(crew, plan.setup, plan.turns)
  if shares.time_given(crew, plan.setup, plan.turns) >= 15 { return missed }
  plan.setup.crew(crew).credit + missed
}

spec fn carries_credit(ended: Plan, tomorrow: Setup) -> Bool {
  if has_unique_labels(ended.setup.supply.outlets) and ended.setup.lists_each_crew_once() {
    tomorrow.lists_each_crew_once()
      and every crew: Text { tomorrow.crew(crew).credit == credit_after(ended, crew) }
  }
}

// Credit, the minute that it's counted from and the histories change only as a day ends.
pub spec fn keeps_its_credit(before: Diary, after: Diary) -> Bool {
  (was, now) = (before.today.plan.setup, after.today.plan.setup)
  if after.today.date != before.today.date { return carries_credit(before.today.plan, now) }
  now.started_at == was.started_at
    and now.histories == was.histories
    and every crew: Text { now.crew(crew).credit == was.crew(crew).credit }
}

// The turns that are still to come today are taken to run as planned.
pub fn Diary.start_day(edit self, date: Date, jobs: [Job], now: Minute = 0) {
  claim @today.date == date and @today.plan.now == now and has_put_away(old self, self)
  claim @today.plan.setup.supply == old @today.plan.setup.supply
  claim @today.plan.setup.started_at == now and @today.plan.setup.stranded.is_empty()
  claim @today.plan.setup.histories == histories_over(@earlier) and @today.told.is_empty()
  claim carries_credit(old @today.plan, @today.plan.setup)

  var finished = Day { ..@today, told: [] }
  finished.plan.advance(times.midnight)
  @earlier = (@earlier + [finished]).last_items(earlier_days_kept).list()

  (crews, histories) = (crews_for_tomorrow(@today.plan), histories_over(@earlier))
  var tomorrow = Setup {
    ..@today.plan.setup,
    crews,
    histories,
    jobs: [],
    stranded: [],
    relabelings: [],
  }

  for job in jobs { edits.save_job(edit tomorrow, job) }

  @today = Day { date, plan: Plan(tomorrow, now) }
}

// A day that an earlier version of the page started has no histories, and needs them to replan.
pub fn Diary.fill_in_histories(edit self) {
  if @earlier.is_empty() or not @today.plan.setup.histories.is_empty() { return }
  var saved = @today.plan.stand_in()
  saved.setup.histories = histories_over(@earlier)
  @today.plan = Plan.from_stand_in(saved) else panic("histories can't make a plan unsafe")
}

fn histories_over(days: [Day]) -> List<History> {
  var by_crew = Map<Text, List<Share>>()
  for day in days {
    for crew in day.plan.setup.crews {
      by_crew.get_or_insert(names.key(crew.name), []).push(share_in(day.plan, crew))
    }
  }

  var histories = List<History>()
  for name_key, each_day in by_crew {
    Share { given, asked, .. } = shares.combined(each_day)
    if asked > 0 { histories.push(History { name_key, given, asked }) }
  }

  histories
}

// Whether the day that's being planned hasn't begun yet.
pub fn Diary.is_ahead(self, now: WallTime) -> Bool {
  now.date < @today.date and @today.plan.now == 0
}

pub spec fn is_only_moved(before: Diary, after: Diary, now: WallTime) -> Bool {
  now.date < before.today.date
    and before.today.plan.now == 0
    and after.earlier == before.earlier
    and (every day in after.earlier { day.date < after.today.date })
    and after.today.plan.setup
      == Setup { ..before.today.plan.setup, started_at: now.minute_of(after.today.date) }
    and keeps_the_pins(before.today.plan.turns, after.today.plan.turns)
}

pub type MoveRefusal = has_begun | date_gone | pin_is_past

pub fn Diary.moved_to(self, date: Date, now: WallTime) -> Diary fails MoveRefusal {
  claim if succeeds {
    result.today.date == date and is_only_moved(self, result, now)
  }

  claim if succeeds and date != @today.date { result.today.told.is_empty() }

  if not @is_ahead(now) { fail MoveRefusal.has_begun }
  if date < now.date or @earlier.any(day => date <= day.date) { fail MoveRefusal.date_gone }
  if date == @today.date and @today.plan.setup.started_at == 0 { return self }
  plan = starting_at(@today.plan, now.minute_of(date)) else fail MoveRefusal.pin_is_past
  Diary { ..self, today: Day { date, plan } }
}

pub fn share_in(plan: Plan, crew: Crew) -> Share { share_of(crew, plan.setup, plan.turns) }

pub fn site_share(plan: Plan) -> Share {
  shares.combined(plan.setup.crews.map(crew => share_in(plan, crew)))
}

pub fn crews_for_tomorrow(plan: Plan) -> List<Crew> {
  claim carries_credit(plan, Setup { ..plan.setup, crews: result, jobs: [] })

  crews = crews_in(plan).map(crew => carried_over(plan, crew))
  prove if has_unique_labels(plan.setup.supply.outlets) and plan.setup.lists_each_crew_once() {
    every name: Text {
      Setup { ..plan.setup, crews }.crew(name).credit == credit_after(plan, name)
    }
  } by {
    prove every crew in crews { crew.credit == credit_after(plan, crew.name) }

    prove every name: Text {
      if every crew in crews_in(plan) { crew.name != name } { credit_after(plan, name) == 0 }
    }
  }

  crews
}

fn carried_over(plan: Plan, crew: Crew) -> Crew {
  claim result.name == crew.name
  claim if has_unique_labels(plan.setup.supply.outlets) and plan.setup.crew(crew.name) == crew {
    result.credit == credit_after(plan, crew.name)
  }

  Crew { ..crew, credit: share_in(plan, crew).credit_for_tomorrow() }
}

// A job that was finished early, or whose hours were moved, may need tidying before it's used
// again.
pub fn repeated(job: Job) -> Job {
  Job { ..job, minutes: min(times.round_up_to_quarter(job.minutes), job.window.length()) }
}

// The whole hours that take in a usual working day, and any work outside it.
pub fn working_hours(plan: Plan) -> Span {
  var from: Int = usual_hours.from, until: Int = usual_hours.until
  for span in plan.setup.jobs.map(job => job.window) + plan.turns.map(turn => turn.span) {
    from = min(from, span.from / times.hour * times.hour)
    until = max(until, span.until.ceil_div(times.hour) * times.hour)
  }

  Span { from, until }
}
