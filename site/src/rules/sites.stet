// All that the page saves. Only this file can change it, so its claims cover every screen.
import json { Json }
import time { Date }
import ./diary { Day, Diary }
import ./jobs { Job }
import ./names
import ./plan { Plan, has_the_same_past, keeps_the_past }
import ./renaming { Rename, Renaming }
import ./sample
import ./setup { Crew, Setup }
import ./telling { Told }
import ./times { WallTime }
import ./undoing { Change, Step }

// The sample and the foreman's own site are kept side by side, so looking at one never loses the
// other.
pub type Sites { sample: Diary, own: Diary? = none, shows_own: Bool = false }
  // A rename and its Undo change a name on the earlier days, so they have their own claims.
  claim every pub method except [restart_sample, rename_crew, undo_rename] {
    follows(old @sample, @sample)
  }
  claim every pub method except [erase_own, move_day, rename_crew, undo_rename] {
    if old @own is some(before) { @own is some(after) and follows(before, after) }
  }

pub Sites is Json

spec fn follows(before: Diary, after: Diary) -> Bool {
  diary.keeps_its_history(before, after) and diary.keeps_its_credit(before, after)
}

pub fn Sites.new() -> Sites { Sites { sample: sample.opening() } }

pub fn from_text(text: Str) -> Sites? {
  var sites = try json.try_decode<Sites>(text)
  sites.sample.fill_in_histories()
  if edit sites.own is some(own) { own.fill_in_histories() }
  sites
}

pub fn Sites.has_own(self) -> Bool { @own is not none }

pub fn Sites.is_sample(self) -> Bool { not @shows_own or @own is none }

fn Sites.shown(self) -> edit Diary {
  if @shows_own and edit @own is some(own) { own } else { @sample }
}

// The real clock isn't saved as it ticks, so this comes before every look and every change.
fn Sites.catch_up(edit self, now: WallTime) {
  if edit @own is some(own) { own.today.plan.advance(now.minute_of(own.today.date)) }
}

pub fn Sites.shown_at(self, now: WallTime) -> Diary {
  claim result.today.plan.turns == @shown().today.plan.turns
  claim @is_sample() or now.minute_of(result.today.date) <= result.today.plan.now

  var current = copy self
  current.catch_up(now)
  current.shown()
}

pub fn Sites.change_plan(edit self, change: Change, now: WallTime) -> Step {
  // What has passed is what the clock says, and not just what had passed at the last save.
  claim keeps_the_past((old self).shown_at(now).today.plan, @shown().today.plan)
  claim if succeeds {
    change.spares_the_other_pins(result.before, result.after)
  } else {
    @shown().today.plan.turns == (old self).shown().today.plan.turns
  }

  claim if succeeds and change is :revise(:set_supply(limits), _) {
    limits.revives_nothing(result.before.setup, result.after.setup)
  }

  claim @shown().today.told == (old self).shown().today.told
  claim if succeeds {
    change.keeps((old self).shown_at(now).today.promised(), result.before, result.after)
  }

  claim if succeeds {
    result.before == (old self).shown_at(now).today.plan and result.after == @shown().today.plan
  }

  @catch_up(now)
  edit today = @shown().today
  step = Step(today.plan, change, today.promised())
  (today.plan, today.has_kept_turns) = (step.after, not today.told.is_empty())
  step
}

pub fn Sites.undo(edit self, step: Step, now: WallTime) -> Bool {
  claim has_the_same_past((old self).shown_at(now).today.plan, @shown().today.plan)
  claim @shown().today.told == (old self).shown().today.told

  @catch_up(now)
  edit today = @shown().today
  today.plan = step.undone(today.plan) else return false
  today.has_kept_turns = not today.told.is_empty()
  true
}

// Returns false if the offer has been overtaken.
pub fn Sites.share_afresh(edit self, step: Step, now: WallTime) -> Bool {
  claim has_the_same_past((old self).shown_at(now).today.plan, @shown().today.plan)
  claim @shown().today.told == (old self).shown().today.told
  claim result == (step.taken((old self).shown_at(now).today.plan) is not none)
  claim @shown().today.plan.turns
    == if result { step.after.turns } else { (old self).shown().today.plan.turns }

  @catch_up(now)
  edit today = @shown().today
  today.plan = step.taken(today.plan) else return false
  today.has_kept_turns = false
  true
}

pub fn Sites.rename_crew(edit self, crew: Crew, typed: Str, now: WallTime) -> Renaming {
  claim succeeds == renaming.is_allowed((old self).shown_at(now), crew, typed)
  claim if fails {
    identical(self, old self)
  } else {
    result.before == (old self).shown_at(now)
      and result.after == @shown()
      and result.rename == Rename { from: crew.name, to: names.tidied(typed) }
      and @spares_the_other_site(old self)
  }

  step = Renaming(@shown_at(now), crew, typed)
  edit shown = @shown()
  shown = step.after
  step
}

pub fn Sites.undo_rename(edit self, step: Renaming, now: WallTime) -> Bool {
  claim step.undone((old self).shown_at(now)) == if result { some(@shown()) } else { none }
  claim if result { @spares_the_other_site(old self) } else { identical(self, old self) }

  restored = step.undone(@shown_at(now)) else return false
  edit shown = @shown()
  shown = restored
  true
}

spec fn Sites.spares_the_other_site(self, before: Sites) -> Bool {
  @shows_own == before.shows_own
    and @is_sample() == before.is_sample()
    and if @is_sample() { @own == before.own } else { @sample == before.sample }
}

// Which day of which site is on the screen.
pub data DayShown { is_sample: Bool, date: Date }

pub fn Sites.day_shown(self) -> DayShown {
  DayShown { is_sample: @is_sample(), date: @shown().today.date }
}

// Does nothing if another tab has moved on from the day that these were shown for.
pub fn Sites.tell(edit self, shown: [Told], shown_for: DayShown) {
  claim @shown().today.plan == (old self).shown().today.plan

  if shown_for != @day_shown() { return }
  edit today = @shown().today
  for told in shown {
    today.tell(renaming.under_its_present_name(told, today) else continue)
  }
}

// Does nothing if another tab has already started that day.
pub fn Sites.start_day(edit self, date: Date, jobs: [Job], now: WallTime) {
  // No credit is spent or earned on a day that hasn't begun.
  claim if old @own is some(own) and now.date < own.today.date and own.today.plan.now == 0 {
    @own == own
  }

  claim if old @own is some(before) and @own is some(after) and after != before {
    after.today.plan.setup.started_at == now.minute_of(after.today.date)
  }

  if date <= @shown().today.date { return }
  if @is_sample() {
    sample.start_day(edit @sample, date, jobs)
  } else if not @shown().is_ahead(now) {
    @shown().start_day(date, jobs, now: now.minute_of(date))
  }
}

// Gives the foreman's day another date, if it hasn't begun. Returns whether it did.
pub fn Sites.move_day(edit self, date: Date, now: WallTime) -> Bool {
  claim if old @own is some(before) {
    @own is some(after)
      and if result { diary.is_only_moved(before, after, now) } else { after == before }
  }

  @own = (@own else return false).moved_to(date, now) catch _ { return false }
  true
}

pub fn Sites.wind_clock(edit self, minutes: Size) {
  edit today = @sample.today.plan
  today.advance(min(today.now + minutes, diary.working_hours(today).until))
}

// If another tab has set up a site meanwhile, that one is shown.
pub fn Sites.start_own(edit self, setup: Setup, now: WallTime) {
  claim if old @own is none { @own?.today.plan.setup.started_at == now.minute }

  if @own is none {
    @own = Diary { today: Day { date: now.date, plan: Plan(setup, now.minute) } }
  }

  @shows_own = true
}

pub fn Sites.show_own(edit self, shows_own: Bool) { @shows_own = shows_own }

pub fn Sites.erase_own(edit self) { (@own, @shows_own) = (none, false) }

pub fn Sites.restart_sample(edit self) { @sample = sample.opening() }
