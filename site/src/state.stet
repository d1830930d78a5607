// What the page knows, which is saved in the browser and shared among its tabs.
import json { Json }
import storage
import time { Date }
import ./rules/diary { Day, Diary }
import ./rules/jobs { Job }
import ./rules/plan { Plan }
import ./rules/sample
import ./rules/setup { Setup }
import ./rules/times { WallTime }
import ./rules/undoing { Change, Step }
import ./wall_clock

// The sample and the foreman's own site are kept side by side, so looking at one never loses the
// other.
data Saved { sample: Diary, own: Diary? = none, shows_own: Bool = false }
Saved is Json

fn Saved.is_sample(self) -> Bool { not @shows_own or @own is none }

fn Saved.shown(self) -> edit Diary {
  if @shows_own and edit @own is some(own) { own } else { @sample }
}

// The real clock isn't saved as it ticks, so this comes before every look and every change.
fn Saved.catch_up(edit self, now: WallTime) {
  if edit @own is some(own) { own.today.plan.advance(now.minute_of(own.today.date)) }
}

live store = storage.slot("site-generator", Saved { sample: sample.opening() })

pub live site = shown_at(@store.value, wall_clock.now)
pub live plan = @site.today.plan
pub live hours = diary.working_hours(@plan)
pub live is_day_over = @plan.now >= @hours.until
pub live is_sample = @store.value.is_sample()
pub live day_shown = (@is_sample, @site.today.date)
pub live has_own_site = @store.value.own is not none
pub live is_unreadable = @store.is_unreadable

pub live next_quarter: Int =
  min(times.round_up_to_quarter(@plan.now), times.midnight - times.quarter)

fn shown_at(saved: Saved, now: WallTime) -> Diary {
  var current = copy saved
  current.catch_up(now)
  current.shown()
}

pub fn change_plan(change: Change) -> Step {
  now = wall_clock.refreshed()
  @store.change(saved => {
    saved.catch_up(now)
    edit today = saved.shown().today.plan
    step = Step(today, change)
    today = step.after
    step
  })
}

pub fn undo(step: Step) -> Bool {
  now = wall_clock.refreshed()
  @store.change(saved => {
    saved.catch_up(now)
    edit today = saved.shown().today.plan
    today = step.undone(today) else return false
    true
  })
}

// Does nothing if another tab has already started that day.
pub fn start_day(date: Date, jobs: [Job]) {
  now = wall_clock.refreshed()
  @store.change(saved => {
    if date <= saved.shown().today.date { return }
    if saved.is_sample() {
      sample.start_day(edit saved.sample, date, jobs)
    } else {
      saved.shown().start_day(date, jobs, now: now.minute_of(date))
    }
  })
}

pub fn wind_clock(minutes: Size) {
  @store.change(saved => {
    edit today = saved.sample.today.plan
    today.advance(min(today.now + minutes, diary.working_hours(today).until))
  })
}

pub fn start_own_site(setup: Setup) {
  own = Diary { today: Day { date: wall_clock.now.date, plan: Plan(setup, wall_clock.now.minute) } }
  @store.change(saved => (saved.own, saved.shows_own) = (copy own, true))
}

pub fn show_own_site(shows_own: Bool) { @store.change(saved => saved.shows_own = shows_own) }

pub fn erase_own_site() {
  @store.change(saved => (saved.own, saved.shows_own) = (none, false))
}

pub fn restart_sample() { @store.change(saved => saved.sample = sample.opening()) }
