// What the page knows, which is saved in the browser and shared among its tabs.
import storage
import time { Date }
import ./rules/diary
import ./rules/jobs { Job }
import ./rules/renaming { Renaming }
import ./rules/setup { Crew, Setup }
import ./rules/sites { DayShown, Sites }
import ./rules/telling { Told }
import ./rules/times
import ./rules/undoing { Change, Step }
import ./wall_clock

live store = storage.slot("site-generator", Sites(), from_text: sites.from_text)

pub live site = @store.value.shown_at(wall_clock.now)
pub live plan = @site.today.plan
pub live hours = diary.working_hours(@plan)
pub live is_day_over = @plan.now >= @hours.until
pub live is_day_ahead = not @is_sample and @site.is_ahead(wall_clock.now)
pub live is_sample = @store.value.is_sample()
pub live day_shown = @store.value.day_shown()
pub live has_own_site = @store.value.has_own()
pub live is_unreadable = @store.is_unreadable
pub live is_saved = not @store.has_failed

pub live next_quarter: Int =
  min(times.round_up_to_quarter(@plan.now), times.midnight - times.quarter)

pub fn change_plan(change: Change) -> Step {
  now = wall_clock.refreshed()
  @store.change(saved => saved.change_plan(change, now))
}

pub fn undo(step: Step) -> Bool {
  now = wall_clock.refreshed()
  @store.change(saved => saved.undo(step, now))
}

pub fn share_afresh(step: Step) -> Bool {
  now = wall_clock.refreshed()
  @store.change(saved => saved.share_afresh(step, now))
}

pub fn rename_crew(crew: Crew, typed: Str) -> Renaming {
  now = wall_clock.refreshed()
  @store.change(saved => saved.rename_crew(crew, typed, now))
}

pub fn undo_rename(step: Renaming) -> Bool {
  now = wall_clock.refreshed()
  @store.change(saved => saved.undo_rename(step, now))
}

pub fn tell(shown: [Told], shown_for: DayShown) {
  @store.change(saved => saved.tell(shown, shown_for))
}

pub fn start_day(date: Date, jobs: [Job]) {
  now = wall_clock.refreshed()
  @store.change(saved => saved.start_day(date, jobs, now))
}

pub fn move_day(date: Date) -> Bool {
  now = wall_clock.refreshed()
  @store.change(saved => saved.move_day(date, now))
}

pub fn wind_clock(minutes: Size) { @store.change(saved => saved.wind_clock(minutes)) }

pub fn start_own_site(setup: Setup) {
  now = wall_clock.refreshed()
  @store.change(saved => saved.start_own(setup, now))
}

pub fn show_own_site(shows_own: Bool) { @store.change(saved => saved.show_own(shows_own)) }

pub fn erase_own_site() { @store.change(saved => saved.erase_own()) }

pub fn restart_sample() { @store.change(saved => saved.restart_sample()) }
