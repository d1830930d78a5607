// What the page knows, which is saved in the browser and shared among its tabs.
import json { Json }
import storage
import time { Date }
import ./rules/diary { Diary }
import ./rules/jobs { Job }
import ./rules/plan { Plan }
import ./rules/sample
import ./rules/times
import ./rules/undoing { Step }

data Saved { sample: Diary }
Saved is Json

const opening_sample = sample.opening()

live store = storage.slot("site-generator", Saved { sample: opening_sample })

pub live site = @store.value.sample
pub live plan = @site.today.plan
pub live hours = diary.working_hours(@plan)
pub live is_day_over = @plan.now >= @hours.until

pub live next_quarter: Int =
  min(times.round_up_to_quarter(@plan.now), times.midnight - times.quarter)

pub fn wind_clock(minutes: Size) {
  @store.change(saved => {
    edit today = saved.sample.today.plan
    today.advance(min(today.now + minutes, diary.working_hours(today).until))
  })
}

pub fn change_plan<E>(change: pure fn(edit Plan) fails E) -> Step fails E {
  @store.change(saved => {
    edit today = saved.sample.today.plan
    before = copy today
    change(edit today)
    Step { before, after: today }
  })
}

pub fn undo(step: Step) -> Bool {
  @store.change(saved => {
    edit today = saved.sample.today.plan
    today = step.undone(today) else return false
    true
  })
}

// Does nothing if another tab has already started that day.
pub fn start_day(date: Date, jobs: [Job]) {
  @store.change(saved => {
    edit week = saved.sample
    if date <= week.today.date { return }
    week.start_day(date, jobs)
    sample.begin_morning(edit week.today.plan)
  })
}
