// What the page knows, which is saved in the browser and shared among its tabs.
import json { Json }
import storage
import ./rules/diary { Diary }
import ./rules/plan { Plan }
import ./rules/sample
import ./rules/undoing { Step }

data Saved { sample: Diary }
Saved is Json

const opening_sample = sample.opening()

live store = storage.slot("site-generator", Saved { sample: opening_sample })

pub live site = @store.value.sample
pub live plan = @site.today.plan
pub live is_day_over = @plan.now >= diary.working_hours(@plan).until

pub fn wind_clock(minutes: Size) {
  @store.change(saved => {
    edit today = saved.sample.today.plan
    today.advance(min(today.now + minutes, diary.working_hours(today).until))
  })
}

pub fn change_plan<E>(changed: pure fn(Plan) -> Plan fails E) -> Step fails E {
  @store.change(saved => {
    edit today = saved.sample.today.plan
    after = changed(today)
    Step { before: replace(edit today, copy after), after }
  })
}

pub fn undo(step: Step) -> Bool {
  @store.change(saved => {
    edit today = saved.sample.today.plan
    today = step.undone(today) else return false
    true
  })
}
