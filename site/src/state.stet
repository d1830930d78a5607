// What the page knows, which is saved in the browser and shared among its tabs.
import json { Json }
import storage
import ./rules/diary { Diary }
import ./rules/sample

data Saved { sample: Diary }
Saved is Json

const opening_sample = sample.opening()

live store = storage.slot("site-generator", Saved { sample: opening_sample })

pub live site = @store.value.sample
pub live plan = @site.today.plan
pub live is_day_over = @plan.now >= diary.working_hours(@plan).until

pub fn wind_clock(minutes: Size) {
  @store.change(saved => {
    edit today = saved.sample.today.plan
    today.advance(min(today.now + minutes, diary.working_hours(today).until))
  })
}
