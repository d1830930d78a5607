// What the page knows, which is saved in the browser and shared among its tabs.
import json { Json }
import storage
import ./rules/diary { Diary }
import ./rules/sample

data Saved { sample: Diary }
Saved is Json

const opening_sample = sample.opening()

live store = storage.slot("site-generator", Saved { sample: opening_sample })

pub live site = @store.value.sample
pub live plan = @site.today.plan
