import test_tabs { BrowserTab, css, open_tab }
import ../rules/fixtures { pumping, sawing }
import ../rules/jobs { Job }
import ./filling_in { add_job }
import ./handouts { Links }
import ./own_site { open_own_site }
import ./reading { listed, turns }
import ./saved_site { saved, store }

with test_tabs

const pump_moved = "For 10:00–12:00, Pump moves from outlet 7 to outlet 8."

fn with_the_pump_moved() -> BrowserTab {
  tab = open_own_site([pumping("Concreters", 2, 10, 12), sawing("Tilers", 2, 10, 12)])
  expect listed(tab) == ["Concreters", "Not told yet", "Tilers", "Not told yet"]
  tab.click("Everyone's told")
  expect listed(tab) == [] and turns(tab, "Tilers") == ["10:00–12:00 at 1"]
  tab.click("Mark dead: outlet 7")
  tab
}

test "a crew whose outlet dies is listed with the old one and the new, and its screen says so too" {
  tab = with_the_pump_moved()
  for _ in 0..2 {
    expect turns(tab, "Concreters") == ["10:00–12:00 at 8"]
    expect turns(tab, "Tilers") == ["10:00–12:00 at 1"]
    expect listed(tab) == ["Concreters", "Concreters", pump_moved]
    expect open_tab("/?screen=crews&crew=Concreters").texts(css(".news :is(dt, dd)"))
      == ["Concreters", pump_moved]
    expect open_tab("/?screen=crews&crew=Tilers").texts(css(".news :is(dt, dd)")) == []
    tab.reload()
  }
}

test "Undo leaves nobody to tell" {
  tab = with_the_pump_moved()
  tab.click("Undo")
  expect listed(tab) == []
}

test "a crew is told by its button or its link, and an Undo after that lists it again" {
  tab = with_the_pump_moved()
  tab.click(each("Told: Concreters", "Copy link: Concreters"))
  expect listed(tab) == [] and turns(tab, "Concreters") == ["10:00–12:00 at 8"]
  tab.click("Undo")
  expect listed(tab)
    == ["Concreters", "Concreters", "For 10:00–12:00, Pump moves from outlet 8 to outlet 7."]
}

test "a crew is told the turns that were shown, though another tab has just changed them" {
  tab = with_the_pump_moved()
  shown = saved(tab)
  tab.click("Undo")
  newer = saved(tab)
  store(tab, shown)
  store(tab, newer, is_heard: false)
  tab.click(each("Told: Concreters", "Copy link: Concreters", "Everyone's told"))
  expect listed(tab)
    == ["Concreters", "Concreters", "For 10:00–12:00, Pump moves from outlet 8 to outlet 7."]
}

data RefusedLinks {}

RefusedLinks is Links {
  fn put_on_clipboard(self, _link: Str) -> Links.put_on_clipboard { :refused }
}

test "a crew stays listed if the browser refuses the copy" with Links = RefusedLinks {} {
  tab = with_the_pump_moved()
  tab.click("Copy link: Concreters")
  expect tab.is_visible("This browser wouldn't copy the link.")
  expect listed(tab) == ["Concreters", "Concreters", pump_moved]
}

test "a crew is listed for the time that's cut from its job, and when it has no jobs left" {
  tab = open_own_site([sawing("Tilers", 3, 10, 16)])
  for step in ["Told: Tilers", "Change Tilers"] { tab.click(step) }

  tab.type("Needs power for", "2 h")
  tab.click("Save and replan")
  expect turns(tab, "Tilers") == ["10:00–12:00 at 1"]
  expect listed(tab) == ["Tilers", "Tilers", "Lost 12:00–13:00."]
  for step in ["Told: Tilers", "Change Tilers", "Remove this job"] { tab.click(step) }

  expect listed(tab) == ["Tilers", "Tilers", "Lost 10:00–12:00."]
  expect open_tab("/?screen=crews&crew=Tilers").texts(css(".news :is(dt, dd)"))
    == ["Tilers", "Lost 10:00–12:00."]
  tab.click("Told: Tilers")
  expect listed(tab) == []
}

test "a new job isn't taken for the one that was removed" {
  set_time_limit(120s)
  tab = open_own_site([sawing("Tilers", 1, 10, 11)])
  for step in ["Told: Tilers", "Change Tilers", "Remove this job"] { tab.click(step) }

  add_job(tab, Job { ..sawing("Tilers", 1, 12, 13), name: "Grout" })
  expect listed(tab) == [
    "Tilers",
    "Tilers",
    "Lost 10:00–11:00.",
    "Grout",
    "Gained 12:00–13:00, with Saw at outlet 1.",
  ]
}

test "while storage is full, telling says that it won't last" {
  tab = open_own_site([sawing("Tilers", 1, 10, 11)])
  tab.set_storage_full(true)
  tab.click("Told: Tilers")
  expect listed(tab) == [] and tab.is_visible("Marked as told. A reload will lose this.")
}

test "the list fits a phone" {
  set_time_limit(120s)
  tab = open_own_site([pumping("W".repeat(30), 2, 10, 12)])
  tab.resize(360, 740)
  for step in ["Everyone's told", "Mark dead: outlet 7"] { tab.click(step) }

  expect listed(tab).size == 3 and not tab.overflows_horizontally(css("html"))
}
