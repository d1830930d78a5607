import test_tabs { BrowserTab, css, open_tab, wait }
import ../rules/fixtures { pumping }
import ./filling_in { add_job }
import ./own_site { open_own_site }
import ./reading { listed, turns }
import ./saved_site { saved }

with test_tabs

const crews = ["Concreters", "Screeders", "Roofers"]

fn all_turns(tab: BrowserTab) -> List<Text> { crews.map(crew => turns(tab, crew).join(", ")) }

// A worker takes a moment to weigh them up.
fn gains(tab: BrowserTab) -> List<Text> {
  wait(100ms)
  tab.texts(css(".gain"))
}

fn with_roofers_shut_out() -> BrowserTab {
  tab = open_own_site([pumping("Concreters", 2, 10, 14), pumping("Screeders", 2, 10, 14)])
  tab.click("Everyone's told")
  before = all_turns(tab)
  expect gains(tab) == []
  add_job(tab, pumping("Roofers", 2, 10, 14))
  expect all_turns(tab) == before and listed(tab) == ["Roofers", "Not told yet"]
  tab
}

test "sharing afresh gives a latecomer a turn, just as was shown, and later replans keep that" {
  set_time_limit(120s)
  tab = with_roofers_shut_out()
  expect open_tab("/?screen=crews&crew=Roofers").texts(css(".headline")) == ["No turn today"]
  expect gains(tab) == ["Sharing afresh would give Roofers 2 h more."]
  before = all_turns(tab)
  tab.click("Share out afresh")
  expect tab.texts(css("dialog td"))
    == ["Concreters", "2 h", "1 h", "Screeders", "2 h", "1 h", "Roofers", "0 min", "2 h"]
  expect tab.is_visible("Screeders and Concreters would need telling again.")
  tab.click("Use this plan")
  after = all_turns(tab)
  expect after == ["10:00–11:00 at 7", "11:00–12:00 at 8", "12:00–14:00 at 7"]
  expect listed(tab) == [
    "Screeders",
    "Screeders", "Lost 12:00–13:00.",
    "Concreters",
    "Concreters", "Lost 13:00–14:00.",
    "Roofers",
    "Not told yet",
  ]
  expect gains(tab) == []

  if each(true, false) {
    tab.click("Undo")
    expect all_turns(tab) == before and listed(tab) == ["Roofers", "Not told yet"]
    expect gains(tab).size == 1
    return
  }

  shown = tab.texts(css(".turn .time, .turn .outlet"))
  for crew in crews {
    tab.click("Change {crew}")
    tab.type("Work", "Pump for {crew}")
    tab.click("Save and replan")
    expect tab.texts(css(".turn .time, .turn .outlet")) == shown
  }

  expect crews.map(crew => turns(tab, "Pump for {crew}").join(", ")) == after
}

test "declining changes nothing, and the latecomer starts the next day with credit and nobody told" {
  set_time_limit(120s)
  tab = with_roofers_shut_out()
  stored = saved(tab)
  for step in ["Share out afresh", "Cancel"] { tab.click(step) }

  expect saved(tab) == stored
  for step in ["End the day", "Start Tuesday"] { tab.click(step) }

  expect tab.texts(css(".crew h3, .credit")) == ["Concreters", "Screeders", "Roofers", "2 h credit"]
  expect listed(tab)
    == ["Concreters", "Not told yet", "Screeders", "Not told yet", "Roofers", "Not told yet"]
}

test "the note stays through a rename, and never has the old name" {
  set_time_limit(120s)
  tab = with_roofers_shut_out()
  expect gains(tab) == ["Sharing afresh would give Roofers 2 h more."]
  tab.click("Rename Roofers")
  tab.type("Name", "Slaters")
  tab.click("Save the name")
  expect not tab.texts(css(".gain")).any(note => note.contains("Roofers"))
  expect gains(tab) == ["Sharing afresh would give Slaters 2 h more."]
}

test "a plan that another tab has overtaken is refused" {
  set_time_limit(120s)
  (tab, other) = (with_roofers_shut_out(), open_tab("/"))
  tab.click("Share out afresh")
  other.click("Mark dead: outlet 1")
  stored = saved(tab)
  tab.click("Use this plan")
  expect saved(tab) == stored
  expect tab.is_visible("Nothing was changed, since the plan has moved on. Please start again.")
}

test "sharing afresh isn't suggested until there has been a change" {
  expect gains(open_tab("/")) == []
}
