import test_tabs { BrowserTab, css, open_tab }
import ../rules/times
import ./small_site { open_small_site, small_setup }

with test_tabs

fn headline(tab: BrowserTab) -> Text { tab.texts(css(".headline")).join("") }

test "the tilers are told when to wait and why, where to plug in, and when they're out of turns" {
  tab = open_small_site(now: 435)
  tab.click("Crews")
  expect tab.texts(css("main a b")) == ["Wait until 08:00", "Power on until 08:00"]
  tab.click(css("h2", text: "Tilers"))
  expect headline(tab) == "Wait until 08:00" and tab.is_visible("In 45 min, plug in here")
  expect tab.texts(css(".why > *")) == [
    "It's the turn of Concreters.",
    "Running this would take the generator to 9 kW, and its limit is 8 kW.",
  ]
  tab.click("+1 h")
  expect headline(tab) == "Power on until 10:00" and tab.count(css(".why")) == 0
  expect tab.texts(css(".plugs li")) == ["Outlet 1 Saw", "Outlet 3 Extractor"]
  expect tab.is_visible("Then unplug. That's the last turn today.")
  tab.click("+1 h")
  tab.click("+1 h")
  expect headline(tab) == "No more turns today" and tab.is_visible("It's the turn of Concreters.")
  expect tab.texts(css(".fairness p")) == [
    "Today you get 2 h of the 4 h you asked for.",
    "That's 50%, and the site as a whole gets 66%.",
    "The 2 h you miss becomes credit for tomorrow.",
  ]
}

test "a turn begins and ends on the minute" {
  tab = open_small_site()
  tab.visit("/?screen=crews&crew=Concreters")
  expect headline(tab) == "Power on until 08:00"
  expect tab.is_visible("Then unplug. Your next turn is at 10:00.")
  expect tab.texts(css(".later li")) == ["10:00–11:00 Pump at outlet 7"]
  expect tab.is_visible("Your 2 h of credit is counted in today's plan.")
  tab.click("+1 h")
  expect headline(tab) == "Wait until 10:00"
  for _ in 0..3 { tab.click("+1 h") }

  expect headline(tab) == "Done for today"
}

test "a crew's screen in another tab follows the foreman's changes" {
  foreman = open_small_site(now: 490)
  crew = open_tab("/?screen=crews&crew=Tilers")
  foreman.click("Mark dead: outlet 1")
  expect crew.texts(css(".plugs li")) == ["Outlet 2 Saw", "Outlet 3 Extractor"]
}

test "an unknown crew gets the list of crews" {
  expect open_tab("/?screen=crews&crew=Nobody").is_visible("Which crew are you?")
}

test "the evening before, a crew gets a time and no countdown" {
  tab = open_small_site(now: 0)
  tab.visit("/?screen=crews&crew=Tilers")
  expect tab.is_visible("This job's hours begin at 07:00.")
    and tab.is_visible("At 08:00, plug in here")
}

test "the evening before, a job that starts at midnight isn't shown as having the power" {
  var night = copy small_setup
  night.jobs[0].window = times.Span { from: 0, until: 360 }
  tab = open_small_site(now: 0, setup: night)
  expect tab.count(css(".in-use")) == 0 and tab.texts(css(".reading"))[0] == "0 of 8 kW"
  tab.visit("/?screen=crews&crew=Tilers")
  expect headline(tab) == "Wait until 00:00" and tab.is_visible("At 00:00, plug in here")
  tab.click("+15 min")
  expect headline(tab) == "Power on until 04:00"
}
