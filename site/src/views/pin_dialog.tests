import test_tabs { BrowserTab, css, open_tab }
import ./reading { in_job, problem, turn_times }
import ./small_site { open_small_site }

with test_tabs

fn ask_to_pin(tab: BrowserTab, job: Str, from: Str, length: Str) {
  tab.click("Pin a turn")
  tab.type("Job", job)
  tab.type("From", from)
  tab.type("For", length)
}

fn refusal(tab: BrowserTab) -> Text { problem(tab).replace("That can't be pinned. ", "") }

test "a pin moves the others aside, and unpinning shares the time out again" {
  tab = open_small_site()
  ask_to_pin(tab, "Tilers: Cut", "07:00", "3 h")
  expect tab.texts(css(".outcome > *")) == [
    "07:00–10:00, with Saw at outlet 1 and Extractor at outlet 3.",
    "Shares: Tilers 50% → 75%, Concreters 100% → 50%.",
  ]
  tab.click("Pin it")
  expect tab.texts(css(".pinned .time")) == ["07:00–10:00"]
    and turn_times(tab, "Pour") == ["10:00–11:00"]
  tab.click(css(".pinned"))
  tab.click("Unpin it")
  expect tab.count(css(".pinned")) == 0 and turn_times(tab, "Cut") == ["08:00–10:00"]
}

test "clicking a turn that's under way pins the rest of it" {
  tab = open_small_site(now: 490)
  tab.click(in_job("Cut", ".turn"))
  expect tab.is_visible("No crew's share changes.")
  tab.click("Pin it")
  expect tab.texts(css(".pinned .time")) == ["08:10–10:00"]
}

test "for a day that hasn't begun, the dialog starts at the job's own hours" {
  tab = open_small_site(now: 0)
  tab.click("Pin a turn")
  tab.click("Pin it")
  expect tab.texts(css(".pinned .time")) == ["07:00–08:00"]
}

test "an impossible pin is refused with its reason" {
  tab = open_small_site()
  ask_to_pin(tab, "Concreters: Pour", "08:00", "1 h 30 min")
  tab.click("Pin it")
  ask_to_pin(tab, "Tilers: Cut", "09:00", "1 h")
  expect refusal(tab)
    == "Running this would take the generator to 9 kW, and its limit is 8 kW. “Pour” is pinned for 08:00–09:30."
  expect tab.is_disabled("Pin it")
  tab.type("From", "10:30")
  expect refusal(tab) == "This job can only run between 07:00 and 11:00."
  tab.type("Job", "Concreters: Pour")
  tab.type("From", "09:00")
  expect refusal(tab) == "This job is already pinned for 08:00–09:30."
  tab.type("From", "10:00")
  expect refusal(tab) == "This job needs only 30 min more."
  tab.press("escape")
  expect tab.texts(css(".pinned .time")) == ["08:00–09:30"]
}

test "a pin is refused if its time passes while the dialog is open" {
  tab = open_small_site()
  ask_to_pin(tab, "Tilers: Cut", "07:00", "1 h")
  open_tab("/").click("+15 min")
  expect refusal(tab) == "It's already 07:15, and time that has passed can't be changed."
}

test "the foreman is asked before a dead outlet moves or releases a pin" {
  tab = open_small_site()
  ask_to_pin(tab, "Tilers: Cut", "08:00", "1 h")
  tab.click("Pin it")
  tab.click("Mark dead: outlet 1")
  expect tab.is_visible(
    "“Cut”, 08:00–09:00, would keep its time, with Saw at outlet 2 and Extractor at outlet 3."
  )
  tab.click("Change nothing")
  expect tab.count(css(".dead")) == 0 and tab.texts(css(".pinned .outlet")) == ["1", "3"]
  tab.click("Mark dead: outlet 1")
  tab.click("Go ahead")
  expect tab.texts(css(".pinned .outlet")) == ["2", "3"]

  ask_to_pin(tab, "Concreters: Pour", "10:00", "1 h")
  tab.click("Pin it")
  tab.click("Mark dead: outlet 7")
  expect tab.is_visible("“Pour”, 10:00–11:00, would lose its pin.")
  tab.click("Go ahead")
  expect tab.texts(css(".pinned .time")) == ["08:00–09:00"]
}

test "agreeing to move a pin doesn't bring it back if another tab has unpinned it" {
  (first, second) = (open_tab("/"), open_tab("/"))
  first.click("Mark dead: outlet {first.texts(css(".pinned .outlet"))[0]}")
  second.click(css(".pinned"))
  second.click("Unpin it")
  second.click("Mark dead: outlet 4")
  first.click("Go ahead")
  for tab in [first, second] {
    expect tab.count(css(".pinned")) == 0 and tab.count(css(".dead")) == 2
  }

  second.click("Undo")
  expect first.count(css(".dead")) == 2
}

test "an answer about one day changes nothing on the next" {
  (first, second) = (open_tab("/"), open_tab("/"))
  first.click("Mark dead: outlet {first.texts(css(".pinned .outlet"))[0]}")
  second.click("End the day")
  second.click("Start Wednesday")
  first.click("Go ahead")
  expect first.count(css(".dead")) == 0
}

test "a job isn't finished over a pin that another tab made while the question was open" {
  (first, second) = (open_small_site(now: 450), open_tab("/"))
  ask_to_pin(first, "Concreters: Pour", "09:00", "30 min")
  first.click("Pin it")
  first.click("Change Pour")
  first.click("They've finished: free the rest")
  ask_to_pin(second, "Concreters: Pour", "10:00", "30 min")
  second.click("Pin it")
  first.click("Go ahead")
  expect first.texts(css(".pinned .time")) == ["09:00–09:30", "10:00–10:30"]
  expect first.is_visible("Nothing was changed, since a new pin is in the way.")
}

test "pins that follow one another can each be unpinned" {
  tab = open_small_site()
  for from in ["08:00", "09:00"] {
    ask_to_pin(tab, "Concreters: Pour", from, "1 h")
    tab.click("Pin it")
  }

  for step in [css("[aria-label^='Pinned for 08:00']"), "Unpin it"] { tab.click(step) }

  expect tab.texts(css(".pinned .time")) == ["09:00–10:00"]
  for step in [css(".pinned"), "Unpin it"] { tab.click(step) }

  expect tab.count(css(".pinned")) == 0
}
