import test_tabs { BrowserTab, css, open_blank_tab, open_tab, role, wait }
import ./filling_in { add_hoist }
import ./reading { turn_times }
import ./saved_site { store }

with test_tabs

// Opens the page at 07:55 on a Thursday in Tokyo, where it's still Wednesday by UTC.
fn set_up_in_tokyo() -> BrowserTab {
  tab = open_blank_tab()
  wait(61h + 55m)  // A test's clock starts at 09:00 UTC on Monday, 1 March 2027.
  tab.set_time_zone("Asia/Tokyo")
  tab.visit("/")
  tab.click("Sample week")
  tab.click(role(:menuitem, "Set up my own site"))
  tab.type("Running kW: the generator", "10")
  tab.click("Save the limits")
  tab
}

test "a site of one's own starts empty, and follows the device's clock" {
  set_time_limit(120s)
  tab = set_up_in_tokyo()
  expect tab.texts(css("h1")) == ["Thursday 07:55"] and tab.is_visible("No jobs yet")
  expect not tab.is_visible("+15 min")
  add_hoist(tab)
  expect turn_times(tab, "Hoist") == ["08:00–10:00"]
    and tab.texts(css(".reading"))[0] == "0 of 10 kW"
  wait(330s)
  expect tab.texts(css("h1")) == ["Thursday 08:00"]
    and tab.texts(css(".reading"))[0] == "1.5 of 10 kW"
}

test "a change starts from the true minute, even if the screen hasn't caught up" {
  set_time_limit(120s)
  tab = set_up_in_tokyo()
  add_hoist(tab)
  wait(5s)
  tab.reload()
  wait(7m - 4s)
  expect tab.texts(css("h1")) == ["Thursday 08:01"]
  tab.click("Mark dead: outlet 1")
  expect turn_times(tab, "Hoist") == ["08:00–08:02", "08:02–10:00"]
}

test "a job can't change crews after its first minute, even if the screen hasn't caught up" {
  set_time_limit(120s)
  tab = set_up_in_tokyo()
  add_hoist(tab)
  wait(5s)
  tab.reload()
  tab.click("Change Hoist")
  tab.type("Crew", "Tilers")
  wait(6m - 4s)
  expect tab.texts(css("h1")) == ["Thursday 08:00"]
  tab.click("Save and replan")
  expect tab.is_visible("Nothing was changed, since that job's turn has now begun.")
  expect tab.has_text(css(".problem"), "Finish it, and add another job for Tilers.")
  expect tab.texts(css(".crew h3")) == ["Roofers"]
}

test "after some days away, the new day is planned from the present minute" {
  set_time_limit(120s)
  first = set_up_in_tokyo()
  add_hoist(first)
  first.close()
  wait(24h * 4 + 65m)
  tab = open_blank_tab()
  tab.set_time_zone("Asia/Tokyo")
  tab.visit("/")
  expect tab.texts(css("h1")) == ["Thursday is over"] and tab.is_disabled("Add a job")
  tab.click("End the day")
  expect tab.value("Next working day") == "2027-03-08"
  tab.type("Next working day", "2027-03-05")
  expect tab.is_visible("Choose a day that's after this one, and hasn't passed.")
  tab.type("Next working day", "2027-03-08")
  tab.click("Start Monday")
  expect tab.texts(css("h1")) == ["Monday 09:00"] and turn_times(tab, "Hoist") == ["09:00–11:00"]
}

test "a day that's started late shows only the time that was left, on Plan and in Week" {
  set_time_limit(120s)
  first = set_up_in_tokyo()
  add_hoist(first)
  first.close()
  wait(24h + 7h + 5m)
  tab = open_blank_tab()
  tab.set_time_zone("Asia/Tokyo")
  tab.visit("/")
  for step in ["End the day", "Start Friday"] { tab.click(step) }

  expect tab.texts(css("h1")) == ["Friday 15:00"]
  expect tab.texts(css(".share .hours")) == ["1 h of 1 h"]
  tab.click("Week")
  expect tab.texts(css(".day")) == ["100% 2 h of 2 h", "100% 1 h of 1 h"]
  for step in ["Plan", "End the day"] { tab.click(step) }

  expect tab.is_visible("Nobody went short.") and tab.is_visible("Roofers: Hoist, 2 h")
}

test "the sample can be visited and restarted without losing the site, until that's erased" {
  set_time_limit(120s)
  tab = set_up_in_tokyo()
  add_hoist(tab)
  for step in [
    "My site",
    "Look at the sample week",
    "+15 min",
    "Sample week",
    "Restart the sample",
  ] {
    tab.click(step)
  }

  expect tab.texts(css("h1")) == ["Tuesday 08:30"]
  for step in ["Sample week", "Back to my site"] { tab.click(step) }

  tab.reload()
  expect tab.texts(css(".crew h3")) == ["Roofers"]
  for step in ["My site", "Erase my site", "Erase it", "Sample week"] { tab.click(step) }

  expect tab.is_visible(role(:menuitem, "Set up my own site"))
}

test "saved data that can't be read is reported" {
  tab = open_tab("/")
  store(tab, "nonsense")
  expect tab.has_text(css(".alert"), "couldn't be read")
}

test "a day that was started with the wrong date can be given the right one" {
  set_time_limit(120s)
  tab = set_up_in_tokyo()
  add_hoist(tab)
  tab.click("End the day")
  tab.type("Next working day", "2072-03-05")
  tab.click("Start Saturday")
  for step in [css(".turn"), "Pin it"] { tab.click(step) }

  expect tab.is_visible("Move the day") and not tab.is_visible("End the day")
  tab.click("Move the day")
  tab.type("Date", "2027-03-04")
  expect tab.is_visible("Choose a day that hasn't passed or been ended.")
  tab.type("Date", "2027-03-05")
  tab.click("Move to Friday")
  expect tab.texts(css("h1")) == ["Friday's plan"] and tab.count(css("dialog")) == 0
  expect tab.texts(css(".pinned .time")) == ["08:00–10:00"] and tab.texts(css("#notices")) == []
  tab.click("Week")
  expect tab.count(css(".day")) == 2
}

test "the button and the form that move a day fit a phone" {
  set_time_limit(120s)
  tab = set_up_in_tokyo()
  tab.resize(360, 740)
  for step in ["End the day", "Start Friday"] { tab.click(step) }

  expect not tab.overflows_horizontally(css(".actions"))
  tab.click("Move the day")
  tab.type("Date", "2027-03-10")
  expect tab.is_visible("Move to Wednesday") and not tab.overflows_horizontally(css("dialog"))
}
