import test_tabs { css, wait }
import ./reading { in_job, turn_times }
import ./small_site { open_small_site }

with test_tabs

test "the board follows the clock" {
  tab = open_small_site()
  expect tab.texts(css(".reading")) == ["6 of 8 kW", "2 of 4 kW", "2 of 4 kW", "2 of 4 kW"]
  expect tab.texts(css(".in-use .marking b")) == ["7"]
  tab.click("+1 h")
  expect tab.texts(css(".reading")) == ["3 of 8 kW", "2 of 4 kW", "1 of 4 kW", "0 of 4 kW"]
  expect tab.texts(css(".user b")) == ["Tilers", "Free", "Tilers", "Free", "Free", "Free", "Free"]
  expect tab.texts(css(".user span")) == ["Saw", "Extractor"]
}

test "the sample's clock plays, pauses, is remembered, and stops at the end of the day" {
  tab = open_small_site()
  tab.click("Play the day")
  wait(1300ms)
  tab.click("Pause")
  wait(5s)
  tab.click("+15 min")
  tab.reload()
  expect tab.texts(css("h1")) == ["Monday 07:45"]
  tab.click("Play the day")
  wait(1m)
  expect tab.texts(css("h1")) == ["Monday 16:00"] and tab.is_disabled("Play the day")
}

test "a dead outlet's machine moves at once, and Undo brings it back" {
  tab = open_small_site(now: 490)
  tab.click("Mark dead: outlet 1")
  expect turn_times(tab, "Cut") == ["08:00–08:10", "08:10–10:00"]
  expect tab.texts(in_job("Cut", ".outlet")) == ["1", "3", "2", "3"]
  expect tab.texts(css(".user b"))[..3] == ["Dead", "Tilers", "Tilers"]
  tab.click("Undo")
  expect turn_times(tab, "Cut") == ["08:00–10:00"] and tab.count(css(".dead")) == 0
}

test "Undo is refused once a crew has worked to the new plan" {
  tab = open_small_site(now: 490)
  tab.click("Mark dead: outlet 1")
  tab.click("+15 min")
  tab.click("Undo")
  expect tab.is_visible("It's too late to undo that, since the day has moved on.")
  expect tab.texts(in_job("Cut", ".outlet")) == ["1", "3", "2", "3"]
}

test "Undo still works after a while if nobody was affected, and leaves the clock alone" {
  tab = open_small_site(now: 490)
  tab.click("Mark dead: outlet 7")
  expect turn_times(tab, "Pour") == ["07:00–08:00"] and turn_times(tab, "Cut") == ["08:00–11:00"]
  tab.click("+15 min")
  tab.click("Undo")
  expect turn_times(tab, "Cut") == ["08:00–10:00"] and tab.texts(css("h1")) == ["Monday 08:25"]
}

test "an outlet that's fixed is used again, and only the latest change offers Undo" {
  tab = open_small_site(now: 490)
  tab.click("Mark dead: outlet 7")
  tab.click("Mark fixed: outlet 7")
  expect turn_times(tab, "Pour") == ["07:00–08:00", "10:00–11:00"]
  expect tab.count("Undo") == 1
}

test "a change that's undone and made again offers Undo again" {
  tab = open_small_site()
  for _ in 0..2 {
    tab.click("Mark dead: outlet 1")
    tab.click("Undo")
    expect tab.count(css(".dead")) == 0
  }
}
