import test_tabs { css, wait }
import ./small_site { open_small_site }

with test_tabs

test "the board follows the clock" {
  tab = open_small_site()
  expect tab.texts(css(".reading")) == ["6 of 8 kW", "2 of 4 kW", "2 of 4 kW", "2 of 4 kW"]
  expect tab.texts(css(".in-use .marking b")) == ["7"]
  tab.click("+1 h")
  expect tab.texts(css(".reading")) == ["3 of 8 kW", "2 of 4 kW", "1 of 4 kW", "0 of 4 kW"]
  expect tab.texts(css(".user b")) == ["Tilers", "Free", "Tilers", "Free", "Free", "Free", "Free"]
  expect tab.texts(css(".user span")) == ["Saw", "Extractor"]
}

test "the sample's clock plays, pauses, is remembered, and stops at the end of the day" {
  tab = open_small_site()
  tab.click("Play the day")
  wait(1300ms)
  tab.click("Pause")
  wait(5s)
  tab.click("+15 min")
  tab.reload()
  expect tab.texts(css("h1")) == ["Monday 07:45"]
  tab.click("Play the day")
  wait(1m)
  expect tab.texts(css("h1")) == ["Monday 16:00"] and tab.is_disabled("Play the day")
}
