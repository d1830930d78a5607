// The example in README.md, step by step.
import test_tabs { css, open_blank_tab, wait }
import ./rules/fixtures { pumping, sawing }
import ./views/filling_in { add_job }
import ./views/reading { listed, turns }

with test_tabs

test "README.md's example runs as shown, in the morning or the evening" {
  set_time_limit(5m)
  tab = open_blank_tab()
  wait(each(0h, 11h))
  tab.visit("/")
  for step in ["Set up your own", "Save the limits", "End the day", "Start Tuesday"] {
    tab.click(step)
  }

  add_job(tab, sawing("Tilers", 2, 10, 12))
  add_job(tab, pumping("Concreters", 2, 10, 12))
  add_job(tab, pumping("Screeders", 2, 10, 12))
  expect ["Tilers", "Concreters", "Screeders"].flat_map(job => turns(tab, job))
    == ["10:00–12:00 at 1", "10:00–11:00 at 7", "11:00–12:00 at 8"]
  expect tab.texts(css(".share b")) == ["100%", "50%", "50%"]

  for step in ["Everyone's told", "Mark dead: outlet 7"] { tab.click(step) }

  expect listed(tab)
    == ["Concreters", "Concreters", "For 10:00–11:00, Pump moves from outlet 7 to outlet 8."]
  tab.click("Told: Concreters")
  expect listed(tab) == []
  tab.click("Week")
  expect tab.texts(css("td .credit")) == ["None", "1 h", "1 h"]
}
