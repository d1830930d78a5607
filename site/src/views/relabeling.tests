// What the foreman sees when he gives the outlets other labels.
import test_tabs { css, open_tab, wait }
import ../rules/fixtures { pumping, sawing, watts }
import ../rules/jobs { Job }
import ../rules/power { Machine, Power }
import ./filling_in { add_job, relabel, rename }
import ./own_site { open_own_site }
import ./reading { in_job, listed, turns }
import ./saved_site { open_stored }

with test_tabs

fn running(name: Str, draw: Power, is_three_phase: Bool = false) -> Job {
  Job { ..sawing(name, 2, 10, 12), machines: [Machine { name, draw, is_three_phase }] }
}

const letters: [Str] = ["A", "B", "C", "D", "E", "F", "G", "H"]

test "with letters for numbers, every turn keeps its time and its socket, and each crew is listed" {
  set_time_limit(120s)
  tab = open_own_site([
    running("Dehumidifier", watts(800, 2000)),
    running("Welder", watts(7500, 9900), is_three_phase: true),
    running("Extractor", watts(1400, 2800)),
    running("Pump", watts(7500, 15_000), is_three_phase: true),
    running("Sprayer", watts(5400, 12_000), is_three_phase: true),
  ])
  expect tab.texts(in_job("Welder", ".time")) == ["10:00–12:00"]
  tab.click("Everyone's told")
  (times, numbers) = (tab.texts(css(".turn .time")), tab.texts(css(".turn .outlet")))

  relabel(tab, letters)
  expect tab.texts(css(".turn .time")) == times
  expect tab.texts(css(".turn .outlet"))
    == numbers.map(number => "{letters[(number.to_int() else 0) - 1]}")
  expect tab.count(css(".entry")) == 5
  expect listed(tab).has("For 10:00–12:00, Dehumidifier moves from outlet 1 to outlet A.")
  expect not listed(tab).any(line => line.starts_with("Lost") or line.starts_with("Gained"))

  tab.click("Undo")
  expect tab.texts(css(".marking b")) == ["1", "2", "3", "4", "5", "6", "7", "8"]
  expect tab.texts(css(".turn .outlet")) == numbers and listed(tab) == []
}

test "when two labels are swapped, a running machine stays in its socket and on its phase" {
  set_time_limit(5m)
  boiler = Machine { name: "Boiler", draw: watts(3200, 3200) }
  tab = open_own_site([Job { ..sawing("Roofers", 4, 10, 14), machines: [boiler] }])
  tab.click("Everyone's told")
  wait(90m)
  relabel(tab, ["3", "2", "1"])
  for _ in 0..2 {
    expect turns(tab, "Roofers") == ["10:00–10:30 at 1", "10:30–14:00 at 3"]
    expect tab.texts(css(".socket:first-child.in-use .marking b")) == ["3"]
    expect tab.texts(css(".reading"))[1..] == ["3.2 of 6 kW", "0 of 6 kW", "0 of 6 kW"]
    expect listed(tab)
      == ["Roofers", "Roofers", "For 10:30–14:00, Boiler moves from outlet 1 to outlet 3."]
    tab.reload()
  }

  // The third row is on L2.
  add_job(tab, Job { ..sawing("Pavers", 3, 11, 14), name: "Second boiler", machines: [boiler] })
  expect turns(tab, "Second boiler") == ["11:00–14:00 at 1"]
}

test "the sample's pour stays pinned under its new labels, and Monday keeps the old ones" {
  set_time_limit(120s)
  tab = open_tab("/")
  shares = tab.texts(css(".share"))
  tab.click("Week")
  monday = tab.texts(css(".turn .time, .turn .outlet"))
  tab.click("Plan")
  relabel(tab, ["A1", "A2", "A3", "A4", "A5", "A6", "A7", "A8"])
  expect tab.count(css("dialog")) == 0 and tab.is_visible("The limits are saved.")
  expect tab.texts(css(".pinned .outlet, .pinned .time")) == ["A8", "A1", "10:00–12:00"]
  expect tab.texts(css(".share")) == shares
  expect not listed(tab).any(line => line.starts_with("Lost") or line.starts_with("Gained"))
  tab.click("Week")
  expect tab.texts(css(".turn .time, .turn .outlet")) == monday
}

test "a pin doesn't pass from a row that's removed to the row that's given its label" {
  tab = open_own_site([sawing("Tilers", 2, 10, 12)])
  for step in [in_job("Tilers", ".turn"), "Pin it", "Limits", "Remove row 1"] { tab.click(step) }

  for (row, label) in [(1, "A"), (2, "1")] { tab.type("Label: row {row}", label) }

  tab.click("Save the limits")
  expect tab.is_visible("“Tilers”, 10:00–12:00, would keep its time, with Saw at outlet A.")
  tab.click("Go ahead")
  expect tab.texts(css(".pinned .outlet, .pinned .time")) == ["A", "10:00–12:00"]
}

test "a pin that's relabeled twice has three parts, and only the last is asked about" {
  set_time_limit(5m)
  tab = open_own_site([sawing("Tilers", 2, 10, 12)])
  for step in [in_job("Tilers", ".turn"), "Pin it", "Everyone's told"] { tab.click(step) }

  wait(90m)
  relabel(tab, ["A"])
  wait(30m)
  relabel(tab, ["B"])
  expect turns(tab, "Tilers") == ["10:00–10:30 at 1", "10:30–11:00 at A", "11:00–12:00 at B"]
  expect tab.count(css(".pinned")) == 3
  expect listed(tab)
    == ["Tilers", "Tilers", "For 11:00–12:00, Saw moves from outlet 1 to outlet B."]

  tab.click("Mark dead: outlet B")
  expect tab.is_visible("“Tilers”, 11:00–12:00, would keep its time, with Saw at outlet 2.")
  tab.click("Go ahead")
  expect turns(tab, "Tilers").last() == "11:00–12:00 at 2"
  expect tab.texts(css(".share .hours")) == ["2 h of 2 h"]
}

test "a turn doesn't pass from a row that's removed to the row that's given its label" {
  set_time_limit(5m)
  tab = open_own_site([sawing("Tilers", 2, 10, 12)])
  tab.click("Everyone's told")
  wait(90m)
  for step in ["Limits", "Remove row 1"] { tab.click(step) }

  expect tab.value("Label: row 2") == "3"
  tab.type("Label: row 2", "1")
  tab.click("Save the limits")
  expect turns(tab, "Tilers") == ["10:00–10:30 at 1", "10:30–12:00 at 2"]
  expect tab.texts(css(".reading"))[1..3] == ["2 of 6 kW", "0 of 6 kW"]
  expect listed(tab)
    == ["Tilers", "Tilers", "For 10:30–12:00, Saw moves from outlet 1 to outlet 2."]
  expect not tab.screen().contains("removed")
  tab.click("By outlet")
  expect not tab.screen().contains("removed") and tab.count(css("[data-outlet]")) == 7
}

test "a dead mark follows its row through a swap of labels, and into the next day" {
  set_time_limit(120s)
  tab = open_own_site([sawing("Tilers", 2, 10, 12)])
  tab.click("Mark dead: outlet 1")
  expect turns(tab, "Tilers") == ["10:00–12:00 at 2"]
  relabel(tab, ["3", "2", "1"])
  for step in ["End the day", "Start Tuesday"] { tab.click(step) }

  expect tab.texts(css(".marking b")) == ["3", "2", "1", "4", "5", "6", "7", "8"]
  expect tab.texts(css(".dead .marking b")) == ["3"]
  expect turns(tab, "Tilers") == ["10:00–12:00 at 2"]
}

test "a kept turn outlasts a new name and new labels, until the day is shared out afresh" {
  set_time_limit(5m)
  tab = open_own_site([pumping("Concreters", 3, 10, 13), pumping("Screeders", 1, 10, 16)])
  for step in ["Everyone's told", "Change Concreters", "Remove this job"] { tab.click(step) }

  wait(70m)
  rename(tab, "Screeders", "Floor gang")
  relabel(tab, ["1", "2", "3", "4", "5", "6", "P", "Q"])
  for step in ["Crews", css("h2", text: "Floor gang")] { tab.click(step) }

  expect tab.texts(css(".headline, .why"))
    == ["Wait until 13:00", "You keep the turn that you were told."]
  expect tab.texts(css(".plugs .number")) == ["Outlet Q"]
  for step in ["Plan", "Share out afresh", "Use this plan"] { tab.click(step) }

  expect turns(tab, "Screeders") == ["10:10–11:10 at P"]
}

// An earlier version saved this at 10:30, after one save had removed row 1, changed the label 3 to
// 1, and lowered the generator to 8 kW. That stranded a pump, which was waiting on dead outlets.
const removed_row: [u8] = embed "../rules/golden/removed_row.json"

test "a site that was saved with a row removed and a job stranded carries on as it was" {
  tab = open_stored("\{\"sample\":{removed_row.utf8_lossy()}}")
  expect turns(tab, "Tilers") == ["10:00–10:30 at 1", "10:30–12:00 at 2"] and listed(tab) == []
  relabel(tab, ["A"])
  tab.reload()
  expect turns(tab, "Tilers") == ["10:00–10:30 at 1", "10:30–12:00 at A"]
  expect tab.texts(css(".share .hours")) == ["2 h of 2 h", "0 min of 2 h"]
  tab.click("End the day")
  expect tab.texts(css(".credits li")) == ["Concreters 2 h"]
}
