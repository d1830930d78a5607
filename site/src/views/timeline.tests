import test_tabs { BrowserTab, css }
import ./reading { in_job, turn_times }
import ./small_site { open_small_site }

with test_tabs

test "each job shows its turns and outlets, and each crew its share" {
  tab = open_small_site()
  expect turn_times(tab, "Cut") == ["08:00–10:00"]
  expect turn_times(tab, "Pour") == ["07:00–08:00", "10:00–11:00"]
  expect tab.texts(in_job("Cut", ".outlet")) == ["1", "3"]
  expect tab.texts(in_job("Cut", "small")) == ["Saw + Extractor · 3 kW"]
  expect tab.texts(css(".share b")) == ["50%", "100%"]
  expect tab.texts(css(".share .hours")) == ["2 h of 4 h", "2 h of 2 h"]
  expect tab.texts(css(".share .credit")) == ["2 h credit"]
  expect tab.is_visible("The plan covers 4 h of the 6 h that the crews asked for.")
}

test "by outlet, each machine is on the lane of its own outlet" {
  tab = open_small_site()
  tab.click("By outlet")
  uses =
    ["1", "2", "3", "7"].map(label => tab.texts(css("[data-outlet='{label}'] .use")).join(", "))
  expect uses == ["Saw", "", "Extractor", "Pump, Pump"]
  tab.click("Mark dead: outlet 2")
  expect tab.texts(css("[data-outlet='2'] .use")) == ["Dead"] and tab.count(css(".use.dead")) == 1
}

test "the load on each phase counts its own machines and a third of the pump" {
  tab = open_small_site()
  expect tab.texts(css("[data-circuit=generator] small"))
    == ["Peak 6 kW of 8 kW", "Starting 9 kW of 12 kW"]
  expect tab.texts(css("[data-circuit=l1] small")) == ["Peak 2 kW of 4 kW", "Starting 4 kW of 7 kW"]
  expect tab.attribute(css("[data-circuit=l2] .step:nth-child(2)"), "data-tip")
    == "08:00–10:00: 1 kW running, 2 kW starting"
}

fn is_near(a: F64, b: F64) -> Bool { (a - b).abs() < 1.0 }

test "turns, elapsed time and loads are drawn to scale" {
  tab = open_small_site(now: 510)
  (track, turn) =
    (tab.bounding_box(in_job("Cut", ".track")), tab.bounding_box(in_job("Cut", ".turn")))
  hour = track.width / 9.0
  expect is_near(turn.x, track.x + hour) and is_near(turn.width, 2.0 * hour)
  expect is_near(tab.bounding_box(in_job("Cut", ".elapsed")).width, 1.5 * hour)

  pump = tab.bounding_box(css("[data-circuit=generator] .step:first-child .running"))
  surge = tab.bounding_box(css("[data-circuit=generator] .step:first-child .starting"))
  limit = tab.bounding_box(css("[data-circuit=generator] .running-limit"))
  expect is_near(surge.height, pump.height * 9.0 / 6.0)
  expect is_near(pump.y - (limit.y + limit.height), pump.height * 2.0 / 6.0)
}

test "a wait says why" {
  tab = open_small_site(now: 480)
  expect tab.attribute(in_job("Cut", ".wait"), "data-tip")
    == "Waiting 10:00–11:00. It's the turn of Concreters. Running this would take the generator to 9 kW, and its limit is 8 kW."
}

fn fullness(tab: BrowserTab, gauge: Str) -> F64 {
  100.0 * tab.bounding_boxes(css("{gauge} > *"))[0].width / tab.bounding_boxes(css(gauge))[0].width
}

test "the gauges, the starting limit, the hours and the outlets' lanes are drawn to scale" {
  tab = open_small_site()
  expect is_near(fullness(tab, ".meter"), 75.0)
  fills = tab.bounding_boxes(css(".gauge span"))
  expect fills[0].width > 0.0 and is_near(2.0 * fills[0].width, fills[1].width)

  surge = tab.bounding_box(css("[data-circuit=generator] .step:first-child .starting"))
  limit = tab.bounding_box(css("[data-circuit=generator] .starting-limit"))
  expect is_near(surge.y - (limit.y + limit.height), surge.height * 3.0 / 9.0)

  tab.click("By outlet")
  (saw, hours) = (
    tab.bounding_box(css("[data-outlet='1'] .use")),
    tab.bounding_boxes(css(".ruler .hours > span")),
  )
  expect tab.texts(css(".ruler .hours > span"))[1..4] == ["08:00", "09:00", "10:00"]
  expect is_near(saw.x, hours[1].x) and is_near(saw.x + saw.width, hours[3].x)
}

test "the load at a time of day can be read with the keyboard" {
  tab = open_small_site()
  step = css("[data-circuit=l2] .step:nth-child(2)")
  tab.focus(step)
  expect tab.is_focused(step)
}

test "whatever has a tooltip can take the focus" {
  tab = open_small_site()
  tab.click(each("By crew", "By outlet"))
  expect tab.count(css("[data-tip]")) > 0
  expect tab.count(css("[data-tip]:not(button, [tabindex='0'])")) == 0
}

test "by outlet, the hours that have passed stay in view after an outlet is relabeled" {
  tab = open_small_site(now: 570)
  tab.click("Limits")
  tab.type("Label: row 1", "A")
  for step in ["Save the limits", "By outlet"] { tab.click(step) }

  expect tab.count(css("[data-outlet='1'] [data-tip='08:00–09:30 Tilers: Saw']")) == 1
}

test "by outlet, no change to the board hides a turn that has run" {
  set_time_limit(120s)
  tab = open_small_site(now: 660)
  tab.click("By outlet")
  before = tab.texts(css(".use")).sorted()
  tab.click("Limits")
  row = each(1, 7)
  match each("remove", "relabel", "rewire") {
    "remove" => tab.click("Remove row {row}")
    "relabel" => tab.type("Label: row {row}", "A")
    else => tab.type("Phase: row {row}", "L3")
  }

  tab.click("Save the limits")
  expect tab.count(css("dialog")) == 0 and tab.texts(css(".use")).sorted() == before
}
