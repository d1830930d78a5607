import test_tabs { BrowserTab, css, open_tab }
import ../rules/fixtures { sawing }
import ./filling_in { relabel }
import ./own_site { open_own_site }
import ./reading { in_job, problem, turn_times, turns }
import ./saved_site { saved, store }
import ./small_site { open_small_site }

with test_tabs

test "a larger generator helps only once its phases can carry the load too" {
  tab = open_small_site()
  tab.click("Limits")
  tab.type("Running kW: the generator", "9")
  tab.type("Starting kW: the generator", "15")
  tab.type("Starting kW: phase L1", "6.9")
  tab.type("Starting kW: phase L2", "6.9")
  tab.type("Running kW: phase L3", "3.9")
  tab.click("Save the limits")
  expect tab.texts(css(".reading")) == ["6 of 9 kW", "2 of 4 kW", "2 of 4 kW", "2 of 3.9 kW"]
  expect turn_times(tab, "Cut") == ["08:00–10:00"]

  tab.click("Limits")
  tab.type("Starting kW: phase L2", "7")
  tab.click("Save the limits")
  expect turn_times(tab, "Cut") == ["07:00–11:00"]
    and tab.texts(in_job("Cut", ".outlet")) == ["3", "1"]
  expect tab.is_visible("There's power for all 6 h that the crews asked for.")
}

test "outlets are relabeled, removed and added, and a dead one stays dead" {
  tab = open_small_site()
  tab.click("Mark dead: outlet 2")
  tab.click("Limits")
  tab.type("Label: row 2", "3")
  tab.click("Remove row 1")
  tab.click("Add an outlet")
  tab.click("Save the limits")
  expect tab.is_visible("Two outlets are labeled 3.")
  tab.type("Label: row 1", "A2")
  expect tab.is_visible("Outlet 1 needs a running figure in kW, above 0 and up to 5000.")
  tab.type("Phase: row 7", "L3")
  tab.type("Running kW: row 7", "7")
  tab.type("Starting kW: row 7", "7")
  tab.click("Save the limits")
  expect tab.texts(css(".marking b")) == ["A2", "3", "4", "5", "6", "7", "1"]
  expect tab.texts(css(".marking span")).last() == "L3"
    and tab.texts(css(".dead .marking b")) == ["A2"]
}

test "the foreman chooses how often the power changes hands" {
  tab = open_small_site()
  tab.click("Limits")
  tab.type("When power is short, it changes hands", "Every two hours")
  tab.click("Save the limits")
  expect turn_times(tab, "Pour") == ["07:00–09:00"] and turn_times(tab, "Cut") == ["09:00–11:00"]
}

test "new limits don't revive an outlet that was marked dead while the foreman's question was open" {
  (first, second) = (open_small_site(), open_tab("/"))
  for step in [in_job("Pour", ".turn:last-of-type"), "Pin it", "Limits"] { first.click(step) }

  first.type("Running kW: the generator", "5")
  first.click("Save the limits")
  second.click("Mark dead: outlet 1")
  first.click("Go ahead")
  expect second.texts(css(".dead .marking b")) == ["1"]

  for step in ["Save the limits", "Go ahead"] { first.click(step) }

  expect second.texts(css(".dead .marking b")) == ["1"]
    and second.texts(css(".reading"))[0] == "3 of 5 kW"
}

const overtaken = "Another tab has relabelled, added or removed an outlet since this form was opened. Cancel, and open Limits again."

test "a form is refused once another tab has relabeled an outlet, which stays dead" {
  (first, second) = (open_own_site([sawing("Tilers", 2, 10, 12)]), open_tab("/"))
  for step in ["Mark dead: outlet 1", "Limits"] { first.click(step) }

  second.click("Limits")
  second.type("Label: row 1", "A")
  for tab in [second, first] { tab.click("Save the limits") }

  expect second.texts(css(".dead .marking b")) == ["A"]
  expect turns(second, "Tilers") == ["10:00–12:00 at 2"]
  expect first.texts(css(".problem")) == [overtaken]
}

type Meanwhile = relabel | swap | add | remove | replace | mark_dead | new_figure

fn carry_out(tab: BrowserTab, deed: Meanwhile) {
  if deed == :mark_dead { return tab.click("Mark dead: outlet 2") }
  tab.click("Limits")
  if deed is :remove | :replace { tab.click("Remove row 7") }
  if deed is :add | :replace {
    tab.click("Add an outlet")
    row = if deed == :add { 8 } else { 7 }
    for field in ["Running", "Starting"] { tab.type("{field} kW: row {row}", "3") }
  }

  if deed is :relabel | :swap {
    tab.type("Label: row 1", if deed == :swap { "2" } else { "A" })
  }

  if deed == :swap { tab.type("Label: row 2", "1") }
  if deed == :new_figure { tab.type("Running kW: the generator", "7") }
  tab.click("Save the limits")
}

// A tab that's asleep misses what the others save, and finds out only as it saves.
test "whatever another tab has done, a form revives nothing, and is refused just if the rows differ" {
  set_time_limit(5m)
  (deed, is_heard) = (each(Meanwhile.all), each(true, false))
  (first, second) = (open_small_site(), open_tab("/", browser: "other"))
  for step in ["Mark dead: outlet 1", "Limits"] { first.click(step) }

  store(second, saved(first))
  carry_out(second, deed)
  stored = saved(second)
  store(first, stored, is_heard: is_heard)
  first.type("Running kW: the generator", "9")
  first.click("Save the limits")
  if deed is :mark_dead | :new_figure {
    expect first.count(css("dialog")) == 0 and first.texts(css(".reading"))[0].ends_with("of 9 kW")
  } else {
    expect first.texts(css(".problem")) == [overtaken]
    expect saved(first) == stored
  }

  first.reload()
  expect first.texts(css(".dead .marking b")) == second.texts(css(".dead .marking b"))
}

test "an answer about a dead outlet is refused if its label has gone to another row meanwhile" {
  (first, second) = (open_small_site(), open_tab("/"))
  for step in [in_job("Cut", ".turn"), "Pin it", "Mark dead: outlet 1"] { first.click(step) }

  carry_out(second, :swap)
  first.click("Go ahead")
  expect first.is_visible("Nothing was changed, since the plan has moved on. Please start again.")
  expect second.count(css(".socket.dead")) == 0
}

test "a label that's repeated or blank is refused, as is a board with no outlets" {
  set_time_limit(120s)
  tab = open_own_site([sawing("Tilers", 2, 10, 12)])
  relabel(tab, ["a", "A"])
  expect problem(tab) == "Two outlets are labeled A."
  tab.type("Label: row 2", " ")
  expect problem(tab) == "Give each outlet the label that it has on the board."
  for _ in 0..8 { tab.click("Remove row 1") }

  tab.click("Save the limits")
  expect problem(tab) == "Add at least one outlet."
  tab.click("Cancel")
  expect tab.texts(css(".marking b")) == ["1", "2", "3", "4", "5", "6", "7", "8"]
  expect turns(tab, "Tilers") == ["10:00–12:00 at 1"]
}

test "a form that another tab has overtaken can be saved once that tab has pressed Undo" {
  set_time_limit(120s)
  is_heard = each(true, false)
  (first, second) = (open_own_site([sawing("Tilers", 2, 10, 12)]), open_tab("/", browser: "other"))
  store(second, saved(first))
  first.click("Limits")
  first.type("Running kW: the generator", "12")
  relabel(second, ["A"])
  store(first, saved(second), is_heard: is_heard)
  first.click("Save the limits")
  expect first.texts(css(".problem")) == [overtaken]

  second.click("Undo")
  store(first, saved(second))
  expect problem(first) == ""
  first.click("Save the limits")
  expect first.texts(css(".marking b")) == ["1", "2", "3", "4", "5", "6", "7", "8"]
  expect first.texts(css(".reading"))[0] == "0 of 12 kW"
}
