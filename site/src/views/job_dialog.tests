import test_tabs { css, open_tab, role, wait }
import ./filling_in { begin_job, fill_machine }
import ./reading { in_job, problem, turn_times }
import ./saved_site { saved }
import ./small_site { open_small_site }

with test_tabs

test "a latecomer's linked machines are planned from the next quarter hour" {
  set_time_limit(120s)
  tab = open_small_site(now: 490)
  begin_job(tab, "Roofers")
  fill_machine(tab, 1, "Hoist", "1", "2")
  tab.click("Link another machine")
  tab.click("Link another machine")
  fill_machine(tab, 2, "A mistake", "9", "9")
  fill_machine(tab, 3, "Lamp", "0.25", "0.25")
  tab.click("Remove machine 2")
  tab.type("Needs power for", "1 h 30 min")
  tab.click("Save and replan")
  expect tab.texts(css(".crew h3")) == ["Tilers", "Concreters", "Roofers"]
  expect tab.texts(in_job("Hoist", "small")) == ["Hoist + Lamp · 1.25 kW"]
  expect turn_times(tab, "Hoist") == ["08:15–09:45"] and turn_times(tab, "Cut") == ["08:00–10:00"]
}

test "a half-filled form says what's missing, and Cancel leaves nothing behind" {
  set_time_limit(120s)
  tab = open_small_site()
  tab.click("Add a job")
  expect problem(tab) == ""
  tab.click("Save and replan")
  expect problem(tab) == "Say which crew this is for."
  tab.type("Crew", "Roofers")
  expect problem(tab) == "Give each machine a name."
  fill_machine(tab, 1, "Hoist", "2", "")
  expect problem(tab) == "“Hoist” needs a starting figure in kW, above 0 and up to 5000."
  fill_machine(tab, 1, "Hoist", "2", "1")
  expect problem(tab) == "“Hoist” can't have a starting figure below its running one."
  fill_machine(tab, 1, "Hoist", "2", "4")
  tab.type("Any time from", "15:00")
  expect problem(tab) == "2 h doesn't fit in 15:00–16:00."
  tab.type("Until", "14:00")
  expect problem(tab) == "The job's hours have to end after they begin."
  tab.click("Cancel")
  tab.click("Add a job")
  expect tab.value("Crew") == "" and tab.count(css(".crew")) == 2
}

test "picking a known machine fills in its figures" {
  tab = open_small_site()
  tab.click("Add a job")
  tab.type("Machine 1", "pum")
  tab.click(role(:option, "Pump, 6 kW"))
  expect tab.value("Starting kW: machine 1") == "9" and tab.is_checked("3-phase: machine 1")
}

test "a job that could never run says so as it's saved" {
  tab = open_small_site()
  tab.click("Change Cut")
  tab.type("Starting kW: machine 1", "7.5")
  tab.click("Save and replan")
  expect turn_times(tab, "Cut") == []
  expect tab.has_text(
    css(".toast"),
    "it can't run. No outlet can take “Saw”, which is single-phase, draws 2 kW and starts at 7.5 kW.",
  )
}

test "a job that finishes early keeps its hours, and one that never ran is removed" {
  tab = open_small_site(now: 450)
  tab.click("Change Pour")
  tab.click("They've finished: free the rest")
  expect turn_times(tab, "Pour") == ["07:00–07:30"] and turn_times(tab, "Cut") == ["07:30–11:00"]
  tab.click("Change Cut")
  tab.click("Remove this job")
  expect tab.texts(css(".crew h3")) == ["Concreters"]
}

test "a change soon after a job is saved brings no warning, and is undone by itself" {
  set_time_limit(120s)
  tab = open_tab("/")
  begin_job(tab, "Roofers")
  fill_machine(tab, 1, "Lift", "1", "2")
  tab.click("Save and replan")
  wait(3s)
  tab.click("Mark dead: outlet 4")
  wait(1s)
  expect tab.texts(css("#notices")) == [] and tab.texts(css(".dead .marking b")) == ["4"]
  tab.click("Undo")
  expect tab.count(css(".dead")) == 0 and tab.texts(css(".crew h3")).has("Roofers")
}

const keeps_its_crew = "“Pour” has had power today, so its crew can't be changed. Finish it, and add another job for Screeders. If it's only the spelling, rename the crew with the pencil beside its name on Plan."

test "a job that has had power can't change crews, but can be renamed or retyped" {
  set_time_limit(120s)
  tab = open_small_site(now: 450)
  stored = saved(tab)
  tab.click("Change Pour")
  tab.type("Crew", "Screeders")
  tab.click("Save and replan")
  expect problem(tab) == keeps_its_crew and saved(tab) == stored
  tab.type("Crew", "CONCRETERS")
  tab.type("Work", "Footings")
  tab.click("Save and replan")
  expect tab.texts(css(".crew h3")) == ["Tilers", "Concreters"]
  expect turn_times(tab, "Footings")[0] == "07:00–08:00"
}

test "a job can change crews before its first turn, on that day or the next" {
  set_time_limit(120s)
  is_next_day = each(false, true)
  tab = open_small_site(now: if is_next_day { 450 } else { 390 })
  if is_next_day {
    for step in ["End the day", "Start Tuesday"] { tab.click(step) }
  }

  tab.click("Change Pour")
  tab.type("Crew", "Screeders")
  tab.click("Save and replan")
  expect tab.texts(css(".crew:has([data-job='Pour']) h3")) == ["Screeders"]
}

test "a job is said to be saved only if it will outlast a reload" {
  set_time_limit(120s)
  is_full = each(true, false)
  tab = open_small_site()
  tab.set_storage_full(is_full)
  begin_job(tab, "Roofers")
  fill_machine(tab, 1, "Hoist", "1", "2")
  tab.click("Save and replan")
  expect tab.has_text(css("body"), "Your changes couldn't be saved on this device.") == is_full
  expect tab.has_text(css("body"), "is saved") == not is_full
  for step in ["Change Hoist", "Save and replan"] { tab.click(step) }

  expect tab.is_visible(
    if is_full { "“Hoist” is on the plan. A reload will lose this." } else { "“Hoist” is saved." }
  )
  tab.reload()
  expect tab.is_visible("Roofers") == not is_full
}
