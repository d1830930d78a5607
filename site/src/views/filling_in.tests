// How page tests fill in the foreman's forms.
import test_tabs { BrowserTab, role }
import ../rules/jobs { Job }
import ../rules/power { in_kilowatts }
import ../rules/times { clock, duration }

pub fn begin_job(tab: BrowserTab, crew: Str) {
  tab.click("Add a job")
  tab.type("Crew", crew)
}

pub fn fill_machine(tab: BrowserTab, number: Int, name: Str, running: Str, starting: Str) {
  tab.type("Machine {number}", name)
  tab.type("Running kW: machine {number}", running)
  tab.type("Starting kW: machine {number}", starting)
}

// The job has one machine.
pub fn add_job(tab: BrowserTab, job: Job) {
  (machine, draw) = (job.machines[0], job.machines[0].draw)
  begin_job(tab, job.crew)
  tab.type("Work", job.name)
  fill_machine(tab, 1, machine.name, in_kilowatts(draw.running), in_kilowatts(draw.starting))
  if machine.is_three_phase { tab.click("3-phase: machine 1") }
  tab.type("Any time from", clock(job.window.from))
  tab.type("Until", clock(job.window.until))
  tab.type("Needs power for", duration(job.minutes))
  tab.click("Save and replan")
}

// Takes the figures and the times that the form suggests.
pub fn add_hoist(tab: BrowserTab, crew: Str = "Roofers", from: Str? = none) {
  begin_job(tab, crew)
  tab.type("Machine 1", "hoi")
  tab.click(role(:option, "Hoist, 1.5 kW"))
  if from is some(time) { tab.type("Any time from", time) }
  tab.click("Save and replan")
}

pub fn rename(tab: BrowserTab, crew: Str, typed: Str) {
  tab.click("Rename {crew}")
  expect tab.value("Name") == crew
  tab.type("Name", typed)
  tab.click("Save the name")
}

// Gives the first rows these labels.
pub fn relabel(tab: BrowserTab, labels: [Str]) {
  tab.click("Limits")
  for at, label in labels { tab.type("Label: row {at + 1}", label) }

  tab.click("Save the limits")
}
