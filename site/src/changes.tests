import test_tabs { BrowserTab, css, open_tab, wait }
import ./rules/fixtures { sawing }
import ./views/filling_in { begin_job, fill_machine }
import ./views/own_site { open_own_site }
import ./views/reading { in_job, problem, turns }
import ./views/saved_site { saved }
import ./views/small_site { open_small_site }

with test_tabs

type Deed = add_job | change_job | remove_job | set_limits | pin_turn | mark_dead

// `nth` is 0 or 1, so that a deed can be done twice.
fn carry_out(tab: BrowserTab, deed: Deed, nth: Int) {
  match deed {
    :add_job => {
      number = "{nth + 1}"
      begin_job(tab, number)
      fill_machine(tab, 1, number, number, number)
      tab.click("Save and replan")
    }
    :change_job | :remove_job => {
      tab.click(["Change Cut", "Change Pour"][nth])
      tab.type("Work", "Other work")
      tab.click(if deed == :change_job { "Save and replan" } else { "Remove this job" })
    }
    :set_limits => {
      tab.click("Limits")
      tab.type("Running kW: the generator", ["9", "2"][nth])
      tab.click("Save the limits")
    }
    :pin_turn => {
      tab.click("Pin a turn")
      tab.type("From", "09:00")
      tab.click("Pin it")
    }
    :mark_dead => tab.click("Mark dead: outlet 5")
  }

  if tab.is_visible("Go ahead") { tab.click("Go ahead") }
}

test "changes that work bring no warning, in quick succession or once Undo has lapsed" {
  set_time_limit(5m)
  typed = each(Deed.add_job, Deed.change_job, Deed.remove_job, Deed.set_limits)
  tab = open_small_site()
  for (deed, nth) in [
    (typed, 0),
    (Deed.add_job, 0),
    (Deed.pin_turn, 0),
    (typed, 1),
    (Deed.mark_dead, 0),
  ] {
    carry_out(tab, deed, nth)
    wait(3s)
    expect tab.count(css("dialog")) == 0 and tab.count("Undo") == 1
    expect tab.texts(css("#notices")) == []
  }

  wait(15s)
  expect tab.count("Undo") == 0 and tab.texts(css("#notices")) == []
}

const save_warning = "Your changes couldn't be saved on this device."

test "while storage is full, no change is called saved, and each can still be undone" {
  set_time_limit(5m)
  tab = open_small_site()
  carry_out(tab, :add_job, 1)
  expect tab.is_visible("“2” is saved.")
  tab.set_storage_full(true)

  // The low limit leaves the job that's changed next unable to run, which has its own notice.
  for (deed, nth) in [
    (Deed.add_job, 0),
    (Deed.pin_turn, 0),
    (Deed.mark_dead, 0),
    (Deed.remove_job, 0),
    (Deed.set_limits, 1),
    (Deed.change_job, 1),
  ] {
    carry_out(tab, deed, nth)
    if deed == :add_job {
      expect tab.has_text(css("#notices"), save_warning)
      tab.click(css("#notices button"))
    }

    expect tab.has_text(css(".toast"), "A reload will lose this.") and tab.count("Undo") == 1
    expect not tab.screen().contains("saved")
  }

  expect tab.has_text(css(".toast"), "it can't run")
  tab.set_storage_full(false)
  carry_out(tab, :set_limits, 0)
  expect tab.is_visible("The limits are saved.") and tab.texts(css("#notices")) == []
}

test "typing that's really lost does bring a warning" {
  (tab, other) = (open_small_site(), open_tab("/"))
  tab.click("Add a job")
  tab.type("Work", "Felt the roo")
  for step in ["End the day", "Start Tuesday"] { other.click(step) }

  tab.press("f")
  expect tab.has_text(css("#notices"), "Felt the roo")
}

type Overtaken = saving | removing | moving_a_pin | unpinning

// The first tab begins a change, the second overtakes it, and then the first goes on.
test "a change to something that another tab has since changed does nothing, and says so" {
  set_time_limit(5m)
  (first, second) = (open_small_site(), open_tab("/"))
  overtaken = each(Overtaken.all)
  last_step = match overtaken {
    :saving | :removing => {
      // The new job takes the number of the one that's removed.
      for tab in [first, second] { tab.click("Change Pour") }

      second.click("Remove this job")
      carry_out(second, :add_job, 0)
      if overtaken == :saving { "Save and replan" } else { "Remove this job" }
    }
    :moving_a_pin => {
      for step in [in_job("Cut", ".turn"), "Pin it", "Mark dead: outlet 1"] { first.click(step) }

      for outlet in [2, 4, 5, 6] { second.click("Mark dead: outlet {outlet}") }

      "Go ahead"
    }
    :unpinning => {
      for step in [in_job("Cut", ".turn"), "Pin it", css(".pinned")] { first.click(step) }

      for step in ["Mark dead: outlet 1", "Go ahead"] { second.click(step) }

      "Unpin it"
    }
  }

  stored = saved(second)
  first.click(last_step)
  expect saved(second) == stored
  expect first.is_visible("Nothing was changed, since the plan has moved on. Please start again.")
}

test "a refusal stays in its own form, and the next form opens without it" {
  (first, second) = (open_own_site([sawing("Tilers", 2, 10, 12)]), open_tab("/"))
  for tab in [first, second] { tab.click("Change Tilers") }

  second.type("Needs power for", "1 h")
  second.click("Save and replan")
  first.click("Remove this job")
  expect problem(first) == "Nothing was changed, since the plan has moved on. Please start again."
  first.click("Cancel")
  expect turns(first, "Tilers") == ["10:00–11:00 at 1"]
  first.click(each("Rename Tilers", "Change Tilers"))
  expect first.count(css("dialog")) == 1 and problem(first) == ""
}
