// What the foreman sees of a replan, once crews have been told.
import test_tabs { BrowserTab, css, open_tab, wait }
import ../rules/fixtures { pumping, sawing }
import ../rules/setup { Crew }
import ./filling_in { add_job }
import ./own_site { open_own_site }
import ./reading { copied_link, in_job, listed, turns }

with test_tabs

fn every_turn(tab: BrowserTab) -> List<Text> { tab.texts(css(".turn .time, .turn .outlet")) }

test "renaming the sample's jobs and saving its limits changes no turn, and lists nobody" {
  set_time_limit(5m)
  tab = open_tab("/")
  before = every_turn(tab)
  expect listed(tab) == [] and before.size > 20
  for name in tab.texts(css(".job b")) {
    tab.click("Change {name}")
    tab.type("Work", "{name} again")
    tab.click("Save and replan")
    expect tab.is_visible("“{name} again” is saved.")
    expect every_turn(tab) == before and listed(tab) == []
  }

  for step in ["Limits", "Save the limits"] { tab.click(step) }

  expect tab.is_visible("The limits are saved.") and every_turn(tab) == before and listed(tab) == []
}

test "a latecomer with credit takes one turn from one told crew, which alone is listed" {
  set_time_limit(120s)
  tab = open_own_site([pumping("Concreters", 2, 10, 14), pumping("Screeders", 2, 10, 14)], crews: [
    Crew { name: "Roofers", credit: 60 },
  ])
  tab.click("Everyone's told")
  expect turns(tab, "Concreters") == ["10:00–11:00 at 7", "13:00–14:00 at 7"]
  screeders = turns(tab, "Screeders")
  add_job(tab, pumping("Roofers", 2, 10, 14))
  expect turns(tab, "Roofers") == ["10:00–11:00 at 7"]
  expect turns(tab, "Concreters") == ["13:00–14:00 at 7"] and turns(tab, "Screeders") == screeders
  expect listed(tab) == ["Concreters", "Concreters", "Lost 10:00–11:00.", "Roofers", "Not told yet"]
}

test "a pin takes only the minutes that clash, and pinning a turn as it stands lists nobody" {
  set_time_limit(120s)
  tab = open_own_site([
    pumping("Concreters", 2, 10, 12),
    pumping("Screeders", 2, 12, 14),
    sawing("Tilers", 4, 10, 14),
  ])
  tab.click("Everyone's told")
  add_job(tab, pumping("Roofers", 1, 10, 14))
  tab.click("Pin a turn")
  tab.type("Job", "Roofers: Roofers")
  tab.type("From", "11:00")
  expect tab.is_visible("Shares: Concreters 100% → 50%, Roofers 0% → 100%.")
  for steps in [
    ["Pin it"].list(),
    [in_job("Tilers", ".turn"), "Pin it"],
    [in_job("Tilers", ".pinned"), "Unpin it"],
  ] {
    for step in steps { tab.click(step) }

    expect turns(tab, "Concreters") == ["10:00–11:00 at 7"]
    expect turns(tab, "Screeders") == ["12:00–14:00 at 8"]
    expect turns(tab, "Tilers") == ["10:00–14:00 at 1"]
    expect listed(tab)
      == ["Concreters", "Concreters", "Lost 11:00–12:00.", "Roofers", "Not told yet"]
  }
}

test "time that comes free is gained, and the list empties by itself once that has passed" {
  set_time_limit(5m)
  tab = open_own_site([pumping("Concreters", 2, 10, 12), pumping("Screeders", 4, 10, 14)])
  expect turns(tab, "Concreters") == ["10:00–12:00 at 7"]
  expect turns(tab, "Screeders") == ["12:00–14:00 at 8"]
  tab.click("Everyone's told")
  wait(2h)
  for step in ["Change Concreters", "They've finished: free the rest"] { tab.click(step) }

  expect turns(tab, "Screeders") == ["11:00–14:00 at 8"]
  expect listed(tab) == [
    "Concreters",
    "Concreters",
    "Lost 11:00–12:00.",
    "Screeders",
    "Screeders",
    "Gained 11:00–12:00, with Pump at outlet 8.",
  ]
  wait(59m)
  expect listed(tab).size == 6
  wait(70s)
  expect listed(tab) == []
}

test "a crew that keeps a later turn is told so, on its screen, on Plan and in its link" {
  set_time_limit(5m)
  tab = open_own_site([pumping("Concreters", 3, 10, 13), pumping("Screeders", 1, 10, 16)])
  expect tab.texts(in_job("Screeders", ".time")) == ["13:00–14:00"]
  for step in ["Everyone's told", "Change Concreters", "Remove this job"] { tab.click(step) }

  reason = "You keep the turn that you were told."
  for (pause, now) in [(70m, "10:10"), (1h, "11:10")] {
    wait(pause)
    tab.click("Plan")
    expect tab.name_of(in_job("Screeders", ".wait")) == "Waiting {now}–13:00. {reason}"
    for step in ["Crews", css("h2", text: "Screeders"), "Copy a link for their phones"] {
      tab.click(step)
    }

    phone = open_tab(copied_link(tab), browser: "phone")
    for screen in [tab, phone] {
      expect screen.texts(css(".headline, .why")) == ["Wait until 13:00", reason]
    }

    phone.close()
  }
}
