import test_tabs { BrowserTab, css, open_tab, wait }
import ../rules/fixtures { pumping, sawing }
import ../rules/jobs { Job }
import ./filling_in { add_job, rename }
import ./own_site { open_own_site }
import ./reading { copied_link, listed, problem, turns }
import ./saved_site { saved, store }

with test_tabs

fn crews(tab: BrowserTab) -> List<Text> { tab.texts(css(".crew h3")) }

const cutting = Job { ..sawing("Tielrs", 2, 10, 12), name: "Cut tiles" }
const pouring = Job { ..pumping("Concreters", 2, 10, 12), name: "Pour" }

test "a crew is renamed in the middle of its turn, which its job's form won't do" {
  set_time_limit(5m)
  tab = open_own_site([cutting])
  wait(90m)
  tab.click("Change Cut tiles")
  tab.type("Crew", "Tilers")
  tab.click("Save and replan")
  expect problem(tab).contains("rename the crew")
  tab.click("Cancel")
  rename(tab, "Tielrs", "Tilers")
  expect tab.is_visible("“Tielrs” is now “Tilers”.") and tab.count(css("dialog")) == 0
  for _ in 0..2 {
    expect tab.texts(css("h1")) == ["Monday 10:30"]
      and tab.texts(css(".crew-0 h3")) == ["Tilers", "Tilers"]
    expect tab.texts(css(".in-use .user b")) == ["Tilers"]
    expect turns(tab, "Cut tiles") == ["10:00–12:00 at 1"]
    expect listed(tab) == ["Tilers", "Not told yet"]
    for (step, heading) in [
      ("Crews", "h2"),
      (css("h2", text: "Tilers"), "h1"),
      ("Week", "td .name"),
    ] {
      tab.click(step)
      expect tab.texts(css("main {heading}")) == ["Tilers"]
      expect not tab.has_text(css("main"), "Tielrs")
    }

    tab.click("Plan")
    tab.reload()
  }
}

// All that Plan, the Plasterers' screen and Week say, including Monday's plan.
fn everything(tab: BrowserTab) -> List<Text> {
  var said = List<Text>()
  for step in ["Crews", css("h2", text: "Plasterers"), "Week", "Plan"] {
    tab.click(step)
    said.push(tab.texts(css("main")).join(""))
  }

  said
}

test "in the sample, nothing but the name changes on any screen, and Undo brings it back" {
  set_time_limit(5m)
  tab = open_tab("/")
  before = everything(tab)
  expect before.all(screen => screen.contains("Carpenters"))
  rename(tab, "Carpenters", "Joiners")
  expect tab.texts(css(".crew:has([data-job='Rip joists']) :is(h3, .hours, .credit)"))
    == ["Joiners", "8 h of 9 h", "2 h credit"]
  expect listed(tab) == []
  expect everything(tab) == before.map(screen => screen.replace("Carpenters", "Joiners"))
  tab.click("Week")
  expect tab.texts(css("td .name")) == ["Tilers", "Welders", "Joiners", "Plasterers", "Concreters"]
  expect crews(tab) == ["Tilers", "Welders", "Joiners", "Plasterers"]
    and tab.count("Rename Joiners") == 0
  tab.click("Undo")
  expect everything(tab) == before
}

test "a listed crew stays listed once, and its next link has the new name" {
  set_time_limit(120s)
  tab = open_own_site([pouring])
  for step in ["Copy link: Concreters", "Mark dead: outlet 7"] { tab.click(step) }

  sent = copied_link(tab)
  rename(tab, "Concreters", "Groundworkers")
  expect listed(tab)
    == ["Groundworkers", "Pour", "For 10:00–12:00, Pump moves from outlet 7 to outlet 8."]
  tab.click("Copy link: Groundworkers")
  expect listed(tab) == []
  for (link, name) in [(sent, "Concreters"), (copied_link(tab), "Groundworkers")] {
    expect open_tab(link, browser: "phone").texts(css("h1")) == [name]
  }
}

test "a renamed crew keeps its credit and its turn, even on a day that hasn't begun" {
  set_time_limit(5m)
  tab = open_own_site([
    Job { ..pumping("Concreters", 1, 10, 11), name: "Pour" },
    Job { ..pumping("Screeders", 1, 10, 11), name: "Screed" },
  ])
  expect turns(tab, "Screed") == []
  wait(3h)
  rename(tab, "Screeders", "Pavers")
  for step in ["End the day", "Start Tuesday"] { tab.click(step) }

  for name in ["Pavers", "Paving Ltd"] {
    if name != "Pavers" { rename(tab, "Pavers", name) }
    expect tab.texts(css(".crew h3, .credit")) == ["Concreters", name, "1 h credit"]
    expect turns(tab, "Screed") == ["10:00–11:00 at 7"] and turns(tab, "Pour") == []
    expect tab.is_visible("Move the day")
  }
}

test "a blank name is refused, spaces are dropped, and other capitals then join that crew" {
  set_time_limit(120s)
  tab = open_own_site([Job { ..cutting, crew: "tilers" }])
  before = saved(tab)
  rename(tab, "tilers", "   ")
  expect problem(tab) == "Give the crew a name."
    and saved(tab) == before
    and crews(tab) == ["tilers"]
  expect tab.attribute("Name", "maxlength") == "30"
  tab.type("Name", " Tilers ")
  tab.click("Save the name")
  expect crews(tab) == ["Tilers"]
  add_job(tab, Job { ..sawing("TILERS", 1, 12, 13), name: "Grout" })
  expect tab.texts(css(".crew h3, .job b")) == ["Tilers", "Cut tiles", "Grout"]
}

test "another crew's name is refused, and the same name leaves the last Undo on offer" {
  set_time_limit(120s)
  tab = open_own_site([cutting, pouring])
  tab.click("Mark dead: outlet 7")
  before = saved(tab)
  rename(tab, "Tielrs", "concreters")
  expect problem(tab)
    == "Another crew, today or in Week, is called “Concreters”. Two crews can't share a name."
  tab.type("Name", "Tielrs ")
  tab.click("Save the name")
  expect tab.count(css("dialog")) == 0 and saved(tab) == before
  tab.click("Undo")
  expect tab.count(css(".dead")) == 0
}

test "a crew can be renamed once its day is over, or when it's only in the list" {
  set_time_limit(120s)
  tab = open_own_site([cutting, pouring])
  for step in ["Everyone's told", "Change Pour", "Remove this job"] { tab.click(step) }

  rename(tab, "Concreters", "Groundworkers")
  expect listed(tab) == ["Groundworkers", "Pour", "Lost 10:00–12:00."]
  tab.close()
  wait(20h)
  next_morning = open_tab("/")
  rename(next_morning, "Tielrs", "Tilers")
  expect next_morning.texts(css("h1, .crew h3")) == ["Monday is over", "Tilers"]
}

test "while storage is full, a rename says that it won't last" {
  tab = open_own_site([cutting])
  tab.set_storage_full(true)
  rename(tab, "Tielrs", "Tilers")
  expect tab.is_visible("“Tielrs” is now “Tilers”. A reload will lose this.")
}

test "a form that another tab's rename has overtaken changes nothing" {
  set_time_limit(120s)
  (tab, other) = (open_own_site([cutting, pouring]), open_tab("/"))
  (opener, field, button, reason) = each(
    (
      "Rename Tielrs",
      "Name",
      "Save the name",
      "This crew has been changed in another tab. Please start again.",
    ),
    (
      "Change Cut tiles",
      "Work",
      "Save and replan",
      "Nothing was changed, since the plan has moved on. Please start again.",
    ),
  )
  tab.click(opener)
  tab.type(field, "Tiling")
  rename(other, "Tielrs", "Tilers")
  rename(other, "Concreters", "Tielrs")
  before = saved(other)
  tab.click(button)
  expect tab.is_visible(reason) and saved(other) == before
}

test "a tab that still shows the old name tells the renamed crew" {
  set_time_limit(120s)
  tab = open_own_site([cutting])
  shown = saved(tab)
  rename(tab, "Tielrs", "Tilers")
  newer = saved(tab)
  store(tab, shown)
  store(tab, newer, is_heard: false)
  tab.click(each("Told: Tielrs", "Copy link: Tielrs"))
  expect listed(tab) == []
  tab.click("Crews")
  expect tab.texts(css("main h2")) == ["Tilers"]
}

test "on a phone, the longest name leaves room for Undo, a large pencil and a refusal" {
  set_time_limit(120s)
  (tab, longest) = (open_own_site([cutting, pouring]), "W".repeat(30))
  tab.resize(360, 740)
  rename(tab, "Tielrs", longest)
  (undo, pencil) = (tab.bounding_box("Undo"), tab.bounding_box("Rename {longest}"))
  expect undo.x + undo.width <= 360.0 and not tab.overflows_horizontally(css("html"))
  expect pencil.width >= 44.0 and pencil.height >= 44.0
  rename(tab, "Concreters", longest)
  expect problem(tab).contains(longest) and not tab.overflows_horizontally(css("dialog"))
}

test "on both forms a run of spaces counts as one, and a name with nothing to see is blank" {
  set_time_limit(5m)
  tab = open_own_site([sawing("Site crew", 2, 10, 12), sawing("Tilers", 2, 10, 12)])
  for (typed, refusal) in [
    (
      "Site  crew",
      "Another crew, today or in Week, is called “Site crew”. Two crews can't share a name.",
    ),
    ("\u{200b}", "Give the crew a name."),
  ] {
    rename(tab, "Tilers", typed)
    expect problem(tab) == refusal
    tab.click("Cancel")
  }

  add_job(tab, Job { ..sawing("Site  crew", 1, 10, 12), name: "Trim" })
  expect crews(tab) == ["Site crew", "Tilers"]
  expect tab.texts(css(".crew-0 .job b")) == ["Site crew", "Trim"]
  add_job(tab, Job { ..sawing("\u{200b}", 1, 10, 12), name: "Sand" })
  expect problem(tab) == "Say which crew this is for."
}

test "a site that was saved with both spellings keeps both crews, whose jobs can still be changed" {
  set_time_limit(5m)
  tab = open_own_site([
    Job { ..sawing("Site crew", 2, 10, 12), name: "Cut" },
    Job { ..sawing("Site  crew", 2, 10, 12), name: "Trim" },
  ])
  wait(90m)
  for job in ["Cut", "Trim"] {
    tab.click("Change {job}")
    tab.type("Needs power for", "1 h")
    tab.click("Save and replan")
  }

  expect tab.texts(css(".crew :is(h3, .hours, .job b)"))
    == ["Site crew", "1 h of 1 h", "Cut", "Site crew", "1 h of 1 h", "Trim"]
}

test "a crew is joined in other capitals and spacing, and its new name is tidied" {
  set_time_limit(120s)
  tab = open_own_site([sawing("Tilers", 2, 10, 12), sawing("Site crew", 2, 10, 12)])
  add_job(tab, Job { ..sawing("SITE   CREW", 1, 10, 12), name: "Trim" })
  expect tab.texts(css(".crew :is(h3, .hours)"))
    == ["Tilers", "2 h of 2 h", "Site crew", "3 h of 3 h"]
  tab.click("Everyone's told")
  rename(tab, "Site crew", " site    Gang ")
  expect tab.is_visible("“Site crew” is now “site Gang”.") and listed(tab) == []
  tab.click("Rename site Gang")
  expect tab.value("Name") == "site Gang"
}
