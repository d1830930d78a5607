import test_tabs { BrowserTab, css, open_tab }
import time { Date }
import ../rules/fixtures { pumping, sawing, setup_with }
import ../rules/jobs { Job }
import ../rules/plan { Plan }
import ./reading { turn_times }
import ./saved_site { open_site, open_stored }
import ./small_site { open_small_site }

with test_tabs

test "waiting carries over, and the week adds up both days" {
  set_time_limit(120s)
  tab = open_small_site()
  tab.click("End the day")
  expect tab.has_text(css("dialog"), "Some turns are still to come.")
  expect tab.texts(css(".credits li")) == ["Tilers 2 h"]
  tab.click("Start Tuesday")

  // The tilers are now weighed as asking for six hours against two, and so get three of the four.
  expect tab.texts(css("h1")) == ["Tuesday 07:00"]
  expect tab.texts(css(".share .hours")) == ["3 h of 4 h", "1 h of 2 h"]
  tab.click("Week")
  expect tab.texts(css(".day"))
    == ["50% 2 h of 4 h", "75% 3 h of 4 h", "100% 2 h of 2 h", "50% 1 h of 2 h"]
  expect tab.texts(css(".overall")) == ["62%", "75%"]
  expect tab.texts(css("td .credit")) == ["1 h", "1 h"]
  expect turn_times(tab, "Cut") == ["08:00–10:00"] and tab.is_disabled("Change Cut")
}

test "a crew that's left out of the next day keeps its credit" {
  tab = open_small_site(now: 720)
  tab.click("End the day")
  expect not tab.has_text(css("dialog"), "Some turns are still to come.")
  tab.click("Tilers: Cut, 4 h")
  tab.click("Start Tuesday")
  expect tab.texts(css(".share .hours")) == ["Not in the queue today", "2 h of 2 h"]
  tab.click("End the day")
  expect tab.texts(css(".credits li")) == ["Tilers 2 h"]
}

test "a crew that gets no power is told that its credit grows, and it does" {
  tab = open_small_site()
  tab.click("Mark dead: outlet 7")
  tab.click("Change Pour")
  tab.type("Needs power for", "1 h")
  tab.click("Save and replan")
  tab.visit("/?screen=crews&crew=Concreters")
  expect tab.texts(css(".fairness p"))[2..] == [
    "You get no power today, so you keep your 2 h of credit.",
    "The 1 h you miss is added, which makes 3 h for tomorrow.",
  ]
  for step in ["Plan", "End the day"] { tab.click(step) }

  expect tab.texts(css(".credits li")) == ["Concreters 3 h"]
  tab.click("Start Tuesday")
  expect tab.texts(css(".credit")) == ["3 h credit"]
}

test "a crew that gets only a few minutes is told that it keeps its credit, and it does" {
  set_time_limit(120s)
  tab = open_small_site(now: 434)
  tab.click("Mark dead: outlet 7")
  tab.visit("/?screen=crews&crew=Concreters")
  keeps = "You get less than 15 min of power today, so you keep your 2 h of credit."
  expect tab.texts(css(".fairness p"))[2..]
    == [keeps, "The 1 h 46 min you miss is added, which makes 3 h 46 min for tomorrow."]
  tab.click("Week")
  expect tab.texts(css("td .credit"))[1] == "3 h 46 min"
  for step in ["Plan", "Change Pour", "They've finished: free the rest"] { tab.click(step) }

  tab.visit("/?screen=crews&crew=Concreters")
  expect tab.texts(css(".fairness p"))[2..] == [keeps]
}

test "a day that's ended in two tabs ends once" {
  (first, second) = (open_small_site(), open_tab("/"))
  first.click("End the day")
  second.click("End the day")
  first.click("Start Tuesday")
  expect second.count(css("dialog")) == 0
  expect second.texts(css("h1")) == ["Tuesday 07:00"]
    and second.texts(css(".credit")) == ["2 h credit"]
}

test "the sample has its own jobs up to Friday, and then carries on" {
  tab = open_tab("/")
  for day in ["Wednesday", "Thursday", "Friday", "Monday"] {
    tab.click("End the day")
    tab.click("Start {day}")
    expect tab.is_visible("Roofers")
      and tab.count(css(".pinned")) == if day == "Thursday" { 1 } else { 0 }
  }
}

test "a crew that has waited keeps that waiting when a limit is lowered below its job" {
  tab = open_small_site(now: 660)
  tab.click("Limits")
  tab.type("Running kW: the generator", "2.5")
  tab.click("Save the limits")
  expect tab.texts(css(".share .hours")) == ["2 h of 4 h", "2 h of 2 h"]
  tab.click("End the day")
  expect tab.texts(css(".credits li")) == ["Tilers 2 h"]
}

const four_days: [u8] = embed "../rules/golden/four_days.json"

test "the days that an earlier version saved decide who goes without after a change" {
  tab = open_stored("\{\"sample\":{four_days.utf8_lossy()}}")
  expect tab.texts(css(".share .hours")) == ["1 h of 1 h", "1 h of 1 h", "0 min of 1 h"]
  tab.click("Mark dead: outlet 1")
  expect tab.texts(css(".share .hours")) == ["0 min of 1 h", "1 h of 1 h", "1 h of 1 h"]
}

// On paper a heading's button has no box to measure, but what's in it has.
fn is_anything_cut_short(tab: BrowserTab) -> Bool {
  tab.overflows_horizontally(
    css("table :is(th, td), table :is(th, td) :not(button, .sr-only, svg, svg *)")
  )
}

// Upright A4 is 794 px wide, and a browser leaves margins of 1 cm or so.
fn fits_on_paper(tab: BrowserTab, margin: Int = 38) -> Bool {
  width = 794 - 2 * margin
  tab.resize(width, 1047)
  tab.set_printing(true)
  not is_anything_cut_short(tab)
    and tab.bounding_boxes(css("table, th, td")).all(box => box.x + box.width <= F64(width))
    and not tab.overflows_horizontally(css("html, :has(> table)"))
}

fn open_week(wanted: [Job], days: Int) -> BrowserTab {
  numbered = List.filled_by(wanted.size, at => Job { ..wanted[at], id: at })
  plan = Plan(setup_with(numbered), 0)
  var site = Diary { today: Day { date: Date { year: 2027, month: 6, day: 21 }, plan } }
  for _ in 1..days {
    site.start_day(diary.next_working_day(site.today.date), numbered)
  }

  open_site(site, address: "/?screen=week")
}

test "on a tablet, two crews whose names begin alike can be told apart" {
  tab = open_week([sawing("Carpenters east", 2, 10, 12), sawing("Carpenters west", 2, 10, 12)], 5)
  tab.resize(820, 1180)
  expect tab.texts(css("td .name")) == ["Carpenters east", "Carpenters west"]
  expect not is_anything_cut_short(tab)
}

test "the sample's seven days can be read whole, on a desktop and on paper" {
  set_time_limit(5m)
  tab = open_tab("/")
  for day in ["Wednesday", "Thursday", "Friday", "Monday", "Tuesday"] {
    for step in ["End the day", "Start {day}"] { tab.click(step) }
  }

  tab.click("Week")
  expect tab.count(css("th")) == 10 and not is_anything_cut_short(tab)
  expect fits_on_paper(tab)
}

// Only one pump runs at a time, and the widest figures come of asking for odd minutes all day.
fn widest_jobs() -> List<Job> {
  ["W".repeat(30), "Groundworks and drainage north", "Waterproofing", "X"]
    .map(crew => Job { ..pumping(crew, 23, 0, 24), minutes: 1425 })
    .flat_map(job => [copy job, job])
}

test "the longest names and figures are whole at any width, and every column is on the paper" {
  set_time_limit(5m)
  tab = open_week(widest_jobs(), each(1, 7))
  for width in [360, 600, 701, 820, 1024, 1280, 1920] {
    tab.resize(width, 1000)
    expect not is_anything_cut_short(tab) and not tab.overflows_horizontally(css("html"))
  }

  expect fits_on_paper(tab) and fits_on_paper(tab, margin: 76)
}

test "the longest names and figures are whole in the table for sharing out afresh" {
  set_time_limit(120s)
  tab = open_week(widest_jobs(), 1)
  for step in ["Plan", "Share out afresh"] { tab.click(step) }

  for width in [360, 820] {
    tab.resize(width, 1000)
    expect not is_anything_cut_short(tab)
  }
}
