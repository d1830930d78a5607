import ./fixtures { board, carpentry, hours, monday }

fn on_monday(minute: times.Minute) -> WallTime { WallTime { date: monday, minute } }

fn with_own_site() -> Sites {
  var sites = Sites()
  sites.start_own(Setup { supply: board }, on_monday(420))
  _ = sites.change_plan(:revise(:save_job(carpentry), []), on_monday(420))
  sites
}

fn outline(sites: Sites) -> List<Text> {
  sites.shown().today.plan.turns_of(1).map(turn => "{turn.span.label()} at {turn.plugs[0].outlet}")
}

test "a second site doesn't replace the first" {
  var sites = with_own_site()
  sites.show_own(false)
  sites.start_own(Setup { supply: sample.supply }, on_monday(600))
  expect sites == with_own_site()
}

test "a change starts from the clock's minute, and not from an earlier one if the clock is put back" {
  var sites = with_own_site()
  _ = sites.change_plan(:revise(:set_dead("1", true), []), on_monday(500))
  expect outline(sites) == ["07:00–08:20 at 1", "08:20–11:00 at 2"]
  _ = sites.change_plan(:revise(:set_dead("2", true), []), on_monday(440))
  expect outline(sites) == ["07:00–08:20 at 1", "08:20–11:00 at 3"]
}

test "a day that's started twice is put away once" {
  var sites = with_own_site()
  for _ in 0..2 {
    sites.start_day(monday.with_day(8), [carpentry], on_monday(1000))
  }

  expect sites.shown().days().map(day => Int(day.date.day)) == [7, 8]
}

test "a day that hasn't begun can't be ended, but can be brought forward to this morning" {
  var sites = with_own_site()
  (tuesday, friday) = (monday.with_day(8), monday.with_day(11))
  sites.start_day(friday, [carpentry], on_monday(1000))
  sites.start_day(monday.with_day(14), [carpentry], on_monday(1000))
  expect sites.shown().today.date == friday

  _ = sites.change_plan(:pin(1, hours(10, 11)), on_monday(1000))
  expect not sites.move_day(monday, on_monday(1000))
  expect not sites.move_day(tuesday, WallTime { date: monday.with_day(9), minute: 0 })
  expect not sites.move_day(tuesday, WallTime { date: tuesday, minute: 601 })
  expect sites.move_day(tuesday, WallTime { date: tuesday, minute: 540 })
  expect outline(sites) == ["09:00–10:00 at 1", "10:00–11:00 at 1", "11:00–13:00 at 1"]
  expect not sites.move_day(friday, WallTime { date: tuesday, minute: 540 })
}

// An earlier version of the page saved this. Its job was finished at 07:30, over a pin at 10:00.
const stray_pin: [u8] = embed "golden/stray_pin.json"

test "what an earlier version saved is still read, with every turn" {
  sites = json.try_decode<Sites>(stray_pin.utf8_lossy()) else panic("the site was lost")
  expect not sites.is_sample() and outline(sites) == ["07:00–07:30 at 1", "10:00–11:00 at 1"]
  expect sites.shown().today.plan.setup.jobs[0].minutes == 90
}

// An earlier version saved this too. Three crews each want a pump for 1 h between 10:00 and 12:00,
// and the first of the four days was started at 13:00.
const four_days: [u8] = embed "golden/four_days.json"

fn after_four_days() -> Sites {
  days = four_days.utf8_lossy()
  from_text(`{"shows_own":true,"sample":` + days + `,"own":` + days + "}")
    else panic("the site was lost")
}

test "days that an earlier version saved count as they did" {
  site = after_four_days().shown()
  shown = site.days().map(day => (day.share("Plasterers").given, day.share("Plasterers").asked))
  expect shown == [(0, 60), (0, 60), (60, 60), (0, 60)]
  expect site.today.plan.setup.crews.map(crew => (crew.name, Int(crew.credit)))
    == [("Concreters", 0), ("Screeders", 60), ("Plasterers", 0)]
}

test "a day that an earlier version started is replanned by the days before it" {
  var sites = after_four_days()
  sites.show_own(each(true, false))
  plan = sites.change_plan(:revise(:set_dead("1", true), []), on_monday(420)).after
  expect plan.setup.histories.map(it => (it.given, it.asked)) == [(120, 180), (60, 180), (60, 180)]
  expect plan.setup.crews.map(crew => diary.share_in(plan, crew).given) == [0, 60, 60]
}

fn rename_carpenters(edit sites: Sites, minute: times.Minute) -> Renaming {
  crew = sites.shown().today.plan.setup.crew("Carpenters")
  sites.rename_crew(crew, "Joiners", on_monday(minute))
}

test "a rename is for the site that's shown, and its Undo does nothing to the other" {
  var sites = with_own_site()
  step = rename_carpenters(edit sites, 500)
  expect names.crews_in_week(sites.shown()).map(crew => crew.name) == ["Joiners"]
  expect sites.sample == Sites().sample and from_text(json.encode(sites)) == sites
  sites.show_own(false)
  expect not sites.undo_rename(step, on_monday(510))
  sites.show_own(true)
  expect sites.undo_rename(step, on_monday(510))
  expect sites.shown() == with_own_site().shown_at(on_monday(510))
}

fn tell_carpenters(edit sites: Sites) {
  shown = Told(sites.shown().today.plan, "Carpenters")
  shown_for = sites.day_shown()
  sites.tell([shown], shown_for)
}

fn to_tell_again(sites: Sites) -> List<Text> {
  today = sites.shown().today
  telling.to_tell_again(today.plan, today.told).map(told => told.crew)
}

test "the sample opens with everyone told, and a day that an earlier version saved with nobody" {
  today = Sites().shown().today
  expect today.told.size == 5 and to_tell_again(Sites()) == []
  expect telling.not_told_yet(today.plan, today.told) == []
  expect after_four_days().shown().today.told == []
}

test "telling doesn't stop Undo, and Undo doesn't take it back" {
  var sites = with_own_site()
  tell_carpenters(edit sites)
  step = sites.change_plan(:revise(:set_dead("1", true), []), on_monday(420))
  expect to_tell_again(sites) == ["Carpenters"]
  tell_carpenters(edit sites)
  expect to_tell_again(sites) == []
  expect sites.undo(step, on_monday(420)) and to_tell_again(sites) == ["Carpenters"]
  expect from_text(json.encode(sites)) == sites
}

test "nobody is told on a new or a moved day, even from a tab that still shows the old one" {
  var sites = with_own_site()
  tell_carpenters(edit sites)
  (stale, monday_shown) = (copy sites.shown().today.told, sites.day_shown())
  sites.start_day(monday.with_day(8), [carpentry], on_monday(1000))
  sites.tell(stale, monday_shown)
  expect sites.shown().today.told == []

  tell_carpenters(edit sites)
  before = copy sites
  expect sites.move_day(monday.with_day(8), on_monday(1000)) and sites == before
  expect sites.move_day(monday.with_day(9), on_monday(1000)) and sites.shown().today.told == []
}
