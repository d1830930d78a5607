import json
import random
import ./edits { Edit }
import ./fixtures { an_hour_each, board, monday_with, site_of }
import ./generated
import ./undoing { Step }

fn go_on(edit site: Diary, jobs: [Job]) {
  site.start_day(diary.next_working_day(site.today.date), jobs)
}

fn revise(edit site: Diary, change: Edit) {
  site.today.plan = Step(site.today.plan, :revise(change, []), site.today.promised()).after
}

fn renaming(site: Diary, from: Str, typed: Str) -> Renaming {
  Renaming(site, site.today.plan.setup.crew(from), typed)
}

fn names_in_week(site: Diary) -> List<Text> { names.crews_in_week(site).map(crew => crew.name) }

test "a name is trimmed, has from 1 to 30 characters, and may differ in just its capitals" {
  site = site_of(["tilers", "Welders"])
  expect names_in_week(renaming(site, "tilers", "\u{a0} Tilers ").after) == ["Tilers", "Welders"]
  expect names_in_week(renaming(site, "tilers", " {"é".repeat(30)} ").after)[0] == "é".repeat(30)
  expect renaming(site, "tilers", "e".repeat(31)) fails Refusal.too_long
  expect renaming(site, "tilers", each("", "  ", "\u{a0}")) fails Refusal.blank
  expect renaming(site, "Roofers", "Slaters") fails Refusal.crew_has_gone
}

test "a name is taken by a crew with a job, with credit, that was told or that's only in Week" {
  var site = monday_with(an_hour_each(["Tielrs", "Gone"]), Setup {
    supply: board,
    crews: [Crew { name: "Away", credit: 60 }],
  })

  go_on(edit site, an_hour_each(["Tielrs", "Here", "Told"]))
  site.today.tell(Told(site.today.plan, "Told"))
  revise(edit site, :drop_job(2))
  rival = each("Here", "Away", "Told", "Gone")
  expect renaming(site, "Tielrs", unicode.upper(rival)) fails Refusal.taken(rival)
}

test "the name of a job that was removed is free, and brings no color with it" {
  var site = site_of(["Tilers", "Tielrs"])
  revise(edit site, :drop_job(0))
  if each(false, true) { go_on(edit site, an_hour_each(["Tielrs"])) }
  step = renaming(site, "Tielrs", "Tilers")
  expect step.after.days().all(day => day.plan.setup.crews == [Crew { name: "Tilers", color: 1 }])
  expect step.undone(step.after) == site
}

test "the name of a crew that has left Week is free, and brings no history with it" {
  var site = site_of(["Tilers"])
  for _ in 0..7 { go_on(edit site, an_hour_each(["Tielrs"])) }

  expect site.earlier[1].plan.setup.histories.map(it => it.name_key) == ["tilers", "tielrs"]
  oldest = renaming(site, "Tielrs", "Tilers").after.earlier[..2]
  expect oldest.map(day => day.plan.setup.histories.map(it => it.name_key).join(", "))
    == ["", "tilers"]
}

test "a crew that came back in other capitals is renamed on each day, and Undo restores each" {
  var site = site_of(["tilers"])
  go_on(edit site, [])
  go_on(edit site, an_hour_each(["Tilers"]))
  step = renaming(site, "Tilers", "Tiling Ltd")
  expect names_in_week(site) == ["tilers", "Tilers"] and names_in_week(step.after) == ["Tiling Ltd"]
  expect step.after.days().map(day => day.share("Tiling Ltd").given) == [60, 0, 60]
  expect step.undone(step.after) == site
}

test "Undo outlasts telling and a turn, and takes back neither" {
  var site = site_of(["Tielrs"])
  step = renaming(site, "Tielrs", "Tilers")
  var later = copy step.after
  later.today.plan.advance(630)
  later.today.tell(Told(later.today.plan, "Tilers"))
  site.today.plan.advance(630)
  site.today.tell(Told(site.today.plan, "Tielrs"))
  expect step.undone(later) == site
}

test "Undo is refused after another change, on the next day, or if the old name has been told" {
  step = renaming(site_of(["Tielrs"]), "Tielrs", "Tilers")
  var later = copy step.after
  match each(0..3) {
    0 => revise(edit later, :set_dead("6", true))
    1 => go_on(edit later, an_hour_each(["Tilers"]))
    else => later.today.tell(Told { crew: "tielrs", jobs: [], turns: [] })
  }

  expect step.undone(later) is none
}

test "a telling that's late follows a rename, but not a job that has gone or changed crews" {
  site = site_of(["Tielrs"])
  shown = Told(site.today.plan, "Tielrs")
  renamed = renaming(site, "Tielrs", "Tilers").after.today
  expect under_its_present_name(shown, renamed) == Told(renamed.plan, "Tilers")
  expect under_its_present_name(Told { ..shown, jobs: [], turns: [] }, renamed) is none

  var moved = copy site
  revise(edit moved, :save_job(an_hour_each(["Tilers"])[0]))
  expect under_its_present_name(shown, each(moved, site_of([])).today) == shown
}

// Each crew is here by its color, so a rename should make no difference to any of this.
fn outline(site: Diary) -> List<Text> {
  (plan, told) = (site.today.plan, site.today.told)
  again = telling.to_tell_again(plan, told)
  names.crews_in_week(site).flat_map(crew => site.days().map(day => {
    (share, history) = (day.share(crew.name), day.plan.setup.history(crew.name))
    "{crew.color}: {share.given}/{share.asked}+{share.credit}, {history.given}/{history.asked}"
  }))
    + again.map(it => "{it.crew_in(plan).color} again at {it.first_difference(plan) else 0}")
    + telling.not_told_yet(plan, told).map(crew => "{crew.color} not told")
}

fn crowd(edit dice: random.Rng) -> List<Job> {
  List.filled_by(3 + dice.below(7), id => generated.crowded_job(edit dice, id))
}

fn tell_some_and_change(edit site: Diary, seed: u32) {
  var dice = random.new(seed)
  for crew in names.crews_in(site.today.plan) {
    if dice.below(2) == 0 { site.today.tell(Told(site.today.plan, crew.name)) }
  }

  site.today.plan.advance(400 + dice.below(60))
  revise(edit site, :set_dead("{1 + dice.below(3)}", true))
}

test "a renamed crew fares just as it would have, in this plan, the next and the next day's" (
  seed: u32,
) {
  var dice = random.new(seed)
  var site = monday_with([], generated.crowded_setup(edit dice))
  for _ in 0..2 { go_on(edit site, crowd(edit dice)) }

  tell_some_and_change(edit site, seed)
  step = renaming(site, "Crew {dice.below(3)}", each("Aardvarks", "Zebras"))
  var renamed = copy step.after
  expect step.undone(renamed) == site
  expect not json.encode(renamed).lower_ascii().contains(step.rename.from.lower_ascii())
  for stage in 0..3 {
    expect renamed.today.plan.turns == site.today.plan.turns and outline(renamed) == outline(site)
    if stage == 0 {
      tell_some_and_change(edit site, seed / 2)
      tell_some_and_change(edit renamed, seed / 2)
    } else if stage == 1 {
      go_on(edit site, copy site.today.plan.setup.jobs)
      go_on(edit renamed, copy renamed.today.plan.setup.jobs)
    }
  }
}
