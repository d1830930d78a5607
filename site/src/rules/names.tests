import random
import ./edits
import ./entries { JobEntry }
import ./fixtures { an_hour_each, site_of }
import ./renaming { Renaming }

fn add_job_for(edit site: Diary, typed: Str) {
  entry = JobEntry { ..JobEntry.of_job(an_hour_each([typed])[0]), id: none }
  job = entry.checked(site.today.plan, site.today.told, site.earlier) catch _ { return }
  site.today.plan = edits.apply(site.today.plan, :save_job(job))
}

const gaps: [Str] = [" ", "  ", "\u{a0}", " \t ", "\u{2003} ", "\u{3000}"]

const unseen: [Str] = [
  "\u{200b}",
  "\u{200d}",
  "\u{2060}",
  "\u{ad}",
  "\u{3164}",
  "\u{2800}",
  "\u{7}",
]

fn random_name(edit dice: random.Rng) -> Text {
  parts = if dice.below(4) == 0 { unseen } else { ["Site", "crew"][..] }
  var name = if dice.below(2) == 0 { " " } else { "" }
  for _ in 0..=dice.below(2) {
    name += "{parts[dice.below(parts.size)]}{gaps[dice.below(gaps.size)]}"
  }

  name
}

// What somebody would read on the screen.
fn as_read(name: Str) -> Text {
  var seen = name.lower_ascii()
  for gap in gaps.reversed() + unseen { seen = seen.replace(gap, "") }

  seen
}

fn count_alike(site: Diary, name: Str) -> Int {
  crews_with_a_screen(site.today).count(crew => as_read(crew.name) == as_read(name))
}

test "whatever is typed in either form, no new crew reads like another, or like nothing" (
  seed: u32,
) {
  var dice = random.new(seed)
  first = List.filled_by(dice.below(4), _ => random_name(edit dice))
  var site = site_of(first.map(name => name[..]))
  for _ in 0..8 {
    (before, typed) = (copy site, random_name(edit dice))
    if dice.below(2) == 0 and crews_with_a_screen(before.today).get(dice.below(3)) is some(crew) {
      site = (Renaming(before, crew, typed) catch _ { continue }).after
    } else {
      add_job_for(edit site, typed)
      expect as_read(typed).is_empty() == (site == before)
    }

    allowed = if as_read(typed).is_empty() { 0 } else { 1 }
    expect count_alike(site, typed) <= max(allowed, count_alike(before, typed))
  }
}

test "a crew that was saved with two spaces is joined under either spelling, even after a day away" {
  var site = site_of(["Site  crew"])
  if each(false, true) {
    for day in [8, 9] { site.start_day(site.today.date.with_day(day), []) }
  }

  add_job_for(edit site, each("Site crew", "Site  crew", "site   crew"))
  expect crews_in_week(site).map(crew => crew.name) == ["Site  crew"]
}

test "a crew that was saved with no visible name keeps its job, and can be renamed" {
  site = site_of(["\u{200b}"])
  (job, crew) = (site.today.plan.setup.jobs[0], crews_with_a_screen(site.today)[0])
  expect JobEntry.of_job(job).checked(site.today.plan) == job
  expect Renaming(site, crew, " Site  crew ").rename.to == "Site crew"
}
