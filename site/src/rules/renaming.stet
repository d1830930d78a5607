// Gives a crew another name, on every day that's kept. Nothing is replanned.
import unicode { name_key }
import ./diary { Day, Diary }
import ./jobs { Job }
import ./names
import ./setup { Crew, History, Setup }
import ./telling { Told }

pub data Rename { from: Text, to: Text }

pub fn Rename.of(self, name: Str) -> Text {
  if names.is_same_crew(name, @from) { @to } else { name }
}

// Whether some other crew has the new name, given that crew's key.
fn Rename.clashes_with(self, other: Str) -> Bool {
  other == names.key(@to) and other != names.key(@from)
}

// A name that's on no screen is free, though a setup may still have it for a crew that has gone.
// That crew is dropped here, or what it left behind could be taken for the renamed crew's.
pub fn Rename.of_setup(self, setup: Setup) -> Setup {
  claim @keeps_the_crews(setup.crews, result.crews)

  (old_key, new_key) = (names.key(@from), names.key(@to))
  Setup {
    ..copy setup,
    // A crew stays listed, with its color, when its last job is removed.
    crews: setup.crews
      .filter(crew => not @clashes_with(names.key(crew.name)))
      .map(crew => Crew { ..crew, name: @of(crew.name) }),
    jobs: @of_jobs(setup.jobs),
    stranded: @of_jobs(setup.stranded),
    // An earlier day's histories reach back before the days that Week keeps.
    histories: setup.histories
      .filter(it => not @clashes_with(it.name_key))
      .map(it => if it.name_key == old_key { History { ..it, name_key: new_key } } else { it }),
  }
}

fn Rename.of_jobs(self, jobs: [Job]) -> List<Job> {
  jobs.map(job => Job { ..job, crew: @of(job.crew) })
}

fn Rename.of_told(self, told: Told) -> Told {
  Told { ..told, crew: @of(told.crew), jobs: @of_jobs(told.jobs) }
}

// The name that a crew has afterward. The claims use this and not `of`, so they can't share a slip.
pub spec fn Rename.called(self, name: Text) -> Text {
  if name_key(name) == name_key(@from) { @to } else { name }
}

// The day is just as it was, apart from the name.
pub spec fn Rename.is_all_that_differs(self, before: Day, after: Day) -> Bool {
  (was, now) = (before.plan.setup, after.plan.setup)
  after.date == before.date
    and after.has_kept_turns == before.has_kept_turns
    and after.plan.now == before.plan.now
    and after.plan.turns == before.plan.turns
    and (now.supply, now.round, now.started_at) == (was.supply, was.round, was.started_at)
    and now.jobs == was.jobs.map(job => Job { ..job, crew: @called(job.crew) })
    and now.stranded == was.stranded.map(job => Job { ..job, crew: @called(job.crew) })
    and @keeps_the_crews(was.crews, now.crews)
    and after.told.size == before.told.size
    and every at in 0..before.told.size {
      after.told[at].crew == @called(before.told[at].crew)
        and after.told[at].turns == before.told[at].turns
    }
}

// Each crew has the same color and credit, and only the renamed one can end up with the new name.
spec fn Rename.keeps_the_crews(self, before: [Crew], after: [Crew]) -> Bool {
  (every was in before {
    @displaces(was) or after.has(Crew { ..was, name: @called(was.name) })
  })
    and every crew in after {
      any was in before {
        not @displaces(was) and crew == Crew { ..was, name: @called(was.name) }
      }
    }
}

spec fn Rename.displaces(self, crew: Crew) -> Bool {
  name_key(crew.name) == name_key(@to) and name_key(crew.name) != name_key(@from)
}

// No other crew that has a job, has credit or has been told has the new name, in any capitals or
// with any spacing.
pub spec fn Rename.is_free_on(self, day: Day) -> Bool {
  name_key(@to) == name_key(@from)
    or ((every job in day.plan.setup.jobs { not @is_taken_by(job.crew) })
      and (every crew in day.plan.setup.crews { crew.credit == 0 or not @is_taken_by(crew.name) })
      and every told in day.told { not @is_taken_by(told.crew) })
}

spec fn Rename.is_taken_by(self, name: Text) -> Bool {
  name_key(name) == name_key(@to)
    or (name_key(name) != name_key(@from) and names.read_alike(name, @to))
}

fn Rename.of_day(self, day: Day) -> Day {
  claim @is_all_that_differs(day, result)

  var renamed = Day { ..day, told: day.told.map(told => @of_told(told)) }
  renamed.plan.rename_crew(self)
  renamed
}

pub type Refusal = crew_has_gone | blank | too_long | taken(by: Text)

pub spec fn is_allowed(site: Diary, crew: Crew, typed: Str) -> Bool {
  wanted = Rename { from: crew.name, to: names.tidied(typed) }
  names.crews_with_a_screen(site.today).has(crew)
    and not wanted.to.is_empty()
    and wanted.to.char_count() <= 30
    and wanted.is_free_on(site.today)
    and every day in site.earlier { wanted.is_free_on(day) }
}

// `crew` is as the foreman saw it, since another tab may have given its name to another by now.
pub fn checked(site: Diary, crew: Crew, typed: Str) -> Rename fails Refusal {
  claim succeeds == is_allowed(site, crew, typed)
  claim if succeeds {
    result == Rename { from: crew.name, to: names.tidied(typed) }
  }

  rename = Rename { from: crew.name, to: names.tidied(typed) }
  if not names.crews_with_a_screen(site.today).has(crew) { fail Refusal.crew_has_gone }
  if rename.to.is_empty() { fail Refusal.blank }
  if rename.to.char_count() > setup.longest_name { fail Refusal.too_long }
  days = site.days()
  for at, day in days {
    // Without this, the proof takes a long search.
    invariant every seen in 0..at { rename.is_free_on(days[seen]) }

    if names.rival_on(day, rename) is some(rival) { fail Refusal.taken(rival) }
  }

  // Likewise.
  prove days[site.earlier.size] == site.today
    and every at in 0..site.earlier.size { days[at] == site.earlier[at] }

  rename
}

pub type Renaming {
  pub readonly rename: Rename,
  pub readonly before: Diary,
  pub readonly after: Diary,
}
  claim @rename.is_made(@before.today, @after.today)
  claim @after.earlier.size == @before.earlier.size and every at in 0..@before.earlier.size {
    @rename.is_made(@before.earlier[at], @after.earlier[at])
  }

pub spec fn Rename.is_made(self, before: Day, after: Day) -> Bool {
  @is_free_on(before) and @is_all_that_differs(before, after)
}

pub fn Renaming.new(site: Diary, crew: Crew, typed: Str) -> Renaming fails Refusal {
  claim succeeds == is_allowed(site, crew, typed)
  claim if succeeds { result.before == site }
  claim if succeeds {
    result.rename == Rename { from: crew.name, to: names.tidied(typed) }
  }

  rename = checked(site, crew, typed)
  earlier = site.earlier.map(day => rename.of_day(day))
  Renaming { rename, before: site, after: Diary { today: rename.of_day(site.today), earlier } }
}

// Returns none if the plan has changed again, or if another crew has been told under the old name.
// The clock and what has been told since stay as they are.
pub fn Renaming.undone(self, current: Diary) -> Diary? {
  claim (result is not none)
    == (current.today.date == @after.today.date
      and current.today.plan.setup == @after.today.plan.setup
      and current.today.plan.turns == @after.today.plan.turns
      and @after.today.plan.now <= current.today.plan.now
      and current.earlier == @after.earlier
      and every told in current.today.told {
        not told.is_about(@rename.from) or told.is_about(@rename.to)
      })

  claim if result is some(restored) {
    restored.earlier == @before.earlier
      and restored.today.date == @before.today.date
      and restored.today.plan.setup == @before.today.plan.setup
      and restored.today.plan.turns == current.today.plan.turns
      and restored.today.plan.now == current.today.plan.now
      and restored.today.told.map(it => (it.crew, it.turns)) == current.today.told.map(
        it => (if it.is_about(@rename.to) { @rename.from } else { it.crew }, it.turns)
      )
  }

  back = Rename { from: @rename.to, to: @rename.from }
  (today, expected) = (current.today, @after.today)
  if today.date != expected.date
      or today.plan.setup != expected.plan.setup
      or today.plan.turns != expected.plan.turns
      or today.plan.now < expected.plan.now
      or current.earlier != @after.earlier
      or today.told.any(told => back.clashes_with(names.key(told.crew))) {
    return none
  }

  var plan = copy @before.today.plan
  plan.advance(today.plan.now)
  Diary {
    ..@before,
    today: Day { ..today, plan, told: today.told.map(told => back.of_told(told)) },
  }
}

// A crew can be renamed after its turns were shown: in another tab, or while its link is being
// copied. It's then found by its job, so that telling it doesn't bring the old name back. If it had
// no job, there's nothing to record.
pub fn under_its_present_name(shown: Told, today: Day) -> Told? {
  setup = today.plan.setup
  if names.find(setup.crews, shown.crew) is not none
      or today.told.any(it => shown.is_about(it.crew)) {
    return shown
  }

  job = try shown.jobs.first()
  present = setup.jobs.first_where(it => it == Job { ..job, crew: it.crew }) else return shown
  Rename { from: shown.crew, to: present.crew }.of_told(shown)
}
