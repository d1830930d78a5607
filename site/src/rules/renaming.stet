// Gives a crew another name, on every day that's kept. Nothing is replanned.
import unicode { name_key }
import ./diary { Day, Diary, crews_in }
import ./jobs { Job }
import ./setup { Crew, History, Setup }
import ./telling { Told }

pub data Rename { from: Text, to: Text }

// A crew that has been away may have come back in other capitals, and is still the same crew.
pub fn Rename.of(self, name: Str) -> Text {
  if name_key(name) == name_key(@from) { @to } else { name }
}

// Whether some other crew has the new name, given that crew's key.
fn Rename.clashes_with(self, other: Str) -> Bool {
  other == name_key(@to) and other != name_key(@from)
}

// A crew stays in the setup when its last job is removed, though it's on no screen. If it had the
// new name it's dropped here, or its color and credit could be taken for the renamed crew's.
pub fn Rename.of_setup(self, day: Setup) -> Setup {
  (old_key, new_key) = (name_key(@from), name_key(@to))
  Setup {
    ..copy day,
    crews: day.crews
      .filter(crew => not @clashes_with(name_key(crew.name)))
      .map(crew => Crew { ..crew, name: @of(crew.name) }),
    jobs: @of_jobs(day.jobs),
    stranded: @of_jobs(day.stranded),
    histories: day.histories
      .filter(it => not @clashes_with(it.name_key))
      .map(it => if it.name_key == old_key { History { ..it, name_key: new_key } } else { it }),
  }
}

fn Rename.of_jobs(self, jobs: [Job]) -> List<Job> {
  jobs.map(job => Job { ..job, crew: @of(job.crew) })
}

fn Rename.of_told(self, told: Told) -> Told {
  Told { ..told, crew: @of(told.crew), jobs: @of_jobs(told.jobs) }
}

fn Rename.of_day(self, day: Day) -> Day {
  var renamed = Day { ..day, told: day.told.map(told => @of_told(told)) }
  renamed.plan.rename_crew(self)
  renamed
}

// The names that a day puts on some screen.
fn names_on(day: Day) -> List<Text> {
  day.plan.setup.jobs.map(job => job.crew)
    + day.plan.setup.crews.filter(crew => crew.credit > 0).map(crew => crew.name)
    + day.told.map(told => told.crew)
}

fn Rename.rival_on(self, day: Day) -> Text? {
  names_on(day).first_where(name => @clashes_with(name_key(name)))
}

pub type Refusal = crew_has_gone | blank | too_long | taken(by: Text)

// `crew` is as the foreman saw it, since another tab may have given its name to another by now.
pub fn checked(site: Diary, crew: Crew, typed: Str) -> Rename fails Refusal {
  rename = Rename { from: crew.name, to: unicode.trim(typed) }
  if not site.today.crews().has(crew) { fail Refusal.crew_has_gone }
  if rename.to.is_empty() { fail Refusal.blank }
  if rename.to.char_count() > setup.longest_name { fail Refusal.too_long }
  for day in site.days() {
    if rename.rival_on(day) is some(rival) { fail Refusal.taken(rival) }
  }

  rename
}

pub type Renaming {
  pub readonly rename: Rename,
  pub readonly before: Diary,
  pub readonly after: Diary,
}

pub fn Renaming.new(site: Diary, crew: Crew, typed: Str) -> Renaming fails Refusal {
  rename = checked(site, crew, typed)
  earlier = site.earlier.map(day => rename.of_day(day))
  Renaming { rename, before: site, after: Diary { today: rename.of_day(site.today), earlier } }
}

// Returns none if the plan has changed again, or if another crew has been told under the old name.
// The clock and what has been told since stay as they are.
pub fn Renaming.undone(self, current: Diary) -> Diary? {
  back = Rename { from: @rename.to, to: @rename.from }
  (today, expected) = (current.today, @after.today)
  if today.date != expected.date
      or today.plan.setup != expected.plan.setup
      or today.plan.turns != expected.plan.turns
      or today.plan.now < expected.plan.now
      or current.earlier != @after.earlier
      or today.told.any(told => back.clashes_with(name_key(told.crew))) {
    return none
  }

  var plan = copy @before.today.plan
  plan.advance(today.plan.now)
  Diary {
    ..@before,
    today: Day { ..today, plan, told: today.told.map(told => back.of_told(told)) },
  }
}

// A crew can be renamed after its turns were shown: in another tab, or while its link is being
// copied. It's then found by its job, so that telling it doesn't bring the old name back. If it had
// no job, there's nothing to record.
pub fn under_its_present_name(shown: Told, today: Day) -> Told? {
  day = today.plan.setup
  if day.crews.any(crew => shown.is_about(crew.name))
      or today.told.any(it => shown.is_about(it.crew)) {
    return shown
  }

  job = try shown.jobs.first()
  present = day.jobs.first_where(it => it == Job { ..job, crew: it.crew }) else return shown
  Rename { from: shown.crew, to: present.crew }.of_told(shown)
}
