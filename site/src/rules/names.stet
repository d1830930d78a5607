// When two names are the same crew, and which crews a day has. "The same" has three senses.
//
// 1. Spelled alike, by `==`. This is for the jobs and crews of one day's setup, since saving a job
//    gives it the spelling under which its crew is listed.
// 2. The same in any capitals, by `is_same_crew` or `key`. This is for a name from outside that
//    setup: a form, a rename, an earlier day or what a crew was told. A crew that has been away, or
//    that Undo has taken off the plan, can be added again in other capitals.
// 3. Alike in any spacing too, by `read_alike`. This is only for a name that has just been typed,
//    so that it can't make a lookalike. It never joins two crews that are already saved, since an
//    earlier version didn't tidy names, and those crews are still known by their own spellings.
//
// The claims about a rename compare names' keys for themselves, so as not to share a slip here.
import unicode
import ./diary { Day, Diary }
import ./plan { Plan }
import ./renaming { Rename }
import ./setup { Crew }
import ./telling { Told }

pub fn key(name: Str) -> Text { unicode.name_key(name) }

// The code and some claims both use this and `read_alike`, so each is held to its meaning.
pub fn is_same_crew(one: Str, other: Str) -> Bool {
  claim result == (unicode.name_key(one) == unicode.name_key(other))

  key(one) == key(other)
}

fn key_as_read(name: Str) -> Text { key(tidied(name)) }

pub fn read_alike(one: Str, other: Str) -> Bool {
  claim result == (unicode.name_key(tidied(one)) == unicode.name_key(tidied(other)))

  key_as_read(one) == key_as_read(other)
}

// The crew that's listed under this name, in any capitals.
pub fn find(crews: [Crew], name: Str) -> read Crew? {
  wanted = key(name)
  crews.first_where(crew => key(crew.name) == wanted)
}

// The crews that have none of these names, in any capitals.
pub fn other_than(crews: [Crew], names: [Text]) -> List<Crew> {
  claim every crew: Crew {
    result.has(crew) == (crews.has(crew) and every name in names { key(name) != key(crew.name) })
  }

  keys = Set.of(names.map(name => key(name)))
  crews.filter(crew => not keys.has(key(crew.name)))
}

// The crews that have work, or have credit to come back to. A setup also lists those whose jobs
// have been removed, but they're on no screen unless they were told.
pub fn crews_in(plan: Plan) -> List<Crew> {
  plan.setup.crews.filter(
    crew => crew.credit > 0 or plan.setup.jobs.any(job => job.crew == crew.name)
  )
}

// A crew that has been told still has a screen when it has no jobs left.
pub fn crews_with_a_screen(day: Day) -> List<Crew> {
  each_once(crews_in(day.plan) + day.told.map(told => told.crew_in(day.plan)))
}

// Week's rows go by spelling, so a crew that has come back in other capitals has two. That's a bug,
// which README.md gives among the limits.
pub fn crews_in_week(site: Diary) -> List<Crew> {
  each_once(site.days().flat_map(day => crews_in(day.plan)))
}

fn each_once(crews: [Crew]) -> List<Crew> { Map.of(crews, crew => (crew.name, crew)).values() }

// The names of a day's crews with a screen, which both forms compare a typed name with. A told
// crew's is spelled as it was told.
fn in_use(plan: Plan, told: [Told]) -> List<Text> {
  claim every crew in plan.setup.crews { crew.credit == 0 or result.has(crew.name) }
  claim every it in told { result.has(it.crew) }
  claim every name in result {
    (any job in plan.setup.jobs { job.crew == name })
      or (any crew in plan.setup.crews { crew.credit > 0 and crew.name == name })
      or any it in told { it.crew == name }
  }

  crews_in(plan).map(crew => crew.name) + told.map(it => it.crew)
}

// The name for a job's form to save. It's for the job's own crew if it reads like that, or else for
// one of today's, or else for one in Week. Otherwise it starts a new crew.
pub fn for_a_job(typed: Str, own: [Text], plan: Plan, told: [Told], earlier: [Day]) -> Text {
  spelling_among(own.list() + in_use(plan, told), typed)
    else spelling_among(earlier.flat_map(day => in_use(day.plan, day.told)), typed)
    else tidied(typed)
}

// A crew with the very spacing that was typed comes before any that only reads alike.
fn spelling_among(names: [Text], typed: Str) -> Text? {
  if names.any(name => is_same_crew(name, typed)) { return Text(unicode.trim(typed)) }
  names.first_where(name => read_alike(name, typed))
}

// Another crew on this day that a new name would be taken for. A change of capitals has no rival.
pub fn rival_on(day: Day, rename: Rename) -> Text? {
  claim (result is none) == rename.is_free_on(day)

  (old_key, new_key, as_read) = (key(rename.from), key(rename.to), key_as_read(rename.to))
  if new_key == old_key { return none }

  // Storage that was edited by hand can have a job whose crew isn't listed.
  names = day.plan.setup.jobs.map(job => job.crew) + in_use(day.plan, day.told)
  prove every told in day.told { names.has(told.crew) }

  names.first_where(name => {
    its_key = key(name)
    its_key == new_key or (its_key != old_key and key_as_read(name) == as_read)
  })
}

// Whether a form's name is the one that the crew has, which may have been saved untidied. Other
// capitals are a change.
pub fn is_unchanged(typed: Str, name: Str) -> Bool {
  unicode.trim(typed) == name or tidied(typed) == name
}

// A run of spaces becomes one, and a name with nothing to see becomes blank.
pub fn tidied(typed: Str) -> Text {
  name = unicode.words(typed).join(" ")
  for letter in name.chars {
    if is_visible(letter) { return name }
  }

  ""
}

// Unicode counts the Braille cell with no dots as a symbol.
fn is_visible(letter: Char) -> Bool {
  letter is not ' ' | '\u{2800}'
    and unicode.category(letter) != :control
    and not unicode.is_default_ignorable(letter)
}
