// When two names are the same crew. There are three senses, and each has its own place.
//
// 1. Spelled alike, by `==`. This is for the jobs and crews of one day's setup, since saving a job
//    gives it the spelling under which its crew is listed.
// 2. The same in any capitals, by `is_same_crew` or `key`. This is for a name from outside that
//    setup: a form, a rename, an earlier day or what a crew was told. A crew that has been away, or
//    that Undo has taken off the plan, can be added again in other capitals.
// 3. Alike in any spacing too, by `read_alike`. This is only for a name that has just been typed,
//    so that it can't make a lookalike. It never joins two crews that are already saved, since an
//    earlier version didn't tidy names, and those crews are still known by their own spellings.
//
// Spec functions and harms.stet spell out their own comparisons, so as not to share a slip here.
import unicode
import ./setup { Crew }

pub fn key(name: Str) -> Text { unicode.name_key(name) }

pub fn is_same_crew(one: Str, other: Str) -> Bool { key(one) == key(other) }

pub fn read_alike(one: Str, other: Str) -> Bool { is_same_crew(tidied(one), tidied(other)) }

// The crew that's listed under this name, in any capitals.
pub fn find(crews: [Crew], name: Str) -> read Crew? {
  wanted = key(name)
  crews.first_where(crew => key(crew.name) == wanted)
}

// The crews that have none of these names, in any capitals.
pub fn other_than(crews: [Crew], names: [Text]) -> List<Crew> {
  keys = Set.of(names.map(name => key(name)))
  crews.filter(crew => not keys.has(key(crew.name)))
}

// The spelling under which a typed name joins one of these crews, if it reads like any. One with
// its very spacing comes first.
pub fn spelling_among(names: [Text], typed: Str) -> Text? {
  if names.any(name => is_same_crew(name, typed)) { return Text(unicode.trim(typed)) }
  names.first_where(name => read_alike(name, typed))
}

// The first of these that's another crew's, and that a new name would be taken for. A crew that
// only changes its capitals has no rival.
pub fn rival_among(names: [Text], from: Str, to: Str) -> Text? {
  (old_key, new_key) = (key(from), key(to))
  if new_key == old_key { return none }
  names.first_where(name => {
    its_key = key(name)
    its_key == new_key or (its_key != old_key and read_alike(name, to))
  })
}

// Whether a form's name is the one that the crew has, which may have been saved untidied. Other
// capitals are a change.
pub fn is_unchanged(typed: Str, name: Str) -> Bool {
  unicode.trim(typed) == name or tidied(typed) == name
}

// A run of spaces becomes one, and a name with nothing to see becomes blank.
pub fn tidied(typed: Str) -> Text {
  name = unicode.words(typed).join(" ")
  for letter in name.chars {
    if is_visible(letter) { return name }
  }

  ""
}

// Unicode counts the Braille cell with no dots as a symbol.
fn is_visible(letter: Char) -> Bool {
  letter is not ' ' | '\u{2800}'
    and unicode.category(letter) != :control
    and not unicode.is_default_ignorable(letter)
}
