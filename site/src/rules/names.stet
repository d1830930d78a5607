// A crew's name as a screen shows it.
import unicode { name_key }

// A run of spaces becomes one, and a name with nothing to see becomes blank.
pub fn tidied(typed: Str) -> Text {
  name = unicode.words(typed).join(" ")
  for letter in name.chars {
    if is_visible(letter) { return name }
  }

  ""
}

// Unicode counts the Braille cell with no dots as a symbol.
fn is_visible(letter: Char) -> Bool {
  letter is not ' ' | '\u{2800}'
    and unicode.category(letter) != :control
    and not unicode.is_default_ignorable(letter)
}

// An earlier version saved names untidied, and those crews are still known by their own spellings.
pub fn read_alike(one: Str, other: Str) -> Bool { name_key(tidied(one)) == name_key(tidied(other)) }

// The spelling under which a typed name joins one of these crews, if it reads like any.
pub fn spelling_among(crews: [Text], typed: Str) -> Text? {
  if crews.any(name => name_key(name) == name_key(typed)) { return Text(unicode.trim(typed)) }
  crews.first_where(name => read_alike(name, typed))
}
