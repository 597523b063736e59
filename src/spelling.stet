// Which spellings count as one name. A slip in these rules would make one part pass for two.
import unicode
import ./diagram { Name }

pub fn is_same_name(a: Name, b: Name) -> Bool { key_of(a) == key_of(b) }

// What every spelling of a name has in common: its visible characters, without their case or
// their kind of dash.
pub fn key_of(name: Str) -> Text {
  var visible = ""
  for char in name.chars {
    if not char.is_space() and not unicode.is_default_ignorable(char) { visible.push_char(char) }
  }

  unicode.name_key(with_plain_hyphens(visible))
}

// Leaves one space between words and none around them, and drops the invisible marks that would
// change the direction of text. Returns none if that isn't a name.
pub fn tidy_name(typed: Str) -> Name? {
  var spaced = ""
  for char in typed.chars {
    if char.is_space() {
      spaced.push(' ')
    } else if not char.is_unsafe_to_print() {
      spaced.push_char(char)
    } else if not unicode.is_default_ignorable(char) {
      return none
    }
  }

  if key_of(spaced).is_empty() { none } else { spaced.words().list().join(" ") }
}

// Puts names in alphabetical order, whatever their case and their dashes.
pub fn sort_key(name: Str) -> Text { unicode.name_key(with_plain_hyphens(name)) }

// Dashes look alike, so this gives the code of each one that isn't the plain hyphen.
pub fn quoted(name: Str) -> Text {
  codes = name.char_list().filter(is_odd_dash).map(dash => "U+{Int(dash).hex(4)}")
  if codes.is_empty() { "'{name}'" } else { "'{name}' (with {codes.join(", ")})" }
}

fn is_odd_dash(char: Char) -> Bool { char is '\u{2010}'..='\u{2015}' | '\u{2212}' }

fn with_plain_hyphens(name: Str) -> Text {
  var plain = ""
  for char in name.chars {
    plain.push_char(if is_odd_dash(char) { '-' } else { char })
  }

  plain
}
