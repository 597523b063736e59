test "a tidy name stays as it is" (typed: Text) {
  if tidy_name(typed) is some(name) { expect tidy_name(name) == name }
}

pub const dashes = "-\u{2010}\u{2011}\u{2012}\u{2013}\u{2014}\u{2015}\u{2212}"

test "in all of Unicode, just these dashes count as the hyphen" {
  for code in u32(0)..=0x10ffff {
    char = Char.of(code) else continue
    expect is_same_name("{char}", "-") == dashes.contains("{char}")
  }
}
