import unicode
import ./notation { circled, drawn }
import ./spelling { dashes }

test "a typed name means the same part whatever its case and spacing" {
  design = Design { chain: [:block("OBC A")], parts: circled([("OBC A", "Énergie")]) }
  expect design.resolve(each("obc a", "  Obc   A ", "OBC\u{a0}A")) == "OBC A"
  expect design.resolve("éNERGIE") == "Énergie"
  expect design.resolve(" obc  b") == "obc b"
  expect design.resolve(each("", "  ", "a\x1bb")) is none
}

// A name that's pasted from a document may have a soft hyphen or a zero-width space in it.
test "a missing space or an invisible character doesn't make a second part" {
  design = Design { chain: [:block("Star tracker")] }
  typed = each("StarTracker", "Star track\u{ad}er", "Star \u{200b} tracker", "\u{feff}Star tracker")
  expect design.resolve(typed) == "Star tracker"
  expect design.resolve("\u{ad}") is none
}

test "a name can be pasted with marks for the direction of text, which are dropped" {
  design = Design { chain: [:block("Rx A")] }
  expect design.resolve(each("Rx A\u{200e}", "\u{202a}Rx A\u{202c}")) == "Rx A"
  expect design.resolve("\u{202e}Rx B") == "Rx B"
}

test "no space or invisible character in Unicode changes which part is meant" {
  design = Design { chain: [:block("Rx A")] }
  for code in u32(0)..=0x10ffff {
    char = Char.of(code) else continue
    if char.is_space() or unicode.is_default_ignorable(char) {
      expect design.resolve("{char}R{char}x A{char}") == "Rx A"
      expect design.resolve("{char}") is none
      expect design.resolve("B{char}") is some(new)
        and not new.chars.any(kept => kept.is_unsafe_to_print())
    }
  }
}

test "a name with any dash means the part as it was first spelled, and no other" {
  (first, second) = (each(dashes.char_list()), each(dashes.char_list()))
  (name, typed) = ("Bus {first}12V{first}A", "Bus {second}12V{first}A")
  var design = Design { chain: [:block("B"), :block(name)] }
  expect Design {}.resolve(name) == name and design.resolve(typed) == name
  expect design.resolve("Bus 12V{first}A") == "Bus 12V{first}A"
  expect design.rename("B", typed) fails NameTaken { .. }
}

test "the parts in use are the blocks and all that powers them" {
  known = circled([("b", "P"), ("P", "Sun"), ("Erased", "Q")])
  expect Design { chain: drawn("(C | b) A C"), parts: known }.parts_in_use()
    == ["A", "b", "C", "P", "Sun"]
}

expect example().parts_in_use().size == example().parts.size

test "the parts are in the same order whatever their dashes" {
  odd = "Rx{each(dashes.char_list())}B"
  design = Design { chain: [:block("Rx-C"), :block(odd), :block("Rx-A")] }
  expect design.parts_in_use() == ["Rx-A", odd, "Rx-C"]
}
