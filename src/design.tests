import random
import unicode
import ./notation { circled, drawn }
import ./samples { random_design }
import ./spelling { dashes }

test "a design reads back from its file" (seed: u64) {
  var rng = random.new(seed)
  design = random_design(edit rng)
  expect Design.from_json(design.to_json()) == design
}

test "and so does one with any names and odds that she can type" (
  block: Text,
  supply: Text,
  estimate: Odds,
) {
  name = Design {}.resolve(block) else return
  var design = Design { chain: [:block(name)] }
  design.estimate([name], estimate)
  if design.resolve(supply) is some(power) { design.circle([name], power) }
  expect Design.from_json(design.to_json()) == design
}

test "a group that can't be drawn is refused" {
  group = each(
    `"needed":3,"branches":[[{"block":"A"}],[{"block":"B"}]]`,
    `"needed":0,"branches":[[{"block":"A"}],[{"block":"B"}]]`,
    `"needed":1,"branches":[[{"block":"A"}],[]]`,
    `"needed":1,"branches":[[{"block":"A"}]]`,
  )
  expect Design.from_json(`{"chain":[{"group":{` + group + `}}]}`) fails json.Error { .. }
}

test "impossible odds and misspelled fields are refused" {
  part = each(`{"odds":1.5}`, `{"odds":-0.1}`, `{"suplies":["P"]}`)
  expect Design.from_json(`{"parts":{"A":` + part + `}}`) fails json.Error { .. }
}

test "a file can't spell a part in two ways" {
  expect Design.from_json(
    `{"chain":[{"block":"Rx"}],"parts":{"A":{"supplies":["RX"]}}}`
  ) fails BadName.spelled_twice("Rx", "RX")
  expect Design.from_json(`{"chain":[{"block":"Rx "}]}`) fails BadName.malformed("Rx ")
  expect Design.from_json(`{"chain":[{"block":""}]}`) fails BadName.malformed("")
  expect Design.from_json(`{"chain":[{"block":"R\u202ex"}]}`) fails BadName.malformed(_)
}

test "a typed name means the same part whatever its case and spacing" {
  design = Design { chain: [:block("OBC A")], parts: circled([("OBC A", "Énergie")]) }
  expect design.resolve(each("obc a", "  Obc   A ", "OBC\u{a0}A")) == "OBC A"
  expect design.resolve("éNERGIE") == "Énergie"
  expect design.resolve(" obc  b") == "obc b"
  expect design.resolve(each("", "  ", "a\x1bb")) is none
}

// A name that's pasted from a document may have a soft hyphen or a zero-width space in it.
test "a missing space or an invisible character doesn't make a second part" {
  design = Design { chain: [:block("Star tracker")] }
  typed = each("StarTracker", "Star track\u{ad}er", "Star \u{200b} tracker", "\u{feff}Star tracker")
  expect design.resolve(typed) == "Star tracker"
  expect design.resolve("\u{ad}") is none
}

test "nor can a file have such a second part" {
  other = each("RxA", "Rx A\u{2060}")
  twice = Design { chain: [:block("Rx A"), :block(other)] }
  expect Design.from_json(twice.to_json()) fails BadName.spelled_twice("Rx A", _)
}

test "a name can be pasted with marks for the direction of text, which are dropped" {
  design = Design { chain: [:block("Rx A")] }
  expect design.resolve(each("Rx A\u{200e}", "\u{202a}Rx A\u{202c}")) == "Rx A"
  expect design.resolve("\u{202e}Rx B") == "Rx B"
}

test "no space or invisible character in Unicode changes which part is meant" {
  design = Design { chain: [:block("Rx A")] }
  for code in u32(0)..=0x10ffff {
    char = Char.of(code) else continue
    if char.is_space() or unicode.is_default_ignorable(char) {
      expect design.resolve("{char}R{char}x A{char}") == "Rx A"
      expect design.resolve("{char}") is none
      expect design.resolve("B{char}") is some(new)
        and not new.chars.any(kept => kept.is_unsafe_to_print())
    }
  }
}

test "the parts in use are the blocks and all that powers them" {
  known = circled([("b", "P"), ("P", "Sun"), ("Erased", "Q")])
  expect Design { chain: drawn("(C | b) A C"), parts: known }.parts_in_use()
    == ["A", "b", "C", "P", "Sun"]
}

expect example().parts_in_use().size == example().parts.size

test "a part is renamed as a block and as a supply" {
  var design = Design { chain: drawn("A (P | A)"), parts: circled([("A", "P"), ("P", "Sun")]) }
  design.rename("P", "Bus")
  design.rename("A", "a")
  expect design
    == Design { chain: drawn("a (Bus | a)"), parts: circled([("a", "Bus"), ("Bus", "Sun")]) }
}

test "a rename never merges two parts" {
  var design = Design { chain: drawn("A B"), parts: circled([("B", "P"), ("Old", "Q")]) }
  expect design.rename("A", each("b", "P")) fails NameTaken { .. }
  design.rename("A", "OLD")
  expect lifelines(design.parts, "OLD") == ["OLD"]
  expect Design.from_json(design.to_json()) == design
}

test "a rename doesn't take away an erased part's supply" {
  before = Design { chain: drawn("A B"), parts: circled([("Old", "Q"), ("Older", "Old")]) }
  var design = copy before
  expect design.rename("A", "OLD") fails StillASupply { name: "Old", powered: "Older" }
  expect design == before
}

test "a circle is drawn once, and never around its own supply" {
  var design = Design { chain: drawn("A P") }
  design.circle(["A", "P", "A"], "P")
  expect design.parts == circled([("A", "P")])
  design.uncircle(["A", "P"])
  expect lifelines(design.parts, "A") == ["A"]
}

test "a name with any dash means the part as it was first spelled, and no other" {
  (first, second) = (each(dashes.char_list()), each(dashes.char_list()))
  (name, typed) = ("Bus {first}12V{first}A", "Bus {second}12V{first}A")
  var design = Design { chain: [:block("B"), :block(name)] }
  expect Design {}.resolve(name) == name and design.resolve(typed) == name
  expect design.resolve("Bus 12V{first}A") == "Bus 12V{first}A"
  expect design.rename("B", typed) fails NameTaken { .. }
}

test "a file with two dashes for one name is refused, with the code of each odd one" {
  (first, second) = (each(dashes.char_list()), each(dashes.char_list()))
  known = circled([("Amp", "Rx{second}A")])
  file = Design { chain: [:block("Rx{first}A")], parts: known }.to_json()
  _ = Design.from_json(file) catch e {
    expect first != second
    for dash in dashes.chars {
      expect "{e}".contains("U+{Int(dash).hex(4)}") == (dash != '-' and [first, second].has(dash))
    }

    return
  }

  expect first == second
}

test "the parts are in the same order whatever their dashes" {
  odd = "Rx{each(dashes.char_list())}B"
  design = Design { chain: [:block("Rx-C"), :block(odd), :block("Rx-A")] }
  expect design.parts_in_use() == ["Rx-A", odd, "Rx-C"]
}
