import ./notation { circled, drawn }

test "a circle is drawn once, and never around its own supply" {
  var design = Design { chain: drawn("A P") }
  design.circle(["A", "P", "A"], "P")
  expect design.parts == circled([("A", "P")])
  design.uncircle(["A", "P"])
  expect lifelines(design.parts, "A") == ["A"]
}

test "a part is renamed as a block and as a supply" {
  var design = Design { chain: drawn("A (P | A)"), parts: circled([("A", "P"), ("P", "Sun")]) }
  design.rename("P", "Bus")
  design.rename("A", "a")
  expect design
    == Design { chain: drawn("a (Bus | a)"), parts: circled([("a", "Bus"), ("Bus", "Sun")]) }
}

test "a rename never merges two parts" {
  var design = Design { chain: drawn("A B"), parts: circled([("B", "P"), ("Old", "Q")]) }
  expect design.rename("A", each("b", "P")) fails NameTaken { .. }
  design.rename("A", "OLD")
  expect lifelines(design.parts, "OLD") == ["OLD"]
  expect Design.from_json(design.to_json()) == design
}

test "a rename doesn't take away an erased part's supply" {
  before = Design { chain: drawn("A B"), parts: circled([("Old", "Q"), ("Older", "Old")]) }
  var design = copy before
  expect design.rename("A", "OLD") fails StillASupply { name: "Old", powered: "Older" }
  expect design == before
}
