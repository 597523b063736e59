import ./notation { circled }

fn in_series(names: [Name]) -> Design { Design { chain: names.map(name => :block(name)) } }

fn name_of_copy(name: Name) -> Name { name_copies(in_series([name]), [name])[name] }

test name_of_copy {
  "Rx"                          => "Rx #2"
  "Rx #2"                       => "Rx #3"
  "Rx #7"                       => "Rx #2"
  "Rx #02"                      => "Rx #2"
  "Rx #99999999999999999999999" => "Rx #2"
  "Rx #4 #2"                    => "Rx #4 #3"
  "電池 #2"                     => "電池 #3"
  "Rx 2"                        => "Rx 2 #2"
  "Rx#2"                        => "Rx#2 #2"
  "Rx # 2"                      => "Rx # 2 #2"
  "Rx #"                        => "Rx # #2"
  "Rx #2b"                      => "Rx #2b #2"
  "Rx #-2"                      => "Rx #-2 #2"
  "#2"                          => "#2 #2"
}

test "a number is passed over if a block, a supply or an erased part has it, in any spelling" {
  var design = in_series(["Rx-A", "rx-a#2", "Rx-A #6"])
  design.parts = circled([("Rx\u{2013}A #3", "RX-A # 4")])
  expect name_copies(design, ["Rx-A"])["Rx-A"] == "Rx-A #5"
}

test "names that compete for a number take turns, though they're spelled differently" {
  names: List<Name> = ["Rx", "rx #3", "R x #9"]
  expect name_copies(in_series(names), names).values() == ["Rx #2", "rx #4", "R x #5"]
}

test "any name that she can type has a copy that a file can hold" (typed: Text) {
  name = design.tidy_name(typed + each("", " #2")) else return
  both = in_series([name, name_of_copy(name)])
  expect Design.from_json(both.to_json()).parts_in_use().size == 2
}
