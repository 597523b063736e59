import ./notation { circled }

test "a part with no supply relies only on itself" {
  expect lifelines(Parts(), "A") == ["A"]
  expect odds_of(Parts(), "A") is none
}

test "a part relies on its supplies, and on theirs" {
  parts = circled([("A", "Left"), ("A", "Right"), ("Left", "Battery"), ("Right", "Battery")])
  expect lifelines(parts, "A") == ["A", "Left", "Right", "Battery"]
  expect lifelines(parts, "Battery") == ["Battery"]
}

test "supplies may feed each other in a loop" {
  expect lifelines(circled([("A", "P"), ("P", "Q"), ("Q", "P")]), "A") == ["A", "P", "Q"]
}
