import ./notation { drawn }
import ./odds { Odds }
import ./parts { Part }

fn rated(notation: Str, estimates: [(Name, Odds)]) -> List<Finding> {
  findings(drawn(notation), Map.of(estimates, ((name, odds)) => (name, Part { odds })))
}

fn order(notation: Str, estimates: [(Name, Odds)]) -> Text {
  rated(notation, estimates).map(finding => finding.failure.names().join("+")).join(" ")
}

test "a likely pair outranks an unlikely single failure" {
  expect order("A (B | C) D", [("A", 0.001), ("B", 0.1), ("C", 0.2), ("D", 0.05)]) == "D B+C A"
}

test "a failure with no estimate comes first, and an impossible one is still listed" {
  expect order("A (B | C) D E", [("A", 0), ("B", 0.1), ("D", 1)]) == "E B+C D A"
}

test "ties go to single failures, and then by name" {
  expect order("(C | B) Z (B | A) Y", [
    ("A", 0.1),
    ("B", 0.1),
    ("C", 0.1),
    ("Y", 0.01),
    ("Z", 0.01),
  ]) == "Y Z A+B B+C"
}

test "the printed report" {
  expect as_text(rated("A (B | C) D", [("A", 0.001), ("B", 0.1), ("C", 0.2)])).lines() == [
    "What would end the service: 2 single failures, 1 pair",
    "",
    "#  Kind    Odds               Failure",
    "1  single  ?     no estimate  D",
    "2  pair    2%    1 in 50      B + C",
    "3  single  0.1%  1 in 1,000   A",
  ]
}
