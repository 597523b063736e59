import ./design { Design }
import ./notation { rated }
import ./odds { Odds }
import ./printout
import ./spacing { squeezed_lines }
import ./wording

fn order(notation: Str, estimates: [(Name, Odds)]) -> Text {
  drawing = rated(notation, estimates)
  findings(drawing.chain, drawing.parts).map(finding => finding.failure.names().join("+")).join(" ")
}

// The printed rows of failures, with single spaces.
fn rows(drawing: Design) -> List<Text> {
  lines = squeezed_lines(printout.text(drawing))[4..]
  lines[..lines.find("") else panic("a blank line follows them")]
}

test "a likely pair outranks an unlikely single failure" {
  expect order("A (B | C) D", [("A", 0.001), ("B", 0.1), ("C", 0.2), ("D", 0.05)]) == "D B+C A"
}

test "a failure with no estimate comes first, and an impossible one is still listed" {
  expect order("A (B | C) D E", [("A", 0), ("D", 1)]) == "E B+C D A"
  expect order("A (B | C) D E", [("A", 0), ("B", 0.1), ("D", 1)]) == "E D B+C A"
}

test "ties go to single failures, and then by name" {
  expect order("(C | B) Z (B | A) Y", [
    ("A", 0.1),
    ("B", 0.1),
    ("C", 0.1),
    ("Y", 0.01),
    ("Z", 0.01),
  ]) == "Y Z A+B B+C"
}

test "a pair with one estimate doesn't outrank a failure that must be likelier" {
  expect rows(rated("Amp (RxA | RxB)", [("Amp", 0.5), ("RxA", 0.00001)]))
    == ["1 single 50% 1 in 2 Amp", "2 pair ≤0.001% no estimate RxA + RxB"]
}

test "the example, without the odds of its buses" {
  var relay = design.example()
  relay.estimate(["Bus A", "Bus B"], none)
  expect wording.summary(findings(relay.chain, relay.parts)) == "4 single failures, 10 pairs"
  expect rows(relay)[..6] == [
    "1 pair ? no estimate Bus A + Bus B",
    "2 pair ≤6% no estimate Bus B + Gyro 1",
    "3 pair ≤6% no estimate Bus B + Gyro 2",
    "4 pair ≤4% no estimate Bus A + Rx B",
    "5 pair ≤4% no estimate Bus B + Rx A",
    "6 single 1.5% 1 in 66.7 Gyro PSU",
  ]
}

test "a pair with one estimate comes after the rated failures that have those odds" {
  estimates: List<(Name, Odds)> = [("Amp", 0.01), ("A", 0.01), ("Y", 0.1), ("Z", 0.1)]
  expect rows(rated("Amp Clock (A | B) (Y | Z)", estimates)) == [
    "1 single ? no estimate Clock",
    "2 single 1% 1 in 100 Amp",
    "3 pair 1% 1 in 100 Y + Z",
    "4 pair ≤1% no estimate A + B",
  ]
}

test "one estimate is rounded like any odds, whichever member has it, and even if it's 0 or 1" {
  estimates: List<(Name, Odds)> = [("A", 0), ("D", 0.123456), ("E", 1), ("Y", 0), ("Z", 1)]
  expect rows(rated("(A | B) (C | D) (E | F) Y Z", estimates)) == [
    "1 single 100% 1 in 1 Z",
    "2 pair ≤100% no estimate E + F",
    "3 pair ≤12.3% no estimate C + D",
    "4 single 0% never Y",
    "5 pair ≤0% no estimate A + B",
  ]
}
