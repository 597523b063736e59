import random
import ./design { Design }
import ./model
import ./notation { circled, drawn }
import ./samples { random_design, some_names }

fn as_text(failures: [Failure]) -> List<Text> {
  failures.map(failure => failure.names().join("+")).sorted()
}

fn found(notation: Str, circles: [(Name, Name)] = []) -> Text {
  as_text(fatal_failures(drawn(notation), circled(circles))).join(" ")
}

expect found("") == ""
expect found("A B") == "A B"
expect found("(A | B C)") == "A+B A+C"
expect found("2(A | B | C)") == "A+B A+C B+C"
expect found("3(A | B | C)") == "A B C"
expect found("(A | B | C)") == ""

test "a part that's drawn in both branches is no spare" {
  expect found("(A X | X B)") == "A+B X"
  expect found("2(A | A | B)") == "A"
}

test "a pair isn't listed if one member is fatal alone" {
  expect found("(A | B) A") == "A"
  expect found("(A | B) B") == "B"
}

test "a pair that breaks two stages is listed once" { expect found("(A | B) (B | A)") == "A+B" }

test "a bridge can be drawn by repeating its parts" {
  expect found("(A B | C D | A X D | C X B)") == "A+C B+D"
}

test "a shared supply defeats a spare" {
  expect found("(A | B)", [("A", "P"), ("B", "P")]) == "A+B P"
  expect found("(A | B)", [("A", "P"), ("B", "Q")]) == "A+B A+Q B+P P+Q"
  expect found("2(A | B | C)", [("A", "P"), ("B", "P")]) == "A+B A+C B+C P"
}

test "so does a supply that's shared further up" {
  circles: List<(Name, Name)> = [("A", "P"), ("B", "Q"), ("P", "Sun"), ("Q", "Sun")]
  expect found("(A | B)", circles) == "A+B A+Q B+P P+Q Sun"
}

test "a supply that's also a block is one part" { expect found("(A | P)", [("A", "P")]) == "P" }

test "it lists what trying every failure and every pair would" (seed: u64) {
  var rng = random.new(seed), expected = List<Text>()
  Design { chain, parts: known } = random_design(edit rng)
  singles = some_names.filter(name => model.ends_service(chain, known, [name]))
  expected.extend(singles)
  for at, first in some_names {
    for second in some_names[at + 1..] {
      if singles.has(first) or singles.has(second) { continue }
      if model.ends_service(chain, known, [first, second]) { expected.push("{first}+{second}") }
    }
  }

  expect as_text(fatal_failures(chain, known)) == expected.sorted()
}
