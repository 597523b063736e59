import ./notation { drawn, written }

fn works_without(notation: Str, down: [Name]) -> Bool {
  drawn(notation).all(stage => stage.works(Set.of(down)))
}

expect written(drawn("A (B | C D) 2(E | F | G)")) == "A (B | C D) 2(E | F | G)"
expect block_names(drawn("A (B | C A)")) == ["A", "B", "C", "A"]

test "a chain needs every stage" {
  expect works_without("A B", [])
  expect not works_without("A B", [each("A", "B")])
}

test "a spare branch takes over" {
  expect works_without("(A | B C)", ["B", "C"])
  expect not works_without("(A | B C)", ["A", "C"])
}

test "two of three have to survive" {
  expect works_without("2(A | B | C)", [each("A", "B", "C")])
  expect not works_without("2(A | B | C)", ["A", "C"])
}

test "a part that's drawn twice fails in both places" {
  expect not works_without("(A B | C A)", ["A"])
}
