import ./notation { drawn }

expect Shape.of(drawn("A 2(B C | D | (E | F)) G")) == Shape.of(drawn("G A 2((F | E) | C B | D)"))
expect Shape.of(drawn("(A | B | C)")) != Shape.of(drawn("2(A | B | C)"))
expect Shape.of(drawn("C (B A | A)")).block_names().sorted() == ["A", "A", "B", "C"]
