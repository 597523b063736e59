// The keys that change the drawing, and undo and redo.
import ./design { Design }
import ./notation { drawn }
import ./samples { nested }
import ./tester { Tester, after_typing }

test "the report follows the drawing as it's made" {
  var tester = after_typing("sA\rsB\r")
  expect tester.failures() == "A B"
  tester.press("pC\r")
  expect tester.failures() == "A B+C"
  tester.press("hgD\rE\r")
  expect tester.drawing() == "2(A | D | E) (B | C)"
  expect tester.screen().contains("0 single failures, 4 pairs")
}

// The keys start on B.
fn drawing_after(keys: Str) -> Text {
  var tester = Tester(Design { chain: drawn("2(A B C | D | E)") })
  tester.press("l{keys}")
  tester.drawing()
}

test drawing_after {
  "sX\r"     => "2(A B X C | D | E)"
  "SX\r"     => "2(A X B C | D | E)"
  "nX\r"     => "2(A X C | D | E)"
  "pX\r"     => "2(A (B | X) C | D | E)"
  "d"        => "2(A (B | B #2) C | D | E)"
  "bX\r"     => "2(A B C | D | E | X)"
  "gX\rY\r"  => "2(A 2(B | X | Y) C | D | E)"
  "r\x15X\r" => "2(A X C | D | E)"
  "+"        => "3(A B C | D | E)"
  "-"        => "(A B C | D | E)"
  "x"        => "2(A C | D | E)"
  "\x1b[3~"  => "2(A C | D | E)"
  "[x"       => "2(C | D | E)"
  "]x"       => "2(A | D | E)"
  "wx"       => "2(D | E)"
  "H"        => "2(B A C | D | E)"
  "L"        => "2(A C B | D | E)"
  "J"        => "2(D | A B C | E)"
  "jjK"      => "2(A B C | E | D)"
}

test "Shift and an arrow moves a block" {
  expect after_typing("sA\rsB\r" + each("H", "\x1b[1;2D")).drawing() == "B A"
}

test "a block moves past another block of the same part" {
  expect after_typing("sA\rsA\rsB\rhhLL").drawing() == "A B A"
  expect after_typing("sA\rpA\rpB\rkkJJ").drawing() == "(A | B | A)"
}

test "a key that can't act says why" {
  var tester = after_typing("p")
  expect tester.screen().contains("Draw a block first")
  expect tester.press("sA\rb").text().contains("isn't in a group")
  expect not tester.press("l").text().contains("isn't in a group")
}

test "+ and - change the figures, until the group needs all of its branches or just one" {
  var tester = Tester(design.example())
  tester.press("lll+")
  expect tester.shows_total("20.2% (1 in 4.9)") and tester.shows("8 single failures, 3 pairs")
  tester.press("+")
  expect tester.shows("That group already needs every branch.")
  tester.press("--")
  expect tester.shows_total("1.7% (1 in 58.7)") and tester.shows("3 single failures, 7 pairs")
  tester.press("-")
  expect tester.shows("A group needs at least one branch.")
  tester.press("K")
  expect tester.shows("It can't move that way without changing its connections.")
}

test "the example never replaces a drawing" {
  expect after_typing("e").state.study.design == design.example()
  expect after_typing("sA\re").drawing() == "A"
}

test "nor does it replace what's known about an erased part" {
  var tester = after_typing("sA\ro2%\rx")
  expect not tester.screen().contains("press e")
  tester.state.open_example()
  expect tester.state.study.design.parts.keys() == ["A"]
}

test "groups can't be nested deeper than a file can hold" {
  var tester = Tester(nested("A", 124))
  tester.press("gB\rC\r".repeat(6))
  expect tester.press("gB\rC\r").text().contains("nested that deeply")
  current = tester.state.study.design
  expect Design.from_json(current.to_json()) == current
}

test "nor by a copy, which then leaves no new part behind" {
  var tester = Tester(nested("A C", 127))
  before = copy tester.state.selected
  expect tester.press(each("pX\r", "d")).text().contains("nested that deeply")
  expect tester.state.selected == before

  // The outermost group has room for one more block, but not for a copy of itself.
  expect tester.press("w".repeat(128) + "d").text().contains("nested that deeply")
  expect tester.state.revision == 0 and tester.state.study.design == nested("A C", 127)
}

test "undo and redo bring back the drawing and its report" {
  var tester = after_typing("sA\rpB\rxu")
  expect tester.drawing() == "(A | B)" and tester.failures() == "A+B"
  expect tester.press("uuu").text().contains("nothing to undo")
  tester.press("UU")
  expect tester.drawing() == "(A | B)"
  expect tester.press("sC\rU").text().contains("nothing to redo")
}

test "u goes back through every kind of change, and U forward again" {
  var tester = Tester(Design {}), files: List<Text> = [Design {}.to_json()]
  changes: List<Text> = [
    "e",
    "sA\r",
    "SB\r",
    "L",
    "pC\r",
    "bD\r",
    "+",
    "K",
    "gE\rF\r",
    "nG\r",
    "o2%\r",
    "cP\r",
    "r\x15H\r",
    "d",
    "C",
    "x",
  ]
  for keys in changes {
    tester.press(keys)
    expect not files.has(tester.state.study.design.to_json())
    files.push(tester.state.study.design.to_json())
  }

  for file in reverse files {
    expect tester.state.study.design.to_json() == file
    tester.press("u")
  }

  for file in files {
    expect tester.state.study.design.to_json() == file
    tester.press("U")
  }
}
