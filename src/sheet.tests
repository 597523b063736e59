import random
import ./design { Design }
import ./notation { drawn, written }
import ./report
import ./risk { Risk }
import ./samples { random_chain, random_design }
import ./shape { Shape }

// h, j, k and l are the arrows, and their capitals move what's selected. New blocks are X and Y,
// and P draws a longer spare.
fn Sheet.press(edit self, key: Char) {
  match key {
    'h' => @selected = @selected.moved(@root, :left)
    'j' => @selected = @selected.moved(@root, :down)
    'k' => @selected = @selected.moved(@root, :up)
    'l' => @selected = @selected.moved(@root, :right)
    ']' => @selected = @selected.extended(@root, :right)
    'w' => @selected = @selected.widened(@root)
    'H' => @shift(:left)
    'J' => @shift(:down)
    'K' => @shift(:up)
    'L' => @shift(:right)
    's' => @add_after("X")
    'S' => @add_before("X")
    'n' => @substitute("X")
    'p' => @add_spare(drawn("X"))
    'P' => @add_spare(drawn("X (Y | Z)"))
    'g' => @make_two_of_three("X", "Y")
    'b' => @add_branch(drawn("X"))
    '+' => @change_needed(1)
    '-' => @change_needed(-1)
    else => @erase()
  }
}

fn sheet_of(take root: Chain) -> Sheet { Sheet { selected: Selection.first_block(root), root } }

// The drawing after these keys, and then what's selected.
fn after(notation: Str, keys: Str) -> Text {
  var sheet = sheet_of(drawn(notation))
  for key in keys.chars { sheet.press(key) }
  "{written(sheet.root)}: {written(sheet.stages())}"
}

test "blocks are drawn in series" {
  expect after("", each("s", "S")) == "X: X"
  expect after("A B", "s") == "A X B: X"
  expect after("(A | B)", "jS") == "(A | X B): X"
  expect after("(A | B)", "ws") == "(A | B) X: X"
  expect after("A B", "ln") == "A X: X"
}

test "a spare goes beside whatever is selected" {
  expect after("A B C", "lp") == "A (B | X) C: X"
  expect after("A B C", "]p") == "(A B | X) C: X"
  expect after("(A B | C)", "p") == "((A | X) B | C): X"
  expect after("(A | B)", each("p", "wp")) == "(A | B | X): X"
  expect after("", "p") fails Refusal.nothing_drawn
}

test "a spare can be a whole chain, and all of it is then selected" {
  expect after("A B", "P") == "(A | X (Y | Z)) B: X (Y | Z)"
  expect after("(A | B)", each("P", "wP")) == "(A | B | X (Y | Z)): X (Y | Z)"
}

test "a spare for one of three voters isn't a fourth voter" {
  expect after("2(A | B | C)", "p") == "2((A | X) | B | C): X"
  expect after("2(A | B | C)", "wp") == "(2(A | B | C) | X): X"
  expect after("2(A | B | C)", "b") == "2(A | B | C | X): X"
}

test "a group needs between one branch and all of them" {
  expect after("A B", "g") == "2(A | X | Y) B: Y"
  expect after("2(A | B | C)", "j+") == "3(A | B | C): B"
  expect after("2(A | B | C)", "++") fails Refusal.needs_all
  expect after("2(A | B | C)", "--") fails Refusal.needs_one
  expect after("A", each("+", "b")) fails Refusal.not_in_group
}

test "erasing a spare leaves no bare wire" {
  expect after("A (B C | D)", "ljx") == "A B C: B C"
  expect after("A (B C | D)", "lx") == "A (C | D): C"
  expect after("2(A | B | C)", "x") == "2(B | C): B"
  expect after("3(A | B | C)", "jjx") == "2(A | B): B"
  expect after("A", "x") == ": "
}

test "blocks move along their chain, and branches up and down their group" {
  expect after("A B (C | D)", "]L") == "(C | D) A B: A B"
  expect after("A B", "lH") == "B A: B"
  expect after("(A B | C)", "lJ") == "(C | A B): B"
  expect after("(A B | C) D", each("H", "K", "lL", "jJ", "llK")) fails Refusal.no_room
}

test "moving blocks never changes the report" (seed: u64) {
  var rng = random.new(seed)
  Design { chain: start, parts: known } = random_design(edit rng)
  var sheet = sheet_of(start)
  before = report.findings(sheet.root, known)
  keys = "hjkll]wHJKLHJKL".char_list()
  for _ in 0..30 {
    sheet.press(keys[rng.below(keys.size)]) catch _ {}
  }

  expect report.findings(sheet.root, known) == before
  expect Shape.of(sheet.root) == Shape.of(start)
  expect Risk.of(sheet.root, known) == Risk.of(start, known)
}

test "something is always selected, and a refusal changes nothing" (seed: u64) {
  var rng = random.new(seed), sheet = sheet_of(random_chain(edit rng, 1))
  keys = "hjkl]wHJKLsSnpPgb+-xxx".char_list()
  for _ in 0..40 {
    before = copy sheet
    sheet.press(keys[rng.below(keys.size)]) catch _ { expect sheet == before }
    expect sheet.stages().is_empty() == sheet.root.is_empty()
  }
}
