import random
import ./notation { drawn, written }
import ./samples { random_chain }

// What's selected after these keys: h, j, k and l are the arrows, [ and ] extend, and w widens.
fn selected_after(keys: Str) -> Text {
  root = drawn("A (B C | D (E | F) | G) H")
  var selection = Selection.first_block(root)
  for key in keys.chars {
    selection = match key {
      'h' => selection.moved(root, :left)
      'j' => selection.moved(root, :down)
      'k' => selection.moved(root, :up)
      'l' => selection.moved(root, :right)
      '[' => selection.extended(root, :left)
      ']' => selection.extended(root, :right)
      else => selection.widened(root)
    }
  }

  written(selection.stages(root))
}

test "left and right follow the wire, into groups and out of them" {
  expect ["", "l", "ll", "lll", "lllh", "ljh"].map(selected_after) == ["A", "B", "C", "H", "C", "A"]
}

test "up and down go from branch to branch" {
  expect ["lj", "llj", "lljj", "lljjj", "ljjk"].map(selected_after) == ["D", "E", "F", "G", "D"]
}

test "the selection stays at an edge" {
  expect ["h", "k", "llll", "ljjj", "["].map(selected_after) == ["A", "A", "H", "G", "A"]
  expect Selection {}.moved([], each(Direction.all)) == Selection {}
}

test "a selection grows along its chain, and then outward" {
  expect ["l]", "l]]", "ll[", "lljw", "lljww"].map(selected_after)
    == ["B C", "B C", "B C", "(E | F)", "D (E | F)"]
  expect selected_after("lwwww") == "A (B C | D (E | F) | G) H"
}

test "the selected parts are listed once each, with a count of their selected blocks" {
  parts = Selection { start: 0, end: 2 }.parts(drawn("B (A | B C) A"))
  expect parts.keys() == ["B", "A", "C"] and parts.values() == [2, 1, 1]
}

test "the arrows reach every block" (seed: u64) {
  var rng = random.new(seed)
  root = random_chain(edit rng)
  var reached: List<Selection> = [Selection.first_block(root)], visited = 0
  while visited < reached.size {
    for direction in Direction.all { reached.push_unique(reached[visited].moved(root, direction)) }
    visited += 1
  }

  expect reached.size == diagram.block_names(root).size
}
