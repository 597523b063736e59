// Each of these designs is far too tangled in most orders, though it's simple in a good one.
import random
import ./decisions { Decisions }
import ./design
import ./notation { circled, drawn, random_chain, random_parts }

fn expect_to_be_easy(notation: Str, circles: [(Name, Name)] = []) {
  (drawing, known) = (Shape.of(drawn(notation)), circled(circles))
  var allowed = Budget { steps_left: budget.max_steps / 10 }
  order = parts_in_order(drawing, known, edit allowed)
  _ = Decisions.of(drawing, known, order, edit allowed)
}

// Names whose alphabetical order says nothing about the drawing.
fn scrambled_names(count: Size) -> List<Name> {
  var rng = random.new(1), names = List.filled_by(count, at => "P{at}")
  rng.shuffle(edit names)
  names
}

test "stages that each share parts with the next" {
  names = scrambled_names(102)
  expect_to_be_easy(List.filled_by(100, at => "2({names[at..at + 3].join(" | ")})").join(" "))
}

test "two long strings that share a spare at each stage" {
  names = scrambled_names(225)
  strings =
    [75, 150].map(side => List.filled_by(75, at => "({names[at]} | {names[side + at]})").join(" "))
  expect_to_be_easy("({strings[0]} | {strings[1]})")
}

test "large voting groups on a dozen buses" {
  var rng = random.new(1)
  names = scrambled_names(288)
  groups = names.chunks(32)
    .map(group => "12({group.chunks(2).map(branch => branch.join(" ")).join(" | ")})")
  expect_to_be_easy(groups.join(" "), names.map(name => (name, "Bus {rng.below(12)}")))
}

test "the order has just the parts that the drawing relies on" (seed: u64) {
  var rng = random.new(seed), allowed = Budget {}
  drawing = design.Design { chain: random_chain(edit rng), parts: random_parts(edit rng) }
  expect parts_in_order(Shape.of(drawing.chain), drawing.parts, edit allowed).sorted()
    == drawing.parts_in_use().sorted()
}
