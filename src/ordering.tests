// Each of these designs is far too tangled in most orders, though it's simple in a good one.
import random
import ./decisions { Decisions }
import ./notation { circled, drawn }
import ./samples { Bank, on_buses, random_banks, random_design }

fn expect_first_try_within(steps_left: Int, drawing: Shape, known: Parts) {
  var allowed = Budget { steps_left }
  order = methods_for(drawing, known)[0].order(drawing, known, edit allowed)
  _ = Decisions.of(drawing, known, order, edit allowed)
}

fn expect_to_be_easy(notation: Str, circles: [(Name, Name)] = []) {
  expect_first_try_within(
    Method.fewest_ties.max_steps / 10,
    Shape.of(drawn(notation)),
    circled(circles),
  )
}

// Names whose alphabetical order says nothing about the drawing.
fn scrambled_names(count: Size) -> List<Name> {
  var rng = random.new(1), names = List.filled_by(count, at => "P{at}")
  rng.shuffle(edit names)
  names
}

test "stages that each share parts with the next" {
  names = scrambled_names(102)
  expect_to_be_easy(List.filled_by(100, at => "2({names[at..at + 3].join(" | ")})").join(" "))
}

test "two long strings that share a spare at each stage" {
  names = scrambled_names(225)
  strings =
    [75, 150].map(side => List.filled_by(75, at => "({names[at]} | {names[side + at]})").join(" "))
  expect_to_be_easy("({strings[0]} | {strings[1]})")
}

test "large voting groups on a dozen buses" {
  var rng = random.new(1)
  names = scrambled_names(288)
  groups = names.chunks(32)
    .map(group => "12({group.chunks(2).map(branch => branch.join(" ")).join(" | ")})")
  expect_to_be_easy(groups.join(" "), names.map(name => (name, "Bus {rng.below(12)}")))
}

test "the order has just the parts that the drawing relies on" (seed: u64) {
  var rng = random.new(seed), allowed = Budget { steps_left: Method.fewest_ties.max_steps }
  drawing = random_design(edit rng)
  expect each(Method.all).order(Shape.of(drawing.chain), drawing.parts, edit allowed).sorted()
    == drawing.parts_in_use().sorted()
}

// A million steps take about a tenth of a second.
fn expect_to_be_quick(banks: [Bank]) {
  drawing = on_buses(banks, has_battery: true)
  expect_first_try_within(1_000_000, Shape.of(drawing.chain), drawing.parts)
}

test "voting groups on a dozen buses are worked out at the first try" (seed: u64) {
  set_time_limit(120s)
  var rng = random.new(seed)
  expect_to_be_quick(random_banks(edit rng))
}

test "so are the costliest that were found" {
  sizes: List<Size> = each([144, 144, 12], [96, 96, 96, 12], [12, 288], [300])
  expect_to_be_quick(sizes.map(size => Bank { needed: size - size / 4, size }))
}
