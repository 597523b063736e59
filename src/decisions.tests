import random
import ./budget { TooTangled }
import ./design { Design }
import ./diagram { Stage }
import ./model
import ./notation { drawn }
import ./ordering { Method }
import ./samples { random_design, some_names }

const largest_budget = Method.fewest_ties.max_steps

fn decided(
  chain: [Stage],
  known: Parts,
  order: [Name],
  steps_left: Int = largest_budget,
) -> Decisions {
  var allowed = Budget { steps_left }
  Decisions.of(Shape.of(chain), known, order, edit allowed)
}

fn Decisions.ends_service(self, failed: [Name]) -> Bool {
  var id = @start
  while id > goes_on {
    node = @nodes[id]
    id = if failed.has(@order[node.part]) { node.if_fails } else { node.if_works }
    expect @nodes[id].part > node.part
  }

  id == ends
}

test "in any order of asking, it answers any number of failures as the model does" (seed: u64) {
  var rng = random.new(seed), order = copy some_names
  Design { chain, parts: known } = random_design(edit rng)
  rng.shuffle(edit order)
  decisions = decided(chain, known, order)
  for _ in 0..50 {
    out_of = 2 + rng.below(4)
    failed = some_names.filter(_ => rng.below(out_of) == 0)
    expect decisions.ends_service(failed) == model.ends_service(chain, known, failed)
  }
}

test "it gives up when its steps run out" {
  chain = drawn("2(A | B | C) (A | D)")
  fixed = some_names.size * steps_per_part
  expect decided(chain, Parts(), some_names, fixed + 100).ends_service(["A", "D"])
  expect decided(chain, Parts(), some_names, fixed + 10) fails TooTangled {}
}

test "the longest path that the budget allows fits the stack" {
  names = List.filled_by(largest_budget / steps_per_part - 500, at => "P{at.zero_pad(5)}")
  decisions = decided(drawn("({names[1..].join(" ")} | P00000)"), Parts(), names.reversed())
  expect decisions.ends_service(["P00000", "P00007"]) and not decisions.ends_service(["P00007"])
}
