// Chooses the order in which the decision diagram asks about parts.
//
// The diagram can double in width for each thing that it has to remember: a group or a chain that
// it's partway through, or a part that it has asked about and will meet again. Each of those is a
// *tie* between some blocks. No one order suits every design, so there are two to try.
part ordering_by_stage, ordering_by_ties

import ./budget { Budget }
import ./diagram { Name }
import ./parts { Parts, lifelines, supplies_of }
import ./shape { Shape }

// `fewest_ties` takes each tie to double the work, which is far out for wide voting groups on a few
// buses: such a group has many counts to remember, and most sets of dead buses end the service at
// once. `by_stage` suits those. Each method has a budget of its own, which README.md gives.
pub table Method | max_steps: Int {
  fewest_ties    | 3_000_000
  by_stage       | 1_500_000
}

// Both methods, with the likelier one first. If that's wrong, it only costs time.
pub fn methods_for(drawing: Shape, parts: Parts) -> [Method; 2] {
  if suits_by_stage(drawing, parts) { [:by_stage, :fewest_ties] } else { [:fewest_ties, :by_stage] }
}

// A dozen buses, and a few to spare.
const few_shared_parts = 16

// Strict groups have to make up more than half of the drawing, since `by_stage` does nothing for
// the rest. It also has to remember every shared part from stage to stage, so there can't be many.
fn suits_by_stage(drawing: Shape, parts: Parts) -> Bool {
  blocks = drawing.block_names()
  strict_branches = drawing.members.filter(is_strict_group).sum(group => group.members.size)
  supplies = Set.of(blocks.flat_map(name => supplies_of(parts, name))).size
  repeats = blocks.size - Set.of(blocks).size
  2 * strict_branches > blocks.size and supplies + repeats <= few_shared_parts
}

// Whether a stage needs at least three quarters of its branches. A few dead buses then stop it, so
// few sets of them have to be remembered. README.md promises figures for such groups.
fn is_strict_group(stage: Shape) -> Bool {
  not stage.is_block() and 4 * stage.needed >= 3 * stage.members.size
}

// Every part that the drawing relies on, with each supply just before the first block that needs
// it.
pub fn Method.order(self, drawing: Shape, parts: Parts, edit budget: Budget) -> List<Name> {
  blocks = match self {
    :fewest_ties => blocks_with_fewest_ties(drawing, parts, edit budget)
    :by_stage => blocks_by_stage(drawing, parts, edit budget)
  }

  Set.of(blocks.flat_map(name => lifelines(parts, name).reversed())).into_list()
}

// So many looks at a tie or a name take about as long as one of the diagram's steps.
const looks_per_step = 20

fn paid_lifelines(parts: Parts, name: Name, edit budget: Budget) -> List<Name> {
  needed = lifelines(parts, name)
  budget.spend(needed.size * needed.size / looks_per_step)  // `lifelines` is quadratic.
  needed
}
