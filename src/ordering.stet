// Chooses the order in which the decision diagram asks about parts.
//
// The diagram can double in width for each thing that it has to remember: a group or a chain that
// it's partway through, or a part that it has asked about and will meet again. Each of those is a
// *tie* between some blocks. No one order suits every design, so there are two to try.
import ./budget { Budget }
import ./diagram { Name }
import ./parts { Parts, lifelines, supplies_of }
import ./shape { Shape }

// `fewest_ties` goes through the blocks, trying to keep few ties open at once. It takes each tie to
// double the work, which is far out for wide voting groups on a few buses: such a group has many
// counts to remember, and most sets of dead buses end the service at once. `by_stage` suits those.
pub table Method | max_steps: Int {
  fewest_ties    | budget.max_steps
  by_stage       | budget.max_steps_by_stage
}

// A dozen buses, and a few to spare.
const few_shared_parts = 16

// Both methods, with the likelier one first. If that's wrong, it only costs time.
pub fn methods_for(drawing: Shape, parts: Parts) -> [Method; 2] {
  blocks = drawing.block_names()
  voters = drawing.members
    .filter(stage => not stage.is_block() and 4 * stage.needed >= 3 * stage.members.size)
    .sum(stage => stage.members.size)
  supplies = Set.of(blocks.flat_map(name => supplies_of(parts, name))).size
  repeats = blocks.size - Set.of(blocks).size
  if 2 * voters > blocks.size and supplies + repeats <= few_shared_parts {
    [:by_stage, :fewest_ties]
  } else {
    [:fewest_ties, :by_stage]
  }
}

type Tie { blocks: List<Size>, is_part: Bool }

// Blocks are known by their positions in `names`.
type Web { names: List<Name>, ties: List<Tie>, ties_of: List<List<Size>> }

// The blocks in some order, and a guess at the size of the diagram that it would make.
type Route { blocks: List<Size> = [], cost: F64 = 0.0 }

// How many blocks of a group are as urgent as one of a shared part. Some designs do best if each
// part is followed into other groups at once, and some if each group is finished first.
const part_weights = [1, 4, 1_000]

// So many looks at a tie or a name take about as long as one of the diagram's steps.
const looks_per_step = 20

// Every part that the drawing relies on, with each supply just before the first block that needs
// it.
pub fn Method.order(self, drawing: Shape, parts: Parts, edit budget: Budget) -> List<Name> {
  blocks = match self {
    :fewest_ties => blocks_with_fewest_ties(drawing, parts, edit budget)
    :by_stage => blocks_by_stage(drawing, parts, edit budget)
  }

  Set.of(blocks.flat_map(name => lifelines(parts, name).reversed())).into_list()
}

// Finishes each stage of the main chain before the next. The largest is first, since only that one
// starts with no supplies to remember.
fn blocks_by_stage(drawing: Shape, parts: Parts, edit budget: Budget) -> List<Name> {
  stages = drawing.members.map(stage => blocks_by_supply(stage, parts))
  blocks = stages.sorted_by(names => -names.size).flat_map(names => names)

  // This pays for listing their supplies, as making a Web does.
  for name in blocks { _ = paid_lifelines(parts, name, edit budget) }
  blocks
}

// A stage's blocks, with the branches that start on the same supplies together.
fn blocks_by_supply(stage: Shape, parts: Parts) -> List<Name> {
  if stage.is_block() { return [stage.name] }
  branches = stage.members.map(branch => branch.block_names())
  branches.sorted_by(names => supplies_of(parts, names[0])).flat_map(names => names)
}

fn paid_lifelines(parts: Parts, name: Name, edit budget: Budget) -> List<Name> {
  needed = lifelines(parts, name)
  budget.spend(needed.size * needed.size / looks_per_step)  // `lifelines` is quadratic.
  needed
}

fn blocks_with_fewest_ties(drawing: Shape, parts: Parts, edit budget: Budget) -> List<Name> {
  web = Web(drawing, parts, edit budget)
  var routes = List<Route>()
  for weight in part_weights { routes.push(web.route(weight, edit budget)) }
  best = routes.min_by(route => route.cost) else panic("there's a route for each weight")
  best.blocks.map(block => web.names[block])
}

fn Web.new(drawing: Shape, parts: Parts, edit budget: Budget) -> Web {
  var web = Web { names: [], ties: [], ties_of: [] }
  web.add_blocks(drawing)

  var dependents = Map<Name, List<Size>>()
  for block, name in web.names {
    for part in paid_lifelines(parts, name, edit budget) {
      dependents.get_or_insert(part, []).push(block)
    }
  }

  // Parts that stop the same blocks are just one thing to remember.
  for blocks in Set.of(dependents.values()) {
    if blocks.size > 1 { web.add_tie(Tie { blocks, is_part: true }) }
  }

  web
}

fn Web.add_blocks(edit self, shape: Shape) {
  if shape.is_block() {
    @names.push(shape.name)
    @ties_of.push([])
    return
  }

  first = @names.size
  for member in shape.members { @add_blocks(member) }
  if shape.members.size > 1 {
    @add_tie(Tie { blocks: List.filled_by(@names.size - first, at => first + at), is_part: false })
  }
}

fn Web.add_tie(edit self, take tie: Tie) {
  for block in tie.blocks { @ties_of[block].push(@ties.size) }
  @ties.push(tie)
}

// Each turn takes the open tie that's nearest to closing, and of its blocks the one that does most
// to close the others.
fn Web.route(self, part_weight: Int, edit budget: Budget) -> Route {
  var route = Route {}, open = Set<Size>(), is_done = List.filled(@names.size, false)
  var left = @ties.map(tie => tie.blocks.size)
  for _ in @names {
    urgent = open.keys().min_by(tie => left[tie] * if @ties[tie].is_part { part_weight } else { 1 })
    choices: List<Size> = if urgent is some(tie) {
      @ties[tie].blocks.filter(block => not is_done[block])
    } else {
      [0]
    }

    budget.spend((open.size + choices.sum(block => @ties_of[block].size)) / looks_per_step)
    block = choices.max_by(choice => @pull(choice, left)) else panic("an open tie has a block left")
    is_done[block] = true
    for tie in @ties_of[block] {
      left[tie] -= 1
      if left[tie] == 0 { open.swap_remove(tie) } else { open.add(tie) }
    }

    route.blocks.push(block)
    route.cost += F64(2).powi(open.size)
  }

  route
}

// How near this block's open ties are to closing. `left` has the blocks that remain in each tie.
fn Web.pull(self, block: Size, left: [Int]) -> F64 {
  var pull = 0.0
  for tie in @ties_of[block] {
    if left[tie] < @ties[tie].blocks.size { pull += 1.0 / F64(left[tie]) }
  }

  pull
}
