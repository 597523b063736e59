// The method `fewest_ties`, which goes through the blocks, trying to keep few ties open at once.
part of ordering

type Tie { blocks: List<Size>, is_part: Bool }

// Blocks are known by their positions in `names`.
type Web { names: List<Name>, ties: List<Tie>, ties_of: List<List<Size>> }

// The blocks in some order, and a guess at the size of the diagram that it would make.
type Route { blocks: List<Size> = [], cost: F64 = 0.0 }

// How many blocks of a group are as urgent as one of a shared part. Some designs do best if each
// part is followed into other groups at once, and some if each group is finished first.
const part_weights = [1, 4, 1_000]

fn blocks_with_fewest_ties(drawing: Shape, parts: Parts, edit budget: Budget) -> List<Name> {
  web = Web(drawing, parts, edit budget)
  var routes = List<Route>()
  for weight in part_weights { routes.push(web.route(weight, edit budget)) }
  best = routes.min_by(route => route.cost) else panic("there's a route for each weight")
  best.blocks.map(block => web.names[block])
}

fn Web.new(drawing: Shape, parts: Parts, edit budget: Budget) -> Web {
  var web = Web { names: [], ties: [], ties_of: [] }
  web.add_blocks(drawing)

  var dependents = Map<Name, List<Size>>()
  for block, name in web.names {
    for part in paid_lifelines(parts, name, edit budget) {
      dependents.get_or_insert(part, []).push(block)
    }
  }

  // Parts that stop the same blocks are just one thing to remember.
  for blocks in Set.of(dependents.values()) {
    if blocks.size > 1 { web.add_tie(Tie { blocks, is_part: true }) }
  }

  web
}

fn Web.add_blocks(edit self, shape: Shape) {
  if shape.is_block() {
    @names.push(shape.name)
    @ties_of.push([])
    return
  }

  first = @names.size
  for member in shape.members { @add_blocks(member) }
  if shape.members.size > 1 {
    @add_tie(Tie { blocks: List.filled_by(@names.size - first, at => first + at), is_part: false })
  }
}

fn Web.add_tie(edit self, take tie: Tie) {
  for block in tie.blocks { @ties_of[block].push(@ties.size) }
  @ties.push(tie)
}

// Each turn takes the open tie that's nearest to closing, and of its blocks the one that does most
// to close the others.
fn Web.route(self, part_weight: Int, edit budget: Budget) -> Route {
  var route = Route {}, open = Set<Size>(), is_done = List.filled(@names.size, false)
  var left = @ties.map(tie => tie.blocks.size)
  for _ in @names {
    urgent = open.keys().min_by(tie => left[tie] * if @ties[tie].is_part { part_weight } else { 1 })
    choices: List<Size> = if urgent is some(tie) {
      @ties[tie].blocks.filter(block => not is_done[block])
    } else {
      [0]
    }

    budget.spend((open.size + choices.sum(block => @ties_of[block].size)) / looks_per_step)
    block = choices.max_by(choice => @pull(choice, left)) else panic("an open tie has a block left")
    is_done[block] = true
    for tie in @ties_of[block] {
      left[tie] -= 1
      if left[tie] == 0 { open.swap_remove(tie) } else { open.add(tie) }
    }

    route.blocks.push(block)
    route.cost += F64(2).powi(open.size)
  }

  route
}

// How near this block's open ties are to closing. `left` has the blocks that remain in each tie.
fn Web.pull(self, block: Size, left: [Int]) -> F64 {
  var pull = 0.0
  for tie in @ties_of[block] {
    if left[tie] < @ties[tie].blocks.size { pull += 1.0 / F64(left[tie]) }
  }

  pull
}
