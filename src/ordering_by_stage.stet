// The method `by_stage`, which suits wide voting groups on a few buses.
part of ordering

// Finishes each stage of the main chain before the next. The largest is first, since only that one
// starts with no supplies to remember.
fn blocks_by_stage(drawing: Shape, parts: Parts, edit budget: Budget) -> List<Name> {
  stages = drawing.members.map(stage => blocks_by_supply(stage, parts))
  blocks = stages.sorted_by(names => -names.size).flat_map(names => names)

  // This pays for listing their supplies, as the other method does.
  for name in blocks { _ = paid_lifelines(parts, name, edit budget) }
  blocks
}

// A stage's blocks, with the branches that start on the same supplies together.
fn blocks_by_supply(stage: Shape, parts: Parts) -> List<Name> {
  if stage.is_block() { return [stage.name] }
  branches = stage.members.map(branch => branch.block_names())
  branches.sorted_by(names => supplies_of(parts, names[0])).flat_map(names => names)
}
