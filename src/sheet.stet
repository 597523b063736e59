// The changes that can be made to a drawing, each of which acts on what's selected.
import ./diagram { Chain, Group, Name, Stage }
import ./selection { Direction, Selection, Turn, chain_at, group_at, reached_by }
import ./service { fail_alike }

pub data Sheet { root: Chain, selected: Selection }

pub table Refusal | message: Str {
  nothing_drawn   | "Draw a block first, with s."
  not_in_group    | "That isn't in a group. Make one with p or g."
  needs_one       | "A group needs at least one branch."
  needs_all       | "That group already needs every branch."
  no_room         | "It can't move that way without changing its connections."
}

// The drawing with another chain in place of the one that `path` leads to.
fn with_chain(root: [Stage], path: [Turn], take chain: Chain) -> Chain {
  claim if fail_alike(chain, reached_by(root, path)) { fail_alike(result, root) }

  [turn, ..] = path else return chain
  group = group_at(root, turn.stage)
  var branches = copy group.branches, changed = copy root
  branches[turn.branch] = with_chain(group.branches[turn.branch], path[1..], chain)
  changed[turn.stage] = :group(Group { needed: group.needed, branches })
  changed
}

// Puts these stages in place of the selection, and selects them.
fn Sheet.replace(edit self, stages: [Stage]) {
  chain = chain_at(@root, @selected.path)
  spliced = chain[..@selected.start] + stages + chain[@selected.end..]
  @root = with_chain(@root, @selected.path, spliced)
  @selected.end = @selected.start + stages.size
}

// Puts a group in place of the selection, and selects the start of one of its branches.
fn Sheet.replace_by_group(edit self, take group: Group, branch: Size) {
  @replace([:group(group)])
  @selected = Selection.of_stage(@selected.path + [Turn { stage: @selected.start, branch }], 0)
}

pub fn Sheet.stages(self) -> [Stage] { @selected.stages(@root) }

pub fn Sheet.add_after(edit self, name: Name) {
  @selected.start = @selected.end
  @replace([:block(name)])
}

pub fn Sheet.add_before(edit self, name: Name) {
  @selected.end = @selected.start
  @replace([:block(name)])
}

// Makes the selection one block, of this part.
pub fn Sheet.substitute(edit self, name: Name) { @replace([:block(name)]) }

// Draws a spare beside the selection. If that's a group of plain spares already, or a whole branch
// of one, the new spare joins that group.
pub fn Sheet.add_spare(edit self, name: Name) {
  if @root.is_empty() { fail Refusal.nothing_drawn }
  joins = match @stages() {
    [:group(group)] => group.needed == 1
    else =>
      @selected.is_whole_chain(@root) and @nearest_group() is some((_, outer)) and outer.needed == 1
  }

  if joins { return @add_branch(name) }

  // allow(slow-guard): it looks at one group, once for each edit.
  @replace_by_group(Group { needed: 1, branches: [copy @stages(), [:block(name)]] }, 1)
}

// Makes the selection the first of three branches, of which two must survive.
pub fn Sheet.make_two_of_three(edit self, second: Name, third: Name) {
  if @root.is_empty() { fail Refusal.nothing_drawn }
  branches: List<Chain> = [copy @stages(), [:block(second)], [:block(third)]]

  // allow(slow-guard): it looks at one group, once for each edit.
  @replace_by_group(Group { needed: 2, branches }, 2)
}

// The group that's selected, or else the one around the selection, and where it is.
pub fn Sheet.nearest_group(self) -> (Selection, Group)? {
  if @stages() is [:group(group)] { return (@selected, group) }
  (outer, _) = try @selected.parent()
  (outer, group_at(chain_at(@root, outer.path), outer.start))
}

// Adds a branch to the nearest group, which needs as many as it did.
pub fn Sheet.add_branch(edit self, name: Name) {
  (place, group) = @nearest_group() else fail Refusal.not_in_group
  @selected = place
  added: Chain = [:block(name)]

  // allow(slow-guard): it looks at one group, once for each edit.
  @replace_by_group(Group { ..group, branches: group.branches + [added] }, group.branches.size)
}

// Changes how many of the nearest group's branches must survive.
pub fn Sheet.change_needed(edit self, change: Int) {
  (place, group) = @nearest_group() else fail Refusal.not_in_group
  needed = group.needed + change
  if needed < 1 { fail Refusal.needs_one }
  if needed > group.branches.size { fail Refusal.needs_all }

  inside = replace(edit @selected, place)
  @replace([:group(Group { ..group, needed })])
  @selected = inside
}

// Erasing all of a branch takes it out of its group, and doesn't leave a wire that can't fail. A
// group that's left with one branch becomes that branch.
pub fn Sheet.erase(edit self) {
  if @root.is_empty() { fail Refusal.nothing_drawn }
  if @selected.is_whole_chain(@root) and @selected.parent() is some((outer, branch)) {
    group = group_at(chain_at(@root, outer.path), outer.start)
    branches = group.branches[..branch] + group.branches[branch + 1..]
    @selected = outer
    if branches.size == 1 { return @replace(branches[0]) }
    needed = min(group.needed, branches.size)

    // allow(slow-guard): it looks at one group, once for each edit.
    return @replace_by_group(Group { needed, branches }, max(branch - 1, 0))
  }

  @replace([])
  if not @root.is_empty() {
    @selected = Selection.of_stage(@selected.path, max(@selected.start - 1, 0))
  }
}

// Moves the selection along its chain, or moves its branch up or down its group.
pub fn Sheet.shift(edit self, direction: Direction) {
  claim fail_alike(@root, old @root)

  match direction {
    :left | :right => @shift_along(direction is :right)
    :up | :down => @shift_branch(direction is :down)
  }
}

fn Sheet.shift_along(edit self, is_forward: Bool) {
  claim fail_alike(@root, old @root)

  Selection { path, start, end } = copy @selected
  chain = chain_at(@root, path)
  if is_forward and end < chain.size {
    @root = with_chain(@root, path, exchanged(chain, start, end, end + 1))
    @selected = Selection { path, start: start + 1, end: end + 1 }
  } else if not is_forward and start > 0 {
    @root = with_chain(@root, path, exchanged(chain, start - 1, start, end))
    @selected = Selection { path, start: start - 1, end: end - 1 }
  } else {
    fail Refusal.no_room
  }
}

// The chain with the runs `start..middle` and `middle..end` in the other order.
fn exchanged(chain: [Stage], start: Size, middle: Size, end: Size) -> Chain {
  claim fail_alike(result, chain)

  chain[..start] + chain[middle..end] + chain[start..middle] + chain[end..]
}

fn Sheet.shift_branch(edit self, is_down: Bool) {
  claim fail_alike(@root, old @root)

  (outer, branch) = @selected.parent() else fail Refusal.no_room
  var chain = copy chain_at(@root, outer.path)
  group = group_at(chain, outer.start)
  other = if is_down { branch + 1 } else { branch - 1 }
  if not (0 <= other < group.branches.size) { fail Refusal.no_room }

  var branches = copy group.branches
  branches.swap(branch, other)
  chain[outer.start] = :group(Group { needed: group.needed, branches })
  @root = with_chain(@root, outer.path, chain)
  @selected.path[outer.path.size].branch = other
}
