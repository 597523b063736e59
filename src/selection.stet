// What's selected in a drawing, and how the arrow keys move that.
import ./diagram { Group, Name, Stage }

// Into the group at `stage`, and along one of its branches.
pub data Turn { stage: Size, branch: Size }

// The stages `start..end` of the chain that `path` leads to. It's empty only if the drawing is.
pub data Selection { path: List<Turn> = [], start: Size = 0, end: Size = 0 }

pub type Direction = left | right | up | down

pub fn group_at(chain: [Stage], at: Size) -> Group {
  :group(group) = chain[at] else panic("a selection only turns at a group")
  group
}

// What `chain_at` returns, and nothing for a path that leads nowhere.
pub spec fn reached_by(root: [Stage], path: [Turn]) -> [Stage] {
  [turn, ..] = path else return root
  some(:group(group)) = root.get(turn.stage) else return []
  branch = group.branches.get(turn.branch) else return []
  reached_by(branch, path[1..])
}

pub proof fn paths_join(root: [Stage], first: [Turn], rest: [Turn]) {
  claim reached_by(root, first + rest) == reached_by(reached_by(root, first), rest)

  if first is [turn, ..] { paths_join(reached_by(root, [turn]), first[1..], rest) }
}

pub fn chain_at(root: [Stage], path: [Turn]) -> [Stage] {
  claim result == reached_by(root, path)

  [turn, ..] = path else return root
  :group(group) = root[turn.stage] else panic("a selection only turns at a group")
  chain_at(group.branches[turn.branch], path[1..])
}

pub fn Selection.of_stage(path: [Turn], at: Size) -> Selection {
  Selection { path, start: at, end: at + 1 }
}

pub fn Selection.first_block(root: [Stage]) -> Selection {
  if root.is_empty() { Selection {} } else { enter(root, [], 0, :right) }
}

pub fn Selection.stages(self, root: [Stage]) -> [Stage] {
  claim result == reached_by(root, @path)[@start..@end]

  chain_at(root, @path)[@start..@end]
}

// The selected parts, in the order that they're drawn, with how many selected blocks each has.
pub fn Selection.parts(self, root: [Stage]) -> Map<Name, Int> { diagram.times_drawn(@stages(root)) }

pub fn Selection.is_whole_chain(self, root: [Stage]) -> Bool {
  claim result == (@start == 0 and @end == reached_by(root, @path).size)

  @start == 0 and @end == chain_at(root, @path).size
}

// The group that this is inside, and which of its branches.
pub fn Selection.parent(self) -> (Selection, Size)? {
  claim if result is some((outer, branch)) {
    @path == outer.path + [Turn { stage: outer.start, branch }] and outer.end == outer.start + 1
  } else {
    @path.is_empty()
  }

  turn = try @path.last()
  (Selection.of_stage(@path[..@path.size - 1], turn.stage), turn.branch)
}

// The next block that way. If there's none, it stays, and shrinks to one block.
pub fn Selection.moved(self, root: [Stage], direction: Direction) -> Selection {
  if root.is_empty() { return self }
  @neighbor(root, direction) else enter(root, @path, @start, :right)
}

fn Selection.neighbor(self, root: [Stage], direction: Direction) -> Selection? {
  if direction is :left and @start > 0 { return enter(root, @path, @start - 1, direction) }
  if direction is :right and @end < chain_at(root, @path).size {
    return enter(root, @path, @end, direction)
  }

  (outer, branch) = try @parent()
  if direction is :up | :down {
    next = if direction is :up { branch - 1 } else { branch + 1 }
    if group_at(chain_at(root, outer.path), outer.start).branches.get(next) is some(beside) {
      path = outer.path + [Turn { stage: outer.start, branch: next }]
      return enter(root, path, min(@start, beside.size - 1), direction)
    }
  }

  outer.neighbor(root, direction)
}

// The first block that's met on entering a stage in this direction.
fn enter(root: [Stage], path: [Turn], at: Size, direction: Direction) -> Selection {
  :group(group) = chain_at(root, path)[at] else return Selection.of_stage(path, at)
  branch = if direction is :up { group.branches.size - 1 } else { 0 }
  inner = if direction is :left { group.branches[branch].size - 1 } else { 0 }
  enter(root, path + [Turn { stage: at, branch }], inner, direction)
}

// With one more stage of the same chain, if there's one on that side.
pub fn Selection.extended(take self, root: [Stage], direction: Direction) -> Selection {
  if direction is :left and @start > 0 { return Selection { ..self, start: @start - 1 } }
  if direction is :right and @end < chain_at(root, @path).size {
    return Selection { ..self, end: @end + 1 }
  }

  self
}

// The whole branch, or if that's selected already, the group around it.
pub fn Selection.widened(take self, root: [Stage]) -> Selection {
  if @is_whole_chain(root) and @parent() is some((outer, _)) { return outer }
  Selection { path: @path, start: 0, end: chain_at(root, @path).size }
}

// Whether a stage is selected, or is inside a group that is.
pub fn Selection.covers(self, path: [Turn], at: Size) -> Bool {
  if path.size < @path.size or path[..@path.size] != @path { return false }
  stage = if path.get(@path.size) is some(turn) { turn.stage } else { at }
  @start <= stage < @end
}
