// The changes that can be made to a drawing, each of which acts on what's selected.
import ./diagram { Chain, Group, Name, Stage }
import ./parts { Parts }
import ./selection { Direction, Selection, Turn, chain_at, group_at, reached_by }
import ./service { carries, fail_alike, is_no_safer, outlasts }

pub data Sheet { root: Chain, selected: Selection }

pub table Refusal | message: Str {
  nothing_drawn   | "Draw a block first, with s."
  not_in_group    | "That isn't in a group. Make one with p or g."
  needs_one       | "A group needs at least one branch."
  needs_all       | "That group already needs every branch."
  no_room         | "It can't move that way without changing its connections."
}

// Whether `now` is the drawing `was` with `chain` at the end of `path`, and no other change.
spec fn is_redrawn(now: [Stage], was: [Stage], path: [Turn], chain: [Stage]) -> Bool {
  [turn, ..] = path else return now == chain
  (some(:group(after)), some(:group(before))) =
    (now.get(turn.stage), was.get(turn.stage)) else return false
  (some(inner), some(inner_was)) =
    (after.branches.get(turn.branch), before.branches.get(turn.branch)) else return false
  now == was.with_item_at(turn.stage, now[turn.stage])
    and after.needed == before.needed
    and after.branches == before.branches.with_item_at(turn.branch, inner)
    and is_redrawn(inner, inner_was, path[1..], chain)
}

// Whether `now` is `was` with these stages in that place, and no other change.
spec fn is_replaced(now: [Stage], was: [Stage], place: Selection, stages: [Stage]) -> Bool {
  chain = reached_by(was, place.path)
  place.start <= chain.size
    and place.end <= chain.size
    and is_redrawn(now, was, place.path, chain[..place.start] + stages + chain[place.end..])
}

// The same, for one group that needs so many of these branches.
spec fn is_regrouped(
  now: [Stage],
  was: [Stage],
  place: Selection,
  needed: Int,
  branches: [Chain],
) -> Bool {
  reached_by(now, place.path).get(place.start) is some(stage)
    and stage is :group(group)
    and group.needed == needed
    and group.branches == branches
    and is_replaced(now, was, place, [stage])
}

// The harm that an edit could do is to make the drawing look safer than it is.
spec fn hides_nothing(now: [Stage], was: [Stage]) -> Bool {
  every parts: Parts, a: Name, b: Name { is_no_safer(now, was, parts, a, b) }
}

// A spare never ends the service, and saves nothing from a failure that stops the spare too.
spec fn is_only_a_spare(now: [Stage], was: [Stage], spare: [Stage]) -> Bool {
  every parts: Parts, a: Name, b: Name {
    is_no_safer(was, now, parts, a, b)
      and (carries(spare, parts, a, b) or is_no_safer(now, was, parts, a, b))
  }
}

// Whether a drawing gets safer only where the piece that changed does, and likewise less safe.
spec fn passes_on(now: [Stage], was: [Stage], piece: [Stage], piece_was: [Stage]) -> Bool {
  every parts: Parts, a: Name, b: Name {
    (not is_no_safer(piece, piece_was, parts, a, b) or is_no_safer(now, was, parts, a, b))
      and (not is_no_safer(piece_was, piece, parts, a, b) or is_no_safer(was, now, parts, a, b))
  }
}

// The drawing with another chain in place of the one that `path` leads to.
fn with_chain(root: [Stage], path: [Turn], take chain: Chain) -> Chain {
  claim if fail_alike(chain, reached_by(root, path)) { fail_alike(result, root) }
  claim is_redrawn(result, root, path, chain) and reached_by(result, path) == chain
  claim passes_on(result, root, chain, reached_by(root, path))
  claim if outlasts(chain, reached_by(root, path)) { outlasts(result, root) }

  [turn, ..] = path else return chain
  group = group_at(root, turn.stage)
  var branches = copy group.branches, changed = copy root
  branches[turn.branch] = with_chain(group.branches[turn.branch], path[1..], chain)
  changed[turn.stage] = :group(Group { needed: group.needed, branches })
  changed
}

// Puts these stages in place of the selection, and selects them.
fn Sheet.replace(edit self, stages: [Stage]) {
  claim is_replaced(@root, old @root, old @selected, stages)
  claim @selected == Selection { ..old @selected, end: @selected.end }
  claim if (old self).stages() returns gone { passes_on(@root, old @root, stages, gone) }
  claim if (old self).stages() returns gone and outlasts(stages, gone) {
    outlasts(@root, old @root)
  }

  chain = chain_at(@root, @selected.path)
  spliced = chain[..@selected.start] + stages + chain[@selected.end..]
  @root = with_chain(@root, @selected.path, spliced)
  @selected.end = @selected.start + stages.size
}

// Puts a group in place of the selection, and selects the start of one of its branches.
fn Sheet.replace_by_group(edit self, take group: Group, branch: Size) {
  claim is_regrouped(@root, old @root, old @selected, group.needed, group.branches)
  claim @selected.start == 0
    and if group.branches.get(branch) is some(entered) {
      reached_by(@root, @selected.path) == entered
    }

  claim if (old self).stages() returns gone { passes_on(@root, old @root, [:group(group)], gone) }
  claim if (old self).stages() returns gone and outlasts([:group(group)], gone) {
    outlasts(@root, old @root)
  }

  @replace([:group(group)])
  proof selection.paths_join(@root, @selected.path, [Turn { stage: @selected.start, branch }])
  @selected = Selection.of_stage(@selected.path + [Turn { stage: @selected.start, branch }], 0)
}

pub fn Sheet.stages(self) -> [Stage] { @selected.stages(@root) }

spec fn Sheet.selects_all_of(self, branch: [Stage]) -> Bool {
  reached_by(@root, @selected.path) == branch
    and @selected.start == 0
    and @selected.end == branch.size
}

pub fn Sheet.add_after(edit self, name: Name) {
  claim is_replaced(@root, old @root, Selection { ..old @selected, start: old @selected.end }, [
    :block(name),
  ])

  claim hides_nothing(@root, old @root)

  @selected.start = @selected.end
  @replace([:block(name)])
}

pub fn Sheet.add_before(edit self, name: Name) {
  claim is_replaced(@root, old @root, Selection { ..old @selected, end: old @selected.start }, [
    :block(name),
  ])

  claim hides_nothing(@root, old @root)

  @selected.end = @selected.start
  @replace([:block(name)])
}

// Makes the selection one block, of this part.
pub fn Sheet.substitute(edit self, name: Name) {
  claim is_replaced(@root, old @root, old @selected, [:block(name)])

  @replace([:block(name)])
}

// Draws a spare branch beside the selection, and selects all of it. If the selection is a group of
// plain spares already, or a whole branch of one, the new spare joins that group.
pub fn Sheet.add_spare(edit self, spare: Chain) {
  claim fails == (old @root).is_empty()
  claim if succeeds {
    is_regrouped(@root, old @root, old @selected, 1, [(old self).stages(), spare])
      or ((old self).nearest_group() is some((place, group))
        and group.needed == 1
        and (place == old @selected or (old @selected).is_whole_chain(old @root))
        and is_regrouped(@root, old @root, place, 1, group.branches + [spare]))
  }

  claim is_only_a_spare(@root, old @root, spare) and outlasts(@root, old @root)
  claim if succeeds { @selects_all_of(spare) }

  if @root.is_empty() { fail Refusal.nothing_drawn }
  joins = match @stages() {
    [:group(group)] => group.needed == 1
    else =>
      @selected.is_whole_chain(@root) and @nearest_group() is some((_, outer)) and outer.needed == 1
  }

  if joins { return @add_branch(spare) }

  // allow(slow-guard): it looks at one group, once for each edit.
  paired = Group { needed: 1, branches: [copy @stages(), spare] }
  prove is_only_a_spare([:group(paired)], @stages(), spare)
  @replace_by_group(paired, 1)
  @selected.end = spare.size
}

// Makes the selection the first of three branches, of which two must survive.
pub fn Sheet.make_two_of_three(edit self, second: Name, third: Name) {
  claim fails == (old @root).is_empty()
  claim if succeeds {
    is_regrouped(@root, old @root, old @selected, 2, [
      (old self).stages(),
      [:block(second)],
      [:block(third)],
    ])
  }

  if @root.is_empty() { fail Refusal.nothing_drawn }
  branches: List<Chain> = [copy @stages(), [:block(second)], [:block(third)]]

  // allow(slow-guard): it looks at one group, once for each edit.
  @replace_by_group(Group { needed: 2, branches }, 2)
}

// The group that's selected, or else the one around the selection, and where it is.
pub fn Sheet.nearest_group(self) -> (Selection, Group)? {
  claim if result is some((place, group)) {
    reached_by(@root, place.path).get(place.start) == :group(group)
      and place.end == place.start + 1
      and if @stages() is [:group(_)] {
        place == @selected
      } else {
        @selected.parent() is some((outer, _)) and place == outer
      }
  } else {
    @selected.path.is_empty() and @stages() is not [:group(_)]
  }

  if @stages() is [:group(group)] { return (@selected, group) }
  (outer, _) = try @selected.parent()
  (outer, group_at(chain_at(@root, outer.path), outer.start))
}

// Adds a branch to the nearest group, which needs as many as it did, and selects all of the branch.
pub fn Sheet.add_branch(edit self, spare: Chain) {
  claim if (old self).nearest_group() is some((place, group)) {
    succeeds and is_regrouped(@root, old @root, place, group.needed, group.branches + [spare])
  } else {
    fails
  }

  claim is_only_a_spare(@root, old @root, spare) and outlasts(@root, old @root)
  claim if succeeds { @selects_all_of(spare) }

  (place, group) = @nearest_group() else fail Refusal.not_in_group
  @selected = place

  // allow(slow-guard): it looks at one group, once for each edit.
  larger = Group { ..group, branches: group.branches + [spare] }
  prove is_only_a_spare([:group(larger)], [:group(group)], spare)
  @replace_by_group(larger, group.branches.size)
  @selected.end = spare.size
}

// Changes how many of the nearest group's branches must survive.
pub fn Sheet.change_needed(edit self, change: Int) {
  claim if (old self).nearest_group() is some((place, group))
      and 1 <= group.needed + change <= group.branches.size {
    succeeds and is_regrouped(@root, old @root, place, group.needed + change, group.branches)
  } else {
    fails
  }

  (place, group) = @nearest_group() else fail Refusal.not_in_group
  needed = group.needed + change
  if needed < 1 { fail Refusal.needs_one }
  if needed > group.branches.size { fail Refusal.needs_all }

  inside = replace(edit @selected, place)
  @replace([:group(Group { ..group, needed })])
  @selected = inside
}

spec fn is_erased(now: [Stage], was: [Stage], place: Selection) -> Bool {
  is_whole = place.start == 0 and place.end == reached_by(was, place.path).size
  if not is_whole or place.path.is_empty() { return is_replaced(now, was, place, []) }
  some((outer, branch)) = place.parent() else return false
  some(:group(group)) = reached_by(was, outer.path).get(outer.start) else return false
  if branch >= group.branches.size { return false }
  left = group.branches.without(branch)
  if left is [only] {
    is_replaced(now, was, outer, only)
  } else {
    is_regrouped(now, was, outer, min(group.needed, left.size), left)
  }
}

spec fn is_spare_branch(root: [Stage], place: Selection) -> Bool {
  place.start == 0
    and place.end == reached_by(root, place.path).size
    and place.path.last() is some(turn)
    and reached_by(root, place.path[..place.path.size - 1]).get(turn.stage) is some(:group(group))
    and group.needed < group.branches.size
}

// Erasing all of a branch takes it out of its group, and doesn't leave a wire that can't fail. A
// group that's left with one branch becomes that branch.
pub fn Sheet.erase(edit self) {
  claim fails == (old @root).is_empty()
  claim if succeeds { is_erased(@root, old @root, old @selected) }

  // Erasing a branch that the group could spare never makes the drawing look safer.
  claim if is_spare_branch(old @root, old @selected) { hides_nothing(@root, old @root) }

  if @root.is_empty() { fail Refusal.nothing_drawn }
  if @selected.is_whole_chain(@root) and @selected.parent() is some((outer, branch)) {
    group = group_at(chain_at(@root, outer.path), outer.start)
    branches = group.branches[..branch] + group.branches[branch + 1..]
    @selected = outer
    if branches.size == 1 { return @replace(branches[0]) }
    needed = min(group.needed, branches.size)

    // allow(slow-guard): it looks at one group, once for each edit.
    return @replace_by_group(Group { needed, branches }, max(branch - 1, 0))
  }

  @replace([])
  if not @root.is_empty() {
    @selected = Selection.of_stage(@selected.path, max(@selected.start - 1, 0))
  }
}

// Whether there's a stage beside the selection, or a branch beside its branch, to move past.
spec fn Sheet.has_room(self, direction: Direction) -> Bool {
  match direction {
    :left => @selected.start > 0
    :right => @selected.end < reached_by(@root, @selected.path).size
    :up | :down => @selected.parent() is some((outer, branch))
      and reached_by(@root, outer.path).get(outer.start) is some(:group(group))
      and group.branches.get(if direction is :up { branch - 1 } else { branch + 1 }) is not none
  }
}

// Whether the blocks that were selected still are, and in the next place along their chain.
spec fn Sheet.is_moved_along(self, was: Sheet, is_forward: Bool) -> Bool {
  step = if is_forward { 1 } else { -1 }
  @selected.path == was.selected.path
    and @selected.start == was.selected.start + step
    and @selected.end == was.selected.end + step
    and every at in was.selected.start..was.selected.end {
      reached_by(@root, @selected.path).get(at + step)
        == reached_by(was.root, @selected.path).get(at)
    }
}

// Whether the branch that holds the selection has changed places with the next one.
spec fn Sheet.is_moved_across(self, was: Sheet, is_down: Bool) -> Bool {
  some((outer, branch)) = was.selected.parent() else return false
  some(:group(before)) = reached_by(was.root, outer.path).get(outer.start) else return false
  some(:group(after)) = reached_by(@root, outer.path).get(outer.start) else return false
  other = if is_down { branch + 1 } else { branch - 1 }
  after.branches.get(other) == before.branches.get(branch)
    and after.branches.get(branch) == before.branches.get(other)
    and @selected.path.last() is some(turn)
    and turn.branch == other
}

// Moves the selection along its chain, or moves its branch up or down its group.
pub fn Sheet.shift(edit self, direction: Direction) {
  claim fail_alike(@root, old @root)
  claim succeeds == (old self).has_room(direction)
  claim if succeeds {
    match direction {
      :left | :right => @is_moved_along(old self, direction is :right)
      :up | :down => @is_moved_across(old self, direction is :down)
    }
  }

  match direction {
    :left | :right => @shift_along(direction is :right)
    :up | :down => @shift_branch(direction is :down)
  }
}

fn Sheet.shift_along(edit self, is_forward: Bool) {
  claim fail_alike(@root, old @root)
  claim succeeds == (old self).has_room(if is_forward { :right } else { :left })
  claim if succeeds { @is_moved_along(old self, is_forward) }

  Selection { path, start, end } = copy @selected
  chain = chain_at(@root, path)
  if is_forward and end < chain.size {
    @root = with_chain(@root, path, exchanged(chain, start, end, end + 1))
    @selected = Selection { path, start: start + 1, end: end + 1 }
  } else if not is_forward and start > 0 {
    @root = with_chain(@root, path, exchanged(chain, start - 1, start, end))
    @selected = Selection { path, start: start - 1, end: end - 1 }
  } else {
    fail Refusal.no_room
  }
}

// The chain with the runs `start..middle` and `middle..end` in the other order.
fn exchanged(chain: [Stage], start: Size, middle: Size, end: Size) -> Chain {
  claim fail_alike(result, chain)

  chain[..start] + chain[middle..end] + chain[start..middle] + chain[end..]
}

fn Sheet.shift_branch(edit self, is_down: Bool) {
  claim fail_alike(@root, old @root)
  claim succeeds == (old self).has_room(if is_down { :down } else { :up })
  claim if succeeds { @is_moved_across(old self, is_down) }

  (outer, branch) = @selected.parent() else fail Refusal.no_room
  var chain = copy chain_at(@root, outer.path)
  group = group_at(chain, outer.start)
  other = if is_down { branch + 1 } else { branch - 1 }
  if not (0 <= other < group.branches.size) { fail Refusal.no_room }

  var branches = copy group.branches
  branches.swap(branch, other)
  chain[outer.start] = :group(Group { needed: group.needed, branches })
  @root = with_chain(@root, outer.path, chain)
  @selected.path[outer.path.size].branch = other
}
