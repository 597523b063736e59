// The drawing: a chain of stages from IN to OUT, each of which is a block or a group of branches.
// It holds no positions, so where a block appears on the screen can't affect any result.
import json { Json }
import ./parts { Parts, relies_on }
import ./service { carries, survives }

// A part is known by its name, so blocks that have the same name are the same part.
pub type Name = Text

// Every stage of a chain has to work.
pub type Chain = List<Stage>

pub type Stage = block(Name) | group(Group)

pub Stage is Json

// A group works while `needed` of its branches do, so plain spares have `needed: 1`. An empty
// branch would be a wire that never fails, and would hide every failure beside it.
pub data Group { needed: Int, branches: List<Chain> }
  where branches.size >= 2
      and 1 <= needed <= branches.size
      and branches.all(branch => not branch.is_empty()),
    "a group has two or more branches, none empty, and needs between one and all of them"

// Whether the blocks of this stage that are down are just those that rely on `a` or `b`.
spec fn Stage.is_hit_by(self, down: Set<Name>, parts: Parts, a: Name, b: Name) -> Bool {
  every name: Name {
    if @shows(name) {
      down.has(name) == (relies_on(parts, name, a) or relies_on(parts, name, b))
    }
  }
}

pub fn Stage.works(self, down: Set<Name>) -> Bool {
  claim every parts: Parts, a: Name, b: Name {
    if @is_hit_by(down, parts, a, b) { result == survives(self, parts, a, b) }
  }

  match self {
    :block(name) => not down.has(name)
    :group(group) => group.working_branches(down) >= group.needed
  }
}

pub fn Group.working_branches(self, down: Set<Name>) -> Int {
  claim every parts: Parts, a: Name, b: Name {
    if Stage.group(self).is_hit_by(down, parts, a, b) {
      result == @branches.count(branch => carries(branch, parts, a, b))
    }
  }

  @branches.count(branch => branch.all(stage => stage.works(down)))
}

// Whether any block in this stage has that name.
pub spec fn Stage.shows(self, name: Name) -> Bool {
  match self {
    :block(own) => own == name
    :group(group) => group.branches.any(branch => branch.any(stage => stage.shows(name)))
  }
}

// The name on each block, in the order that they're drawn. A part may appear several times.
pub fn block_names(chain: [Stage]) -> List<Name> {
  claim every name: Name { result.has(name) == chain.any(stage => stage.shows(name)) }

  var names = List<Name>()
  for stage in chain {
    match stage {
      :block(name) => names.push(name)
      :group(group) => for branch in group.branches { names.append(block_names(branch)) }
    }
  }

  names
}

// How many blocks each part has, in the order that the parts are first drawn.
pub fn times_drawn(chain: [Stage]) -> Map<Name, Int> {
  var counts = Map<Name, Int>()
  for name in block_names(chain) { counts.increment(name) }
  counts
}

pub fn new_name(name: Name, from: Name, to: Name) -> Name {
  if name == from { to } else { name }
}

// Whether this is the stage `was`, with the same groups, and `to` on each block that had `from`.
pub spec fn Stage.is_renamed(self, was: Stage, from: Name, to: Name) -> Bool {
  match was {
    :block(name) => self is :block(now) and now == new_name(name, from, to)
    :group(before) => self is :group(now)
      and now.needed == before.needed
      and now.branches.size == before.branches.size
      and every at, branch in before.branches { is_renamed(now.branches[at], branch, from, to) }
  }
}

pub spec fn is_renamed(chain: [Stage], was: [Stage], from: Name, to: Name) -> Bool {
  chain.size == was.size and every at, stage in was { chain[at].is_renamed(stage, from, to) }
}

// Whether `now` has the groups of `was`, with each block under the name that `names` has for it.
pub spec fn is_relabeled(now: [Stage], was: [Stage], names: Map<Name, Name>) -> Bool {
  now.size == was.size and every at, stage in was {
    match stage {
      :block(original) => now[at] is :block(name) and names.get(original) == name
      :group(before) => now[at] is :group(after)
        and after.needed == before.needed
        and after.branches.size == before.branches.size
        and every row, branch in before.branches {
          is_relabeled(after.branches[row], branch, names)
        }
    }
  }
}

// The same drawing with other names on its blocks. `names` has one for every part that's drawn.
pub fn relabeled(chain: [Stage], names: Map<Name, Name>) -> Chain {
  claim is_relabeled(result, chain, names)

  // So it makes a rename, if that's what `names` holds.
  claim every from: Name, to: Name {
    if every name, label in names { label == new_name(name, from, to) } {
      is_renamed(result, chain, from, to)
    }
  }

  chain.map(stage => match stage {
    :block(name) => Stage.block(names[name])
    :group(group) => :group(Group {
      needed: group.needed,
      branches: group.branches.map(branch => relabeled(branch, names)),
    })
  })
}
