// A drawing with its blocks and branches sorted, so that nothing is left of how they were arranged.
// The total is worked out from this alone. So moving a block can't change a digit of it, or the
// number of steps that it takes.
import ./diagram { Name, Stage }
import ./parts { Parts }
import ./service { carries_despite, is_stopped_by, survives_all }

// A block has a name and no members. Anything else works while `needed` of its members do, so a
// chain needs them all. It's a record and not a variant, since only records can be compared.
pub data Shape { name: Name = "", needed: Int = 0, members: List<Shape> = [] }

Shape is Ordered

pub spec fn Shape.works(self, parts: Parts, failed: Set<Name>) -> Bool {
  if @members.is_empty() { return not is_stopped_by(parts, @name, failed) }
  @members.count(member => member.works(parts, failed)) >= @needed
}

pub fn Shape.of(chain: [Stage]) -> Shape {
  claim every parts: Parts, failed: Set<Name> {
    chain.is_empty() or result.works(parts, failed) == carries_despite(chain, parts, failed)
  }

  Shape { needed: chain.size, members: chain.map(stage => Shape.of_stage(stage)).sorted() }
}

fn Shape.of_stage(stage: Stage) -> Shape {
  claim every parts: Parts, failed: Set<Name> {
    result.works(parts, failed) == survives_all(stage, parts, failed)
  }

  match stage {
    :block(name) => Shape { name }
    :group(group) => Shape {
      needed: group.needed,
      members: group.branches.map(branch => Shape.of(branch)).sorted(),
    }
  }
}

pub fn Shape.is_block(self) -> Bool { @members.is_empty() }

pub fn Shape.block_names(self) -> List<Name> {
  if @is_block() { [@name] } else { @members.flat_map(member => member.block_names()) }
}
