// Copies what's selected as its own spare, made of new parts that are just like the originals.
import ./design { Design, key_of }
import ./diagram { Chain, Group, Name, Stage }
import ./parts { Part }
import ./selection { Selection }
import ./sheet { Sheet }

// The name of each original's copy. A part that's drawn twice has just one, or the spare would look
// more independent than the original is.
type Copies = Map<Name, Name>

// Returns the design with the copy in it, and where the copy is.
pub fn with_copy(design: Design, selected: Selection) -> (Design, Selection) {
  var drawing = Sheet { root: design.chain, selected }
  drawn = Set.of(diagram.block_names(drawing.stages()))
  copies = name_copies(design, design.parts_in_use().filter(name => drawn.has(name)))
  drawing.add_spare(copied(drawing.stages(), copies))

  // A copy has an entry even if there's nothing in it, which keeps its number once it's erased.
  var known = copy design.parts
  for original, name in copies { known[name] = design.parts.get(original) else Part {} }
  (Design { chain: drawing.root, parts: known }, drawing.selected)
}

fn copied(chain: [Stage], copies: Copies) -> Chain {
  chain.map(stage => match stage {
    :block(name) => Stage.block(copies[name])
    :group(group) => :group(Group {
      needed: group.needed,
      branches: group.branches.map(branch => copied(branch, copies)),
    })
  })
}

// Each copy takes the lowest number that's free, so an earlier original gets a lower one.
fn name_copies(design: Design, originals: [Name]) -> Copies {
  var taken = Set.of(design.known_names().map(name => key_of(name))), copies = Copies()
  for original in originals {
    stem = without_number(original)
    var number = 2
    while not taken.add(key_of("{stem} #{number}")) { number += 1 }
    copies[original] = "{stem} #{number}"
  }

  copies
}

// Drops an ending such as " #2".
fn without_number(name: Str) -> Str {
  (before, some(digits)) = name.cut_last('#') else return name
  if digits.is_empty() or not digits.bytes.all(byte => byte.is_digit()) { return name }
  before.strip_suffix(" ") else name
}
