// Copies what's selected as its own spare, made of new parts that are just like the originals.
part proofs/copying

import ./design { Design }
import ./diagram { Name, Stage, is_relabeled }
import ./parts { Hops, Part, Parts, feeds, is_circled, is_supply, odds_of, relies_on, supplies_of }
import ./selection { Selection }
import ./service { carries_despite, survives_all }
import ./sheet { Sheet }
import ./spelling { key_of }

// The name of each original's copy. A part that's drawn twice has just one, or the spare would look
// more independent than the original is.
type Copies = Map<Name, Name>

// Whether every part that `was` has, even a supply or an erased one, is as it was.
pub spec fn keeps_parts(now: Parts, was: Design) -> Bool {
  every name: Name {
    if was.knows(name) { are_alike(now, name, was.parts, name) }
  }
}

spec fn are_alike(ours: Parts, name: Name, theirs: Parts, other: Name) -> Bool {
  odds_of(ours, name) == odds_of(theirs, other)
    and supplies_of(ours, name) == supplies_of(theirs, other)
}

// Whether any failures that end the service in `now` would have ended it in `was`.
pub spec fn is_as_safe(now: Design, was: Design) -> Bool {
  every failed: Set<Name> {
    if carries_despite(was.chain, was.parts, failed) {
      carries_despite(now.chain, now.parts, failed)
    }
  }
}

// Whether each copy is a part of its own, however names are spelled.
spec fn are_new(copies: Copies, design: Design) -> Bool {
  every original, name in copies {
    (every known: Name {
      if design.knows(known) { key_of(known) != key_of(name) }
    })
      and every other, other_name in copies {
        other == original or key_of(other_name) != key_of(name)
      }
  }
}

// Whether what's selected in `now` is a copy of `originals`, with all their odds and circles.
spec fn selects_copy(
  now: Design,
  selected: Selection,
  was: Design,
  originals: [Stage],
  copies: Copies,
) -> Bool {
  branch = selection.reached_by(now.chain, selected.path)
  selected.start == 0
    and selected.end == branch.size
    and is_relabeled(branch, originals, copies)
    and are_new(copies, was)
    and every original, name in copies { are_alike(now.parts, name, was.parts, original) }
}

// Returns the design with the copy in it, and where the copy is.
pub fn with_copy(design: Design, selected: Selection) -> (Design, Selection) {
  claim fails == design.chain.is_empty()
  claim if succeeds {
    any copies: Copies {
      selects_copy(result.0, result.1, design, selected.stages(design.chain), copies)
    }
  }

  claim if succeeds {
    keeps_parts(result.0.parts, design) and is_as_safe(result.0, design)
  }

  var drawing = Sheet { root: design.chain, selected }
  chosen = selected.parts(design.chain)
  copies = name_copies(design, design.parts_in_use().filter(name => chosen.has(name)))
  drawing.add_spare(diagram.relabeled(drawing.stages(), copies))

  // A copy has an entry even if there's nothing in it, which keeps its number once it's erased.
  var known = copy design.parts
  for original, name in copies {
    invariant keeps_parts(known, design)
    invariant every done, its_copy in copies {
      if not _rest.has(done) { are_alike(known, its_copy, design.parts, done) }
    }

    known[name] = design.parts.get(original) else Part {}
  }

  (changed, spare) = (Design { chain: drawing.root, parts: known }, drawing.selected)
  prove selects_copy(changed, spare, design, selected.stages(design.chain), copies)
  prove every failed: Set<Name> {
    if carries_despite(design.chain, design.parts, failed) {
      carries_despite(design.chain, changed.parts, failed)
    }
  } by {
    new_parts_stop_nothing(design.chain, changed.parts, design, failed)
  }

  (changed, spare)
}

// Those of the `listed` parts that are selected, and are also drawn outside the selection or power
// a listed part. A copy of one of these may look more independent than it is.
pub fn shared_parts(design: Design, selected: Selection, listed: [Name]) -> List<Name> {
  (chosen, drawn) = (selected.parts(design.chain), diagram.times_drawn(design.chain))
  supplies = Set.of(listed.flat_map(name => supplies_of(design.parts, name)))
  listed.filter(name => chosen.has(name) and (chosen[name] < drawn[name] or supplies.has(name)))
}

// Each copy takes the lowest number that's free, so an earlier original gets a lower one.
fn name_copies(design: Design, originals: [Name]) -> Copies {
  claim are_new(result, design)

  var taken = Set.of(design.known_names().map(name => key_of(name))), copies = Copies()
  for original in originals {
    invariant every known: Name {
      if design.knows(known) { taken.has(key_of(known)) }
    }

    invariant every _, name in copies { taken.has(key_of(name)) }
    invariant are_new(copies, design)

    stem = without_number(original)
    var number = 2
    while not taken.add(key_of("{stem} #{number}")) { number += 1 }
    copies[original] = "{stem} #{number}"
  }

  copies
}

// Drops an ending such as " #2".
fn without_number(name: Str) -> Str {
  (before, some(digits)) = name.cut_last('#') else return name
  if digits.is_empty() or not digits.bytes.all(byte => byte.is_digit()) { return name }
  before.strip_suffix(" ") else name
}
