// The changes that can be made to a design's parts. Those to its drawing are in sheet.stet.
part of design

pub fn Design.estimate(edit self, names: [Name], odds: Odds?) {
  claim @chain == old @chain
  claim every name: Name {
    odds_of(@parts, name) == (if names.has(name) { odds } else { odds_of(old @parts, name) })
      and supplies_of(@parts, name) == supplies_of(old @parts, name)
  }

  for name in names { @parts.get_or_insert(name, Part {}).odds = odds }
}

// A supply that's among the parts isn't made to power itself.
pub fn Design.circle(edit self, names: [Name], supply: Name) {
  claim @chain == old @chain
  claim every name: Name { odds_of(@parts, name) == odds_of(old @parts, name) }
  claim every name: Name, other: Name {
    supplies_of(@parts, name).has(other)
      == (supplies_of(old @parts, name).has(other)
        or (other == supply and names.has(name) and name != supply))
  }

  // The harm to rule out: a circled part outlives its supply.
  claim every name in names { relies_on(@parts, name, supply) } by {
    parts.circled_parts_rely(@parts, name, supply)
  }

  for name in names {
    if name != supply {
      @parts.get_or_insert(name, Part {}).supplies.push_unique(supply)
    }
  }
}

pub fn Design.uncircle(edit self, names: [Name]) {
  claim @chain == old @chain
  claim every name: Name { odds_of(@parts, name) == odds_of(old @parts, name) }
  claim every name: Name {
    if names.has(name) {
      supplies_of(@parts, name).is_empty()
    } else {
      supplies_of(@parts, name) == supplies_of(old @parts, name)
    }
  }

  for name in names {
    if edit @parts.get(name) is some(part) { part.supplies.clear() }
  }
}

pub data NameTaken { name: Name }

// An erased part would lose this supply, or come back on the renamed part.
pub data StillASupply { name: Name, powered: Name }

// Renames a part wherever it's drawn or is a supply. That never merges two parts or drops a supply:
// a name that's in use or on any circle is refused. Any other erased part that had it is forgotten.
pub fn Design.rename(edit self, from: Name, to: Name) {
  claim fails == any name: Name {
    is_rival(name, from, to) and ((old self).relies_on(name) or is_supply(old @parts, name))
  }

  claim if fails { identical(self, old self) }
  claim if succeeds { is_renamed(@chain, old @chain, from, to) }

  // Each part keeps its odds and all of its supplies, and no part appears from nowhere.
  claim if succeeds { are_renamed(@parts, old @parts, from, to) }

  claim if succeeds and (old self).has_one_spelling() { @has_one_spelling() } by {
    renaming_keeps_one_spelling(self, old self, from, to)
  }

  // The harm to rule out: a rename changes which failures end the service.
  claim if succeeds {
    every a: Name, b: Name {
      carries(@chain, @parts, swapped(a, from, to), swapped(b, from, to))
        == carries(old @chain, old @parts, a, b)
    }
  } by {
    renaming_keeps_failures(self, old self, from, to)
  }

  if @parts_in_use().first_where(name => is_rival(name, from, to)) is some(name) {
    fail NameTaken { name }
  }

  var kept = Parts()
  for name, part in @parts {
    if part.supplies.first_where(supply => is_rival(supply, from, to)) is some(supply) {
      fail StillASupply { name: supply, powered: name }
    }

    if not is_rival(name, from, to) {
      supplies = part.supplies.map(supply => new_name(supply, from, to))
      kept[new_name(name, from, to)] = Part { odds: part.odds, supplies }
    }
  }

  names = Map.of(diagram.block_names(@chain), name => (name, new_name(name, from, to)))
  @parts = kept
  @chain = diagram.relabeled(@chain, names)

  // The lemmas above need this, and are slow to find it for themselves.
  prove is_fair_rename(self, old self, from, to)
}

// What a failure is called after a rename. The name `to` meant nothing before, as `from` does now.
spec fn swapped(name: Name, from: Name, to: Name) -> Name {
  if name == from { to } else if name == to { from } else { name }
}

spec fn are_renamed(parts: Parts, were: Parts, from: Name, to: Name) -> Bool {
  (every name, was in were {
    if not is_rival(name, from, to) {
      parts.get(new_name(name, from, to)) is some(now)
        and now.odds == was.odds
        and now.supplies == was.supplies.map(supply => new_name(supply, from, to))
    }
  })
    and every now, _ in parts {
      any name, _ in were {
        not is_rival(name, from, to) and now == new_name(name, from, to)
      }
    }
}

// Whether this is another part than `from`, and has some spelling of `to`.
fn is_rival(name: Name, from: Name, to: Name) -> Bool { name != from and is_same_name(name, to) }
