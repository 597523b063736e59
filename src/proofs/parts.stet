// Lemmas for `lifelines`.
part of parts

proof fn feeding_is_reliance(parts: Parts, supply: Name, name: Name, hops: Hops) {
  require feeds(parts, supply, name, hops.count)

  claim relies_on(parts, name, supply)
}

proof fn relies_on_supply(parts: Parts, name: Name, powered: Name, supply: Name) {
  require relies_on(parts, name, powered), supplies_of(parts, powered).has(supply)

  claim relies_on(parts, name, supply)

  prove every hops: Hops {
    if feeds(parts, powered, name, hops.count) { relies_on(parts, name, supply) }
  } by {
    prove feeds(parts, powered, name, max(hops.count, 0))
    feeding_is_reliance(parts, supply, name, Hops { count: max(hops.count, 0) + 1 })
  }
}

// A list that has a part, and the supplies of all that it has, has everything that feeds that part.
proof fn nothing_is_missed(parts: Parts, found: [Name], supply: Name, name: Name, hops: Int) {
  require found.has(name)
  require every powered, part in parts {
    if found.has(powered) {
      every next in part.supplies { found.has(next) }
    }
  }

  decreases max(hops, 0)

  claim if feeds(parts, supply, name, hops) { found.has(supply) }

  if hops > 0 {
    prove every between, _ in parts {
      if feeds(parts, between, name, hops - 1) { found.has(between) }
    } by {
      nothing_is_missed(parts, found, between, name, hops - 1)
    }
  }
}

pub proof fn circled_parts_rely(parts: Parts, name: Name, supply: Name) {
  require name == supply or supplies_of(parts, name).has(supply)

  claim relies_on(parts, name, supply)

  prove feeds(parts, name, name, 0)

  feeding_is_reliance(parts, supply, name, Hops { count: 1 })
}

spec fn is_circled(parts: Parts, name: Name, supply: Name) -> Bool {
  parts.get(name) is some(part) and part.supplies.has(supply)
}

// Whether the part `name`, and every supply, has the same supplies after a rename.
pub spec fn keeps_circles(parts: Parts, were: Parts, name: Name, from: Name, to: Name) -> Bool {
  every powered: Name, supply: Name {
    if powered == name or is_supply(were, powered) {
      is_circled(parts, swapped(powered, from, to), swapped(supply, from, to))
        == is_circled(were, powered, supply)
    }
  }
}

pub proof fn renaming_keeps_reliance(
  parts: Parts,
  were: Parts,
  name: Name,
  other: Name,
  from: Name,
  to: Name,
) {
  require keeps_circles(parts, were, name, from, to)

  claim relies_on(parts, swapped(name, from, to), swapped(other, from, to))
    == relies_on(were, name, other)

  prove every hops: Hops {
    feeds(parts, swapped(other, from, to), swapped(name, from, to), hops.count)
      == feeds(were, other, name, hops.count)
  } by {
    renaming_keeps_feeding(parts, were, other, name, from, to, hops)
  }
}

proof fn renaming_keeps_feeding(
  parts: Parts,
  were: Parts,
  supply: Name,
  name: Name,
  from: Name,
  to: Name,
  hops: Hops,
) {
  require keeps_circles(parts, were, name, from, to)
  decreases max(hops.count, 0)

  claim feeds(parts, swapped(supply, from, to), swapped(name, from, to), hops.count)
    == feeds(were, supply, name, hops.count)

  if hops.count > 0 {
    spec fewer = Hops { count: hops.count - 1 }
    prove every between, part in were {
      if part.supplies.has(supply) and feeds(were, between, name, fewer.count) {
        feeds(parts, swapped(supply, from, to), swapped(name, from, to), hops.count)
      }
    } by {
      renaming_keeps_feeding(parts, were, between, name, from, to, fewer)
    }

    prove every between, part in parts {
      if part.supplies.has(swapped(supply, from, to))
          and feeds(parts, between, swapped(name, from, to), fewer.count) {
        feeds(were, supply, name, hops.count)
      }
    } by {
      spec was = swapped(between, from, to)
      renaming_keeps_feeding(parts, were, was, name, from, to, fewer)
      prove is_circled(were, was, supply)
    }
  }
}

// Whether the part `name`, and every supply, has the supplies that it had.
pub spec fn keeps_supplies(parts: Parts, were: Parts, name: Name) -> Bool {
  every powered: Name {
    if powered == name or is_supply(were, powered) {
      supplies_of(parts, powered) == supplies_of(were, powered)
    }
  }
}

pub proof fn new_parts_power_nothing(parts: Parts, were: Parts, name: Name, other: Name) {
  require keeps_supplies(parts, were, name)

  claim if relies_on(parts, name, other) { relies_on(were, name, other) }

  prove every hops: Hops {
    if feeds(parts, other, name, hops.count) { feeds(were, other, name, hops.count) }
  } by {
    new_parts_feed_nothing(parts, were, other, name, hops.count)
  }
}

proof fn new_parts_feed_nothing(parts: Parts, were: Parts, supply: Name, name: Name, hops: Int) {
  require keeps_supplies(parts, were, name)
  decreases max(hops, 0)

  claim if feeds(parts, supply, name, hops) {
    feeds(were, supply, name, hops) and (supply == name or is_supply(were, supply))
  }

  if hops > 0 {
    prove every between, part in parts {
      if part.supplies.has(supply) and feeds(parts, between, name, hops - 1) {
        feeds(were, between, name, hops - 1) and is_circled(were, between, supply)
      }
    } by {
      new_parts_feed_nothing(parts, were, between, name, hops - 1)
    }
  }
}
