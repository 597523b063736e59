// Lemmas about which parts rely on which.
part of parts

proof fn feeding_is_reliance(parts: Parts, supply: Name, name: Name, hops: Hops) {
  require feeds(parts, supply, name, hops.count)

  claim relies_on(parts, name, supply)
}

proof fn relies_on_supply(parts: Parts, name: Name, powered: Name, supply: Name) {
  require relies_on(parts, name, powered), supplies_of(parts, powered).has(supply)

  claim relies_on(parts, name, supply)

  prove every hops: Hops {
    if feeds(parts, powered, name, hops.count) { relies_on(parts, name, supply) }
  } by {
    prove feeds(parts, powered, name, max(hops.count, 0))
    feeding_is_reliance(parts, supply, name, Hops { count: max(hops.count, 0) + 1 })
  }
}

// A list that has a part, and the supplies of all that it has, has everything that feeds that part.
proof fn nothing_is_missed(parts: Parts, found: [Name], supply: Name, name: Name, hops: Int) {
  require found.has(name)
  require every powered, part in parts {
    if found.has(powered) {
      every next in part.supplies { found.has(next) }
    }
  }

  decreases max(hops, 0)

  claim if feeds(parts, supply, name, hops) { found.has(supply) }

  if hops > 0 {
    prove every between, _ in parts {
      if feeds(parts, between, name, hops - 1) { found.has(between) }
    } by {
      nothing_is_missed(parts, found, between, name, hops - 1)
    }
  }
}

pub proof fn circled_parts_rely(parts: Parts, name: Name, supply: Name) {
  require name == supply or supplies_of(parts, name).has(supply)

  claim relies_on(parts, name, supply)

  prove feeds(parts, name, name, 0)

  feeding_is_reliance(parts, supply, name, Hops { count: 1 })
}
