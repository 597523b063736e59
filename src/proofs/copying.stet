// Lemmas about the parts that a copy adds.
part of copying

proof fn new_parts_stop_nothing(chain: [Stage], now: Parts, was: Design, failed: Set<Name>) {
  require keeps_parts(now, was)
  require every name: Name {
    if chain.any(stage => stage.shows(name)) { was.knows(name) }
  }

  claim if carries_despite(chain, was.parts, failed) { carries_despite(chain, now, failed) }

  prove every stage in chain {
    if survives_all(stage, was.parts, failed) { survives_all(stage, now, failed) }
  } by {
    match stage {
      :block(name) => prove every cause: Name {
        if relies_on(now, name, cause) { relies_on(was.parts, name, cause) }
      } by {
        new_parts_power_nothing(now, was.parts, name, cause)
      }
      :group(group) => prove every branch in group.branches {
        if carries_despite(branch, was.parts, failed) { carries_despite(branch, now, failed) }
      } by {
        new_parts_stop_nothing(branch, now, was, failed)
      }
    }
  }
}

// Whether the part `name`, and every supply, has the supplies that it had.
spec fn keeps_supplies(parts: Parts, were: Parts, name: Name) -> Bool {
  every powered: Name {
    if powered == name or is_supply(were, powered) {
      supplies_of(parts, powered) == supplies_of(were, powered)
    }
  }
}

proof fn new_parts_power_nothing(parts: Parts, were: Parts, name: Name, other: Name) {
  require keeps_supplies(parts, were, name)

  claim if relies_on(parts, name, other) { relies_on(were, name, other) }

  prove every hops: Hops {
    if feeds(parts, other, name, hops.count) { feeds(were, other, name, hops.count) }
  } by {
    new_parts_feed_nothing(parts, were, other, name, hops.count)
  }
}

proof fn new_parts_feed_nothing(parts: Parts, were: Parts, supply: Name, name: Name, hops: Int) {
  require keeps_supplies(parts, were, name)
  decreases max(hops, 0)

  claim if feeds(parts, supply, name, hops) {
    feeds(were, supply, name, hops) and (supply == name or is_supply(were, supply))
  }

  if hops > 0 {
    prove every between, part in parts {
      if part.supplies.has(supply) and feeds(parts, between, name, hops - 1) {
        feeds(were, between, name, hops - 1) and is_circled(were, between, supply)
      }
    } by {
      new_parts_feed_nothing(parts, were, between, name, hops - 1)
    }
  }
}
