// Lemmas about a rename.
part of design

// Whether `now` is `was` after a rename that `Design.rename` allows.
spec fn is_fair_rename(now: Design, was: Design, from: Name, to: Name) -> Bool {
  is_renamed(now.chain, was.chain, from, to)
    and are_renamed(now.parts, was.parts, from, to)
    and every name: Name {
      if was.draws(name) or is_supply(was.parts, name) { not is_rival(name, from, to) }
    }
}

proof fn renaming_keeps_one_spelling(now: Design, was: Design, from: Name, to: Name) {
  require is_fair_rename(now, was, from, to), was.has_one_spelling()

  claim now.has_one_spelling()

  prove every name: Name {
    if now.draws(name) { name == to or (name != from and was.draws(name)) }
  } by {
    prove every at, stage in now.chain {
      if stage.shows(name) { name == to or (name != from and was.chain[at].shows(name)) }
    } by {
      renaming_adds_no_name(stage, was.chain[at], name, from, to)
    }
  }

  prove every name: Name {
    if now.knows(name) {
      name == to or (was.knows(name) and key_of(name) != key_of(to))
    }
  }
}

proof fn renaming_adds_no_name(now: Stage, was: Stage, name: Name, from: Name, to: Name) {
  require now.is_renamed(was, from, to), now.shows(name)

  claim name == to or (name != from and was.shows(name))

  if now is :group(after) and was is :group(before) {
    prove every row, branch in after.branches {
      every at, inner in branch {
        if inner.shows(name) {
          name == to or (name != from and before.branches[row][at].shows(name))
        }
      }
    } by {
      renaming_adds_no_name(inner, before.branches[row][at], name, from, to)
    }
  }
}

proof fn renaming_keeps_failures(now: Design, was: Design, from: Name, to: Name) {
  require is_fair_rename(now, was, from, to)

  claim every a: Name, b: Name {
    carries(now.chain, now.parts, swapped(a, from, to), swapped(b, from, to))
      == carries(was.chain, was.parts, a, b)
  }

  prove every name: Name, other: Name {
    if was.draws(name) {
      relies_on(now.parts, new_name(name, from, to), swapped(other, from, to))
        == relies_on(was.parts, name, other)
    }
  } by {
    renaming_keeps_circles(now, was, name, from, to)
    renaming_keeps_reliance(now.parts, was.parts, name, other, from, to)
  }

  prove every a: Name, b: Name {
    carries(now.chain, now.parts, swapped(a, from, to), swapped(b, from, to))
      == carries(was.chain, was.parts, a, b)
  } by {
    renamed_chain_fails_alike(now.chain, was.chain, now.parts, was.parts, from, to, a, b)
  }
}

proof fn renaming_keeps_circles(now: Design, was: Design, name: Name, from: Name, to: Name) {
  require is_fair_rename(now, was, from, to), was.draws(name)

  claim keeps_circles(now.parts, was.parts, name, from, to)
}

proof fn renamed_chain_fails_alike(
  now: [Stage],
  was: [Stage],
  after: Parts,
  before: Parts,
  from: Name,
  to: Name,
  a: Name,
  b: Name,
) {
  require is_renamed(now, was, from, to)
  require every name: Name, other: Name {
    if was.any(stage => stage.shows(name)) {
      relies_on(after, new_name(name, from, to), swapped(other, from, to))
        == relies_on(before, name, other)
    }
  }

  claim carries(now, after, swapped(a, from, to), swapped(b, from, to))
    == carries(was, before, a, b)

  prove every at, stage in was {
    survives(now[at], after, swapped(a, from, to), swapped(b, from, to))
      == survives(stage, before, a, b)
  } by {
    if stage is :group(old_group) and now[at] is :group(new_group) {
      prove every row, branch in old_group.branches {
        carries(new_group.branches[row], after, swapped(a, from, to), swapped(b, from, to))
          == carries(branch, before, a, b)
      } by {
        renamed_chain_fails_alike(new_group.branches[row], branch, after, before, from, to, a, b)
      }
    }
  }
}

// Whether the part `name`, and every supply, has the same supplies after a rename.
spec fn keeps_circles(parts: Parts, were: Parts, name: Name, from: Name, to: Name) -> Bool {
  every powered: Name, supply: Name {
    if powered == name or is_supply(were, powered) {
      is_circled(parts, swapped(powered, from, to), swapped(supply, from, to))
        == is_circled(were, powered, supply)
    }
  }
}

proof fn renaming_keeps_reliance(
  parts: Parts,
  were: Parts,
  name: Name,
  other: Name,
  from: Name,
  to: Name,
) {
  require keeps_circles(parts, were, name, from, to)

  claim relies_on(parts, swapped(name, from, to), swapped(other, from, to))
    == relies_on(were, name, other)

  prove every hops: Hops {
    feeds(parts, swapped(other, from, to), swapped(name, from, to), hops.count)
      == feeds(were, other, name, hops.count)
  } by {
    renaming_keeps_feeding(parts, were, other, name, from, to, hops)
  }
}

proof fn renaming_keeps_feeding(
  parts: Parts,
  were: Parts,
  supply: Name,
  name: Name,
  from: Name,
  to: Name,
  hops: Hops,
) {
  require keeps_circles(parts, were, name, from, to)
  decreases max(hops.count, 0)

  claim feeds(parts, swapped(supply, from, to), swapped(name, from, to), hops.count)
    == feeds(were, supply, name, hops.count)

  if hops.count > 0 {
    spec fewer = Hops { count: hops.count - 1 }
    prove every between, part in were {
      if part.supplies.has(supply) and feeds(were, between, name, fewer.count) {
        feeds(parts, swapped(supply, from, to), swapped(name, from, to), hops.count)
      }
    } by {
      renaming_keeps_feeding(parts, were, between, name, from, to, fewer)
    }

    prove every between, part in parts {
      if part.supplies.has(swapped(supply, from, to))
          and feeds(parts, between, swapped(name, from, to), fewer.count) {
        feeds(were, supply, name, hops.count)
      }
    } by {
      spec was = swapped(between, from, to)
      renaming_keeps_feeding(parts, were, was, name, from, to, fewer)
      prove is_circled(were, was, supply)
    }
  }
}
