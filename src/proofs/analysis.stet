// Lemmas about the analysis, and the harms that it must never do.
part of analysis

// A part that no block relies on makes no difference, so only suspects have to be tried.
proof fn chain_ignores(chain: [Stage], parts: Parts, other: Name, partner: Name) {
  require every name: Name {
    if chain.any(stage => stage.shows(name)) { not relies_on(parts, name, other) }
  }

  claim carries(chain, parts, other, other)
  claim carries(chain, parts, other, partner) == carries(chain, parts, partner, partner)

  prove every stage in chain {
    survives(stage, parts, other, other)
      and survives(stage, parts, other, partner) == survives(stage, parts, partner, partner)
  } by {
    stage_ignores(stage, parts, other, partner)
  }
}

proof fn stage_ignores(stage: Stage, parts: Parts, other: Name, partner: Name) {
  require every name: Name {
    if stage.shows(name) { not relies_on(parts, name, other) }
  }

  claim survives(stage, parts, other, other)
  claim survives(stage, parts, other, partner) == survives(stage, parts, partner, partner)

  if stage is :group(group) {
    prove every branch in group.branches {
      carries(branch, parts, other, other)
        and carries(branch, parts, other, partner) == carries(branch, parts, partner, partner)
    } by {
      chain_ignores(branch, parts, other, partner)
    }
  }
}

// The harm to rule out: two parts fail, in either order, the service ends, and the list gave no
// warning of it.
pub proof fn no_outage_is_a_surprise(chain: [Stage], parts: Parts, a: Name, b: Name) {
  require not carries(chain, parts, a, b)

  claim belongs(:single(a), chain, parts)
    or belongs(:single(b), chain, parts)
    or belongs(:pair(a, b), chain, parts)
    or belongs(:pair(b, a), chain, parts)

  prove every stage in chain { survives(stage, parts, a, b) == survives(stage, parts, b, a) } by {
    order_is_ignored(stage, parts, a, b)
  }
}

proof fn order_is_ignored(stage: Stage, parts: Parts, a: Name, b: Name) {
  claim survives(stage, parts, a, b) == survives(stage, parts, b, a)

  if stage is :group(group) {
    prove every branch in group.branches {
      carries(branch, parts, a, b) == carries(branch, parts, b, a)
    } by {
      prove every inner in branch {
        survives(inner, parts, a, b) == survives(inner, parts, b, a)
      } by {
        order_is_ignored(inner, parts, a, b)
      }
    }
  }
}

// The other harm: spares pass for independent, though every one of them relies on the same part.
pub proof fn false_spares_are_exposed(chain: [Stage], parts: Parts, group: Group, common: Name) {
  require chain.has(:group(group))
  require every branch in group.branches {
    any stage in branch { stage is :block(name) and relies_on(parts, name, common) }
  }

  claim belongs(:single(common), chain, parts)
}
