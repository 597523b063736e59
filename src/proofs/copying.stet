// A lemma about the parts that a copy adds.
part of copying

proof fn new_parts_stop_nothing(chain: [Stage], now: Parts, was: Design, failed: Set<Name>) {
  require keeps_parts(now, was)
  require every name: Name {
    if chain.any(stage => stage.shows(name)) { was.knows(name) }
  }

  claim if carries_despite(chain, was.parts, failed) { carries_despite(chain, now, failed) }

  prove every stage in chain {
    if survives_all(stage, was.parts, failed) { survives_all(stage, now, failed) }
  } by {
    match stage {
      :block(name) => prove every cause: Name {
        if relies_on(now, name, cause) { relies_on(was.parts, name, cause) }
      } by {
        parts.new_parts_power_nothing(now, was.parts, name, cause)
      }
      :group(group) => prove every branch in group.branches {
        if carries_despite(branch, was.parts, failed) { carries_despite(branch, now, failed) }
      } by {
        new_parts_stop_nothing(branch, now, was, failed)
      }
    }
  }
}
