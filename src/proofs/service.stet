// Lemmas about any number of failures.
part of service

// The total and the report agree on what any two failures do.
pub proof fn two_failures_act_alike(
  stage: Stage,
  parts: Parts,
  failed: Set<Name>,
  a: Name,
  b: Name,
) {
  require every name: Name { failed.has(name) == (name == a or name == b) }

  claim survives_all(stage, parts, failed) == survives(stage, parts, a, b)

  if stage is :group(group) {
    prove every branch in group.branches {
      carries_despite(branch, parts, failed) == carries(branch, parts, a, b)
    } by {
      prove every inner in branch {
        survives_all(inner, parts, failed) == survives(inner, parts, a, b)
      } by {
        two_failures_act_alike(inner, parts, failed, a, b)
      }
    }
  }
}

// The harm to rule out: a failure brings the service back. Then a missing estimate could put the
// total outside the range from that part never failing to its always failing.
pub proof fn failures_never_help(stage: Stage, parts: Parts, fewer: Set<Name>, more: Set<Name>) {
  require every name in fewer { more.has(name) }

  claim if survives_all(stage, parts, more) { survives_all(stage, parts, fewer) }

  if stage is :group(group) {
    prove every branch in group.branches {
      if carries_despite(branch, parts, more) { carries_despite(branch, parts, fewer) }
    } by {
      prove every inner in branch { survives_all(inner, parts, fewer) } by {
        failures_never_help(inner, parts, fewer, more)
      }
    }
  }
}
