// What it means for the service to end, in the spec's own terms. These definitions never run: the
// analysis is proved against them, so read them to judge what's proved.
//
// Most take two failed parts. For a single failure, pass the same name twice.
part proofs/service

import ./diagram { Name, Stage }
import ./parts { Parts, relies_on }

// A block goes by its name alone, so a part fails in every place where it's drawn.
pub spec fn survives(stage: Stage, parts: Parts, first: Name, second: Name) -> Bool {
  match stage {
    :block(name) => not relies_on(parts, name, first) and not relies_on(parts, name, second)
    :group(group) => group.branches.count(
      branch => branch.all(inner => survives(inner, parts, first, second))
    ) >= group.needed
  }
}

pub spec fn carries(chain: [Stage], parts: Parts, first: Name, second: Name) -> Bool {
  chain.all(stage => survives(stage, parts, first, second))
}

pub spec fn is_fatal_alone(chain: [Stage], parts: Parts, name: Name) -> Bool {
  not carries(chain, parts, name, name)
}

pub spec fn is_fatal_pair(chain: [Stage], parts: Parts, first: Name, second: Name) -> Bool {
  not carries(chain, parts, first, second)
    and not is_fatal_alone(chain, parts, first)
    and not is_fatal_alone(chain, parts, second)
}

// Whether the same failures end both, whatever the supplies are.
pub spec fn fail_alike(a: [Stage], b: [Stage]) -> Bool {
  every parts: Parts, first: Name, second: Name {
    carries(a, parts, first, second) == carries(b, parts, first, second)
  }
}

// Whether this failure ends `a` if it ends `b`.
pub spec fn is_no_safer(a: [Stage], b: [Stage], parts: Parts, first: Name, second: Name) -> Bool {
  not carries(a, parts, first, second) or carries(b, parts, first, second)
}

// The total is about any number of failures, and so are the rest of these.
pub spec fn is_stopped_by(parts: Parts, name: Name, failed: Set<Name>) -> Bool {
  any cause: Name { failed.has(cause) and relies_on(parts, name, cause) }
}

pub spec fn survives_all(stage: Stage, parts: Parts, failed: Set<Name>) -> Bool {
  match stage {
    :block(name) => not is_stopped_by(parts, name, failed)
    :group(group) => group.branches.count(
      branch => branch.all(inner => survives_all(inner, parts, failed))
    ) >= group.needed
  }
}

pub spec fn carries_despite(chain: [Stage], parts: Parts, failed: Set<Name>) -> Bool {
  chain.all(stage => survives_all(stage, parts, failed))
}

// Whether `a` carries on through any failures that `b` does, whatever the supplies are.
pub spec fn outlasts(a: [Stage], b: [Stage]) -> Bool {
  every parts: Parts, failed: Set<Name> {
    if carries_despite(b, parts, failed) { carries_despite(a, parts, failed) }
  }
}
