// Finds every single failure and every pair that ends the service.
//
// Trying each pair would take a pass over the drawing for each. This takes two for each part: it
// fails that part, and works out in the same pass which other failures would then be fatal.
part proofs/analysis

import ./diagram { Group, Name, Stage }
import ./parts { Parts, lifelines, relies_on }
import ./service { carries, is_fatal_alone, is_fatal_pair, survives }

// A pair's names are in order, so each pair has one form.
pub type Failure = single(Name) | pair(Name, Name)

pub fn Failure.names(self) -> List<Name> {
  match self {
    :single(name) => [name]
    :pair(first, second) => [first, second]
  }
}

// Whether the spec asks for this failure to be listed.
pub spec fn belongs(failure: Failure, chain: [Stage], parts: Parts) -> Bool {
  match failure {
    :single(name) => is_fatal_alone(chain, parts, name)
    :pair(first, second) => first < second and is_fatal_pair(chain, parts, first, second)
  }
}

// The lifelines of each part that's drawn, worked out once.
type Needs { parts: read Parts, by_name: Map<Name, List<Name>> = Map() }
  claim every name, needed in @by_name {
    every other: Name { needed.has(other) == relies_on(@parts, name, other) }
  }

// What a piece of the drawing is like after one failure: broken already, or else working until any
// one of these parts fails too.
type Condition = broken | working(Set<Name>)

spec fn Condition.is_broken_by(self, name: Name) -> Bool {
  match self {
    :broken => true
    :working(fatal) => fatal.has(name)
  }
}

pub fn fatal_failures(chain: [Stage], parts: Parts) -> List<Failure> {
  claim every failure: Failure { result.has(failure) == belongs(failure, chain, parts) }
  claim result.all_distinct(failure => failure)

  var needs = Needs { parts }, suspects = Set<Name>()
  names = diagram.block_names(chain)
  for at, name in names {
    invariant identical(needs.parts, parts)
    invariant every done in names[..at] {
      every other: Name {
        if relies_on(parts, done, other) { suspects.has(other) }
      }
    }

    needed = lifelines(parts, name)
    suspects.extend(needed)
    needs.by_name[name] = needed
  }

  // Only the suspects have to be tried.
  prove every other: Name, partner: Name {
    if not suspects.has(other) {
      carries(chain, parts, other, other)
        and carries(chain, parts, other, partner) == carries(chain, parts, partner, partner)
    }
  } by {
    chain_ignores(chain, parts, other, partner)
  }

  var singles = Set<Name>()
  for name in suspects {
    invariant every other: Name {
      singles.has(other)
        == (suspects.has(other) and not _rest.has(other) and is_fatal_alone(chain, parts, other))
    }

    if chain_after(chain, needs, name) is :broken { singles.add(name) }
  }

  var failures = List<Failure>()
  for first in suspects {
    invariant every failure: Failure {
      failures.has(failure)
        == (belongs(failure, chain, parts)
          and suspects.has(failure.lead())
          and not _rest.has(failure.lead()))
    }

    failures.append(led_by(first, chain, needs, singles))
  }

  failures
}

spec fn Failure.lead(self) -> Name {
  match self {
    :single(name) | :pair(name, _) => name
  }
}

// The failures whose first name is `first`.
fn led_by(first: Name, chain: [Stage], needs: Needs, singles: Set<Name>) -> List<Failure> {
  proved require every name: Name {
    singles.has(name) == is_fatal_alone(chain, needs.parts, name)
  }

  claim every failure: Failure {
    result.has(failure) == (failure.lead() == first and belongs(failure, chain, needs.parts))
  }

  claim result.all_distinct(failure => failure)

  :working(fatal) = chain_after(chain, needs, first) else return [:single(first)]
  var pairs = List<Failure>()
  for second in fatal {
    invariant every failure: Failure {
      pairs.has(failure)
        == (failure is :pair(a, b)
          and a == first
          and a < b
          and fatal.has(b)
          and not _rest.has(b)
          and not singles.has(b))
    }

    if first < second and not singles.has(second) { pairs.push(:pair(first, second)) }
  }

  pairs
}

fn chain_after(chain: [Stage], needs: Needs, failed: Name) -> Condition {
  claim every other: Name {
    result.is_broken_by(other) == not carries(chain, needs.parts, failed, other)
  }

  claim (result is :broken) == not carries(chain, needs.parts, failed, failed)

  var fatal = Set<Name>()
  for at, stage in chain {
    invariant every other: Name {
      fatal.has(other) == not carries(chain[..at], needs.parts, failed, other)
    }

    invariant not fatal.has(failed)

    match stage {
      :block(name) => {
        needed = needs.by_name[name]
        if needed.has(failed) { return :broken }
        fatal.extend(needed)
      }
      :group(group) => {
        :working(more) = group_after(group, needs, failed) else return :broken
        fatal.add_all(more)
      }
    }
  }

  :working(fatal)
}

fn group_after(group: Group, needs: Needs, failed: Name) -> Condition {
  claim every other: Name {
    result.is_broken_by(other) == not survives(:group(group), needs.parts, failed, other)
  }

  claim (result is :broken) == not survives(:group(group), needs.parts, failed, failed)

  // For each part, how many of the working branches its failure would break.
  var losses = Map<Name, Int>(), working = 0
  for at, branch in group.branches {
    invariant every other: Name {
      working - (losses.get(other) else 0)
        == group.branches[..at].count(done => carries(done, needs.parts, failed, other))
    }

    invariant not losses.has(failed) and every _, lost in losses { lost >= 0 }

    if chain_after(branch, needs, failed) is :working(fatal) {
      working += 1
      tally(edit losses, fatal)
    }
  }

  if working < group.needed { return :broken }
  var fatal = Set<Name>()
  for name, lost in losses {
    invariant every other: Name {
      fatal.has(other)
        == (losses.has(other)
          and not _rest.has(other)
          and working - (losses.get(other) else 0) < group.needed)
    }

    if working - lost < group.needed { fatal.add(name) }
  }

  :working(fatal)
}

fn tally(edit counts: Map<Name, Int>, names: Set<Name>) {
  claim every name: Name {
    counts.get(name)
      == if names.has(name) { ((old counts).get(name) else 0) + 1 } else { (old counts).get(name) }
  }

  for name in names { counts.get_or_insert(name, 0) += 1 }
}
