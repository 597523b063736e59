// Finds every single failure and every pair that ends the service.
//
// Trying each pair would take a pass over the drawing for each. This takes one for each part: it
// fails that part, and works out in the same pass which other failures would then be fatal.
import ./diagram { Group, Name, Stage }
import ./parts { Parts, lifelines }

// A pair's names are in order, so each pair has one form.
pub type Failure = single(Name) | pair(Name, Name)

pub fn Failure.names(self) -> List<Name> {
  match self {
    :single(name) => [name]
    :pair(first, second) => [first, second]
  }
}

// The lifelines of each part that's drawn.
type Lifelines = Map<Name, List<Name>>

// What a piece of the drawing is like after one failure: broken already, or else working until any
// one of these parts fails too.
type Condition = broken | working(Set<Name>)

pub fn fatal_failures(chain: [Stage], parts: Parts) -> List<Failure> {
  var needs = Lifelines(), suspects = Set<Name>()
  for name in diagram.block_names(chain) {
    needs[name] = lifelines(parts, name)
    suspects.extend(needs[name])
  }

  singles = suspects.filter(name => chain_after(chain, needs, name) is :broken)
  var failures = List<Failure>()
  for first in suspects {
    match chain_after(chain, needs, first) {
      :broken => failures.push(:single(first))
      :working(fatal) => for second in fatal {
        if first < second and not singles.has(second) { failures.push(:pair(first, second)) }
      }
    }
  }

  failures
}

fn chain_after(chain: [Stage], needs: Lifelines, failed: Name) -> Condition {
  var fatal = Set<Name>()
  for stage in chain {
    match stage {
      :block(name) => {
        relied_on = needs[name]
        if relied_on.has(failed) { return :broken }
        fatal.extend(relied_on)
      }
      :group(group) => {
        :working(more) = group_after(group, needs, failed) else return :broken
        fatal.add_all(more)
      }
    }
  }

  :working(fatal)
}

fn group_after(group: Group, needs: Lifelines, failed: Name) -> Condition {
  // For each part, how many of the working branches its failure would break.
  var losses = Map<Name, Int>(), working = 0
  for branch in group.branches {
    if chain_after(branch, needs, failed) is :working(fatal) {
      working += 1
      for name in fatal { losses.increment(name) }
    }
  }

  if working < group.needed { return :broken }
  var fatal = Set<Name>()
  for name, lost in losses {
    if working - lost < group.needed { fatal.add(name) }
  }

  :working(fatal)
}
