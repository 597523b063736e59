// A slow model, written from the spec's words. It shares no code with what it checks.
import big { Integer }
import ./diagram { Name, Stage }
import ./notation { some_names }
import ./odds { Odds }
import ./parts { Parts }

fn passes(chain: [Stage], down: [Name]) -> Bool {
  chain.all(stage => match stage {
    :block(name) => not down.has(name)
    :group(group) => group.branches.count(branch => passes(branch, down)) >= group.needed
  })
}

pub fn ends_service(chain: [Stage], known: Parts, failed: [Name]) -> Bool {
  var down = copy failed
  for _ in some_names {
    for name, part in known {
      if part.supplies.any(supply => down.has(supply)) { down.push_unique(name) }
    }
  }

  not passes(chain, down)
}

// Every set of these parts whose failure ends the service.
pub fn fatal_sets(chain: [Stage], known: Parts, names: [Name]) -> List<List<Name>> {
  var sets: List<List<Name>> = [[]]
  for name in names { sets.append(sets.map(others => others + [name])) }
  sets.filter(failed => ends_service(chain, known, failed))
}

pub const certain = 1_000_000_000_000

// The exact chance that the parts which fail are one of the sets, times `certain` for each part.
pub fn chance_of(sets: [List<Name>], estimates: Map<Name, Odds>) -> Integer {
  var sum = Integer.from_int(0)
  for failed in sets {
    var product = Integer.from_int(1)
    for name, odds in estimates {
      product = product.mul_int(if failed.has(name) { odds.units } else { certain - odds.units })
    }

    sum = sum.add(product)
  }

  sum
}
