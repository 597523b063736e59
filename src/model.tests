// A slow model, written from the spec's words. It shares no code with what it checks.
import big { Integer }
import ./diagram { Name, Stage }
import ./odds { Odds }
import ./parts { Parts }
import ./samples { Bank, some_names }

fn passes(chain: [Stage], down: [Name]) -> Bool {
  chain.all(stage => match stage {
    :block(name) => not down.has(name)
    :group(group) => group.branches.count(branch => passes(branch, down)) >= group.needed
  })
}

pub fn ends_service(chain: [Stage], known: Parts, failed: [Name]) -> Bool {
  var down = copy failed
  for _ in some_names {
    for name, part in known {
      if part.supplies.any(supply => down.has(supply)) { down.push_unique(name) }
    }
  }

  not passes(chain, down)
}

// Every set of these parts whose failure ends the service.
pub fn fatal_sets(chain: [Stage], known: Parts, names: [Name]) -> List<List<Name>> {
  var sets: List<List<Name>> = [[]]
  for name in names { sets.append(sets.map(others => others + [name])) }
  sets.filter(failed => ends_service(chain, known, failed))
}

pub const certain = 1_000_000_000_000

// The exact chance that the parts which fail are one of the sets, times `certain` for each part.
pub fn chance_of(sets: [List<Name>], estimates: Map<Name, Odds>) -> Integer {
  var sum = Integer.from_int(0)
  for failed in sets {
    var product = Integer.from_int(1)
    for name, odds in estimates {
      product = product.mul_int(if failed.has(name) { odds.units } else { certain - odds.units })
    }

    sum = sum.add(product)
  }

  sum
}

// The total for `samples.on_buses`. Once it's known which buses are dead, the groups are
// independent, and each is a count of its live blocks' own failures.
pub fn total_on_buses(banks: [Bank], has_battery: Bool) -> F64 {
  (bus, battery) = if has_battery { (0.004, 0.001) } else { (0.005, 0.0) }
  var lost = 0.0
  for dead in 0..1 << 12 {
    var chance = 1.0, works = 1.0
    for number in 0..12 {
      chance *= if (dead >> number) & 1 == 1 { bus } else { 1.0 - bus }
    }

    for bank in banks {
      var live = 0
      for block in 0..bank.size { live += 1 - ((dead >> ((bank.first_bus + block) % 12)) & 1) }
      works *= chance_of_at_most(live - bank.needed, live)
    }

    lost += chance * (1.0 - works)
  }

  battery + (1.0 - battery) * lost
}

// The chance that no more than `most` of so many blocks fail, at 2% each.
fn chance_of_at_most(most: Int, blocks: Int) -> F64 {
  var sum = 0.0, exactly = F64(0.98).powi(blocks)
  for failed in 0..=most {
    sum += exactly
    exactly *= F64(blocks - failed) / F64(failed + 1) * 0.02 / 0.98
  }

  sum
}
