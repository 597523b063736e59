// Designs for the tests that are too large to write out, or are picked at random.
import random
import ./design { Design }
import ./diagram { Chain, Group, Name }
import ./notation { drawn }
import ./odds { Odds }
import ./parts { Part, Parts }

// Few enough that a random drawing often repeats a part.
pub const some_names: List<Name> = ["A", "B", "C", "D", "E", "F", "G", "H", "P", "Q"]

fn random_name(edit rng: random.Rng) -> Name { some_names[rng.below(some_names.size)] }

pub fn random_chain(edit rng: random.Rng, depth: Int = 3) -> Chain {
  var chain = Chain()
  for _ in 0..1 + rng.below(2) {
    if depth == 0 or rng.below(4) >= depth {
      chain.push(:block(random_name(edit rng)))
    } else {
      var branches = List<Chain>()
      for _ in 0..2 + rng.below(3) { branches.push(random_chain(edit rng, depth - 1)) }
      chain.push(:group(Group { needed: 1 + rng.below(branches.size - rng.below(2)), branches }))
    }
  }

  chain
}

fn random_parts(edit rng: random.Rng) -> Parts {
  var known = Parts()
  for _ in 0..rng.below(6) {
    supply = random_name(edit rng)
    known.get_or_insert(random_name(edit rng), Part {}).supplies.push_unique(supply)
  }

  for name in some_names {
    if rng.below(5) > 0 {
      known.get_or_insert(name, Part {}).odds = Odds.units(rng.below(5) * 10_000_000_000)
    }
  }

  known
}

pub fn random_design(edit rng: random.Rng, depth: Int = 3) -> Design {
  Design { chain: random_chain(edit rng, depth), parts: random_parts(edit rng) }
}

// A drawing inside so many groups, each of which gives it the spare B.
pub fn nested(notation: Str, depth: Int) -> Design {
  var chain = drawn(notation)
  for _ in 0..depth {
    chain = [:group(Group { needed: 1, branches: [chain, drawn("B")] })]
  }

  Design { chain }
}

// Stages of three spares, picked from so few parts that each stage is tied to many others.
pub fn tangled_chain() -> Chain {
  var rng = random.new(1), stages = List<Text>()
  for _ in 0..200 {
    stages.push("(P{rng.below(100)} | P{rng.below(100)} | P{rng.below(100)})")
  }

  drawn(stages.join(" "))
}

// A group of one-block branches, whose first block is on bus number `first_bus + 1`.
pub data Bank { needed: Int, size: Size, first_bus: Size = 0 }

// Groups in series, with blocks A1, A2 and so on at 2%, on a dozen buses that are taken in turn.
pub fn on_buses(banks: [Bank], has_battery: Bool = false) -> Design {
  var chain = Chain(), known = Parts()
  for at, bank in banks {
    letters = "{Char(u8('A' + at % 26))}".repeat(1 + at / 26)
    names = List.filled_by(bank.size, block => "{letters}{block + 1}")
    chain.append(drawn("{bank.needed}({names.join(" | ")})"))
    for block, name in names {
      known[name] = Part { odds: 0.02, supplies: ["Bus {(bank.first_bus + block) % 12 + 1}"] }
    }
  }

  bus = if has_battery { Part { odds: 0.004, supplies: ["Battery"] } } else { Part { odds: 0.005 } }
  for number in 1..=12 { known["Bus {number}"] = bus }
  if has_battery { known["Battery"] = Part { odds: 0.001 } }
  Design { chain, parts: known }
}

// Up to 300 blocks, in groups that each need at least three quarters of their branches. The groups
// may be alike or not, and each may start at the first bus or where the one before left off.
pub fn random_banks(edit rng: random.Rng) -> List<Bank> {
  (are_alike, goes_on) = (rng.below(2) == 0, rng.below(2) == 0)
  (largest, most_blocks) = ([12, 24, 60, 150, 300][rng.below(5)], 300 - 100 * rng.below(2))
  var banks = List<Bank>(), blocks = 0, size = 0
  while most_blocks - blocks >= 2 {
    if size == 0 or not are_alike { size = 2 + rng.below(largest - 1) }
    size = min(size, most_blocks - blocks)
    spares = if rng.below(8) == 0 { rng.below(size / 4 + 1) } else { size / 4 }
    banks.push(Bank { needed: size - spares, size, first_bus: if goes_on { blocks } else { 0 } })
    blocks += size
  }

  banks
}
