// What's known about each part, wherever it's drawn: its odds, and the supplies that circle it. A
// supply is a part like any other, so it can be drawn as a block, or have a supply of its own.
part proofs/parts

import json { Json }
import ./diagram { Name }
import ./odds { Odds }

pub data Part { odds: Odds? = none, supplies: List<Name> = [] }

pub Part is Json

// A part that has no entry has no estimate and no supply.
pub type Parts = Map<Name, Part>

pub fn odds_of(parts: Parts, name: Name) -> Odds? { (try parts.get(name)).odds }

pub fn supplies_of(parts: Parts, name: Name) -> List<Name> {
  if parts.get(name) is some(part) { part.supplies } else { [] }
}

pub spec fn is_circled(parts: Parts, name: Name, supply: Name) -> Bool {
  parts.get(name) is some(part) and part.supplies.has(supply)
}

pub spec fn is_supply(parts: Parts, name: Name) -> Bool {
  any _, part in parts { part.supplies.has(name) }
}

// Whether `supply` is the part `name`, or powers it through at most so many circles.
pub spec fn feeds(parts: Parts, supply: Name, name: Name, hops: Int) -> Bool {
  decreases max(hops, 0)

  supply == name
    or (hops > 0 and any between, part in parts {
      part.supplies.has(supply) and feeds(parts, between, name, hops - 1)
    })
}

pub spec data Hops { count: Int }

// Whether the part `name` stops when `other` fails.
pub spec fn relies_on(parts: Parts, name: Name, other: Name) -> Bool {
  any hops: Hops { feeds(parts, other, name, hops.count) }
}

// The parts whose failure stops this one: itself, its supplies, their supplies and so on.
pub fn lifelines(parts: Parts, name: Name) -> List<Name> {
  claim every other: Name { result.has(other) == relies_on(parts, name, other) }

  var found: List<Name> = [name], visited = 0
  while visited < found.size {
    invariant every at in 0..visited {
      every supply in supplies_of(parts, found[at]) { found.has(supply) }
    }

    powered = copy found[visited]
    supplies = supplies_of(parts, powered)
    for done, supply in supplies {
      invariant every other in found { relies_on(parts, name, other) }
      invariant every earlier in supplies[..done] { found.has(earlier) }

      proof relies_on_supply(parts, name, powered, supply)
      if not found.has(supply) { found.push(supply) }
    }

    visited += 1
  }

  prove every other: Name {
    if relies_on(parts, name, other) { found.has(other) }
  } by {
    prove every hops: Hops {
      if feeds(parts, other, name, hops.count) { found.has(other) }
    } by {
      nothing_is_missed(parts, found, other, name, hops.count)
    }
  }

  found
}
