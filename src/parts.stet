// What's known about each part, wherever it's drawn: its odds, and the supplies that circle it. A
// supply is a part like any other, so it can be drawn as a block, or have a supply of its own.
import json { Json }
import ./diagram { Name }
import ./odds { Odds }

pub data Part { odds: Odds? = none, supplies: List<Name> = [] }

pub Part is Json

// A part that has no entry has no estimate and no supply.
pub type Parts = Map<Name, Part>

pub fn odds_of(parts: Parts, name: Name) -> Odds? { (try parts.get(name)).odds }

pub fn supplies_of(parts: Parts, name: Name) -> List<Name> {
  if parts.get(name) is some(part) { part.supplies } else { [] }
}

// The parts whose failure stops this one: itself, its supplies, their supplies and so on.
pub fn lifelines(parts: Parts, name: Name) -> List<Name> {
  var found: List<Name> = [name], visited = 0
  while visited < found.size {
    for supply in supplies_of(parts, found[visited]) {
      if not found.has(supply) { found.push(supply) }
    }

    visited += 1
  }

  found
}
