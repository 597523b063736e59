// A whole design, which is what a file holds, and the rules for its parts' names.
part proofs/design

import json { Json }
import ./diagram { Chain, Name, Stage, is_renamed, new_name, swapped }
import ./odds { Odds }
import ./parts { Part, Parts, is_supply, lifelines, odds_of, relies_on, supplies_of }
import ./service { carries, survives }
import ./spelling { is_same_name, key_of, quoted, tidy_name }

const example_json: [u8] = embed "example.json"

// `parts` also remembers those that are no longer drawn, so that a part which is erased and drawn
// somewhere else doesn't lose its supplies and look independent.
pub data Design { chain: Chain = [], parts: Parts = Map() }

pub Design is Json { is_saved = true }

pub type BadName = malformed(Text) | spelled_twice(Text, Text)

BadName is Shown {
  fn text(self) -> Text {
    match self {
      :malformed(name) => "the name '{name}' is blank, or has stray spaces or control characters"
      :spelled_twice(first, second) =>
        "{quoted(first)} and {quoted(second)} are two spellings of one name"
    }
  }
}

pub fn Design.to_json(self) -> Text { json.pretty(json.encode_deep(self)) + "\n" }

// Whether the design has this name anywhere: on a block, on a circle, or for an erased part.
pub spec fn Design.knows(self, name: Name) -> Bool {
  @draws(name) or @parts.has(name) or is_supply(@parts, name)
}

// Two spellings of a name would pass for independent parts.
pub spec fn Design.has_one_spelling(self) -> Bool {
  every name: Name {
    if @knows(name) { @agrees_with(name) }
  }
}

// Whether the design has no other spelling of this name.
pub spec fn Design.agrees_with(self, name: Name) -> Bool {
  every known: Name {
    if @knows(known) and key_of(known) == key_of(name) { known == name }
  }
}

pub spec fn Design.has_tidy_names(self) -> Bool {
  every name: Name {
    if @knows(name) { tidy_name(name) == name }
  }
}

pub fn Design.from_json(saved: [u8]) -> Design {
  claim if succeeds { result.has_one_spelling() }

  // It's the design that the file holds, and a file whose names are in order is never refused.
  claim if json.decode_saved<Design>(saved) returns held {
    succeeds == (held.has_one_spelling() and held.has_tidy_names())
      and (fails or identical(result, held))
  }

  design = json.decode_saved<Design>(saved)
  design.check_names()
  design
}

pub fn Design.check_names(self) {
  claim succeeds == (@has_one_spelling() and @has_tidy_names())

  var spellings = Map<Text, Name>()
  names = @known_names()
  for name in names {
    invariant every done: Name {
      if @knows(done) and not _rest.has(done) {
        spellings.get(key_of(done)) == done and tidy_name(done) == done
      }
    }

    invariant every key, spelling in spellings { @knows(spelling) and key_of(spelling) == key }

    if tidy_name(name) != name { fail BadName.malformed(name) }
    first = spellings.get_or_insert(key_of(name), name)
    if first != name { fail BadName.spelled_twice(first, name) }
  }
}

// A relay satellite whose spares are less independent than they look.
pub fn example() -> Design {
  Design.from_json(example_json) catch _ { panic("the example is a valid design") }
}

pub spec fn Design.draws(self, name: Name) -> Bool { @chain.any(stage => stage.shows(name)) }

spec fn Design.relies_on(self, name: Name) -> Bool {
  any block: Name { @draws(block) and relies_on(@parts, block, name) }
}

// Every part that the drawing relies on, in alphabetical order: its blocks and their supplies.
pub fn Design.parts_in_use(self) -> List<Name> {
  claim every name: Name { result.has(name) == @relies_on(name) }
  claim every name: Name {
    if @draws(name) { result.has(name) }
  }

  Set.of(diagram.block_names(@chain).flat_map(name => lifelines(@parts, name)))
    .into_list()
    .sorted_by(name => spelling.sort_key(name))
}

pub fn Design.known_names(self) -> Set<Name> {
  claim every name: Name { result.has(name) == @knows(name) }

  var names = Set.of(diagram.block_names(@chain))
  for name, part in @parts {
    invariant every other: Name {
      names.has(other)
        == (@draws(other) or any done, known in @parts {
          not _rest.has(done) and (done == other or known.supplies.has(other))
        })
    }

    names.add(name)
    names.extend(part.supplies)
  }

  names
}

pub fn Design.estimate(edit self, names: [Name], odds: Odds?) {
  claim @chain == old @chain
  claim every name: Name {
    odds_of(@parts, name) == (if names.has(name) { odds } else { odds_of(old @parts, name) })
      and supplies_of(@parts, name) == supplies_of(old @parts, name)
  }

  for name in names { @parts.get_or_insert(name, Part {}).odds = odds }
}

// A supply that's among the parts isn't made to power itself.
pub fn Design.circle(edit self, names: [Name], supply: Name) {
  claim @chain == old @chain
  claim every name: Name { odds_of(@parts, name) == odds_of(old @parts, name) }
  claim every name: Name, other: Name {
    supplies_of(@parts, name).has(other)
      == (supplies_of(old @parts, name).has(other)
        or (other == supply and names.has(name) and name != supply))
  }

  // The harm to rule out: a circled part outlives its supply.
  claim every name in names { relies_on(@parts, name, supply) } by {
    parts.circled_parts_rely(@parts, name, supply)
  }

  for name in names {
    if name != supply {
      @parts.get_or_insert(name, Part {}).supplies.push_unique(supply)
    }
  }
}

pub fn Design.uncircle(edit self, names: [Name]) {
  claim @chain == old @chain
  claim every name: Name { odds_of(@parts, name) == odds_of(old @parts, name) }
  claim every name: Name {
    if names.has(name) {
      supplies_of(@parts, name).is_empty()
    } else {
      supplies_of(@parts, name) == supplies_of(old @parts, name)
    }
  }

  for name in names {
    if edit @parts.get(name) is some(part) { part.supplies.clear() }
  }
}

pub data NameTaken { name: Name }

// An erased part would lose this supply, or come back on the renamed part.
pub data StillASupply { name: Name, powered: Name }

// Renames a part wherever it's drawn or is a supply. That never merges two parts or drops a supply:
// a name that's in use or on any circle is refused. Any other erased part that had it is forgotten.
pub fn Design.rename(edit self, from: Name, to: Name) {
  claim fails == any name: Name {
    is_rival(name, from, to) and ((old self).relies_on(name) or is_supply(old @parts, name))
  }

  claim if fails { identical(self, old self) }
  claim if succeeds { is_renamed(@chain, old @chain, from, to) }

  // Each part keeps its odds and all of its supplies, and no part appears from nowhere.
  claim if succeeds { are_renamed(@parts, old @parts, from, to) }

  claim if succeeds and (old self).has_one_spelling() { @has_one_spelling() } by {
    renaming_keeps_one_spelling(self, old self, from, to)
  }

  // The harm to rule out: a rename changes which failures end the service.
  claim if succeeds {
    every a: Name, b: Name {
      carries(@chain, @parts, swapped(a, from, to), swapped(b, from, to))
        == carries(old @chain, old @parts, a, b)
    }
  } by {
    renaming_keeps_failures(self, old self, from, to)
  }

  if @parts_in_use().first_where(name => is_rival(name, from, to)) is some(name) {
    fail NameTaken { name }
  }

  var kept = Parts()
  for name, part in @parts {
    if part.supplies.first_where(supply => is_rival(supply, from, to)) is some(supply) {
      fail StillASupply { name: supply, powered: name }
    }

    if not is_rival(name, from, to) {
      supplies = part.supplies.map(supply => new_name(supply, from, to))
      kept[new_name(name, from, to)] = Part { odds: part.odds, supplies }
    }
  }

  @parts = kept
  @chain = diagram.renamed(@chain, from, to)
}

spec fn are_renamed(parts: Parts, were: Parts, from: Name, to: Name) -> Bool {
  (every name, was in were {
    if not is_rival(name, from, to) {
      parts.get(new_name(name, from, to)) is some(now)
        and now.odds == was.odds
        and now.supplies == was.supplies.map(supply => new_name(supply, from, to))
    }
  })
    and every now, _ in parts {
      any name, _ in were {
        not is_rival(name, from, to) and now == new_name(name, from, to)
      }
    }
}

// Whether this is another part than `from`, and has some spelling of `to`.
fn is_rival(name: Name, from: Name, to: Name) -> Bool { name != from and is_same_name(name, to) }

// The part that a typed name means. "obc  a" is the part "OBC A", if there's one already.
pub fn Design.resolve(self, typed: Str) -> Name? {
  claim (result is none) == (tidy_name(typed) is none)
  claim if result is some(name) and tidy_name(typed) is some(tidy) {
    is_same_name(name, tidy) and (@knows(name) or name == tidy)
  }

  claim if result is some(name) and @has_one_spelling() { @agrees_with(name) }

  name = try tidy_name(typed)
  @known_names().into_list().first_where(known => is_same_name(known, name)) else name
}
