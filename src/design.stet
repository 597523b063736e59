// A whole design: a drawing, and what's known about its parts, each of which has just one name.
part design_json, design_edits, proofs/renaming

import json { Json }
import ./diagram { Chain, Name, Stage, is_renamed, new_name }
import ./odds { Odds }
import ./parts {
  Hops, Part, Parts, feeds, is_circled, is_supply, lifelines, odds_of, relies_on, supplies_of,
}
import ./service { carries, survives }
import ./spelling { is_same_name, key_of, quoted, tidy_name }

// `parts` also remembers those that are no longer drawn, so that a part which is erased and drawn
// somewhere else doesn't lose its supplies and look independent.
pub data Design { chain: Chain = [], parts: Parts = Map() }

pub spec fn Design.draws(self, name: Name) -> Bool { @chain.any(stage => stage.shows(name)) }

// Whether the design has this name anywhere: on a block, on a circle, or for an erased part.
pub spec fn Design.knows(self, name: Name) -> Bool {
  @draws(name) or @parts.has(name) or is_supply(@parts, name)
}

pub fn Design.known_names(self) -> Set<Name> {
  claim every name: Name { result.has(name) == @knows(name) }

  var names = Set.of(diagram.block_names(@chain))
  for name, part in @parts {
    invariant every other: Name {
      names.has(other)
        == (@draws(other) or any done, known in @parts {
          not _rest.has(done) and (done == other or known.supplies.has(other))
        })
    }

    names.add(name)
    names.extend(part.supplies)
  }

  names
}

spec fn Design.relies_on(self, name: Name) -> Bool {
  any block: Name { @draws(block) and relies_on(@parts, block, name) }
}

// Every part that the drawing relies on, in alphabetical order: its blocks and their supplies.
pub fn Design.parts_in_use(self) -> List<Name> {
  claim every name: Name { result.has(name) == @relies_on(name) }
  claim every name: Name {
    if @draws(name) { result.has(name) }
  }

  Set.of(diagram.block_names(@chain).flat_map(name => lifelines(@parts, name)))
    .into_list()
    .sorted_by(name => spelling.sort_key(name))
}

// Two spellings of a name would pass for independent parts.
pub spec fn Design.has_one_spelling(self) -> Bool {
  every name: Name {
    if @knows(name) { @agrees_with(name) }
  }
}

// Whether the design has no other spelling of this name.
pub spec fn Design.agrees_with(self, name: Name) -> Bool {
  every known: Name {
    if @knows(known) and key_of(known) == key_of(name) { known == name }
  }
}

pub spec fn Design.has_tidy_names(self) -> Bool {
  every name: Name {
    if @knows(name) { tidy_name(name) == name }
  }
}

pub type BadName = malformed(Text) | spelled_twice(Text, Text)

BadName is Shown {
  fn text(self) -> Text {
    match self {
      :malformed(name) => "the name '{name}' is blank, or has stray spaces or control characters"
      :spelled_twice(first, second) =>
        "{quoted(first)} and {quoted(second)} are two spellings of one name"
    }
  }
}

pub fn Design.check_names(self) {
  claim succeeds == (@has_one_spelling() and @has_tidy_names())

  var spellings = Map<Text, Name>()
  names = @known_names()
  for name in names {
    invariant every done: Name {
      if @knows(done) and not _rest.has(done) {
        spellings.get(key_of(done)) == done and tidy_name(done) == done
      }
    }

    invariant every key, spelling in spellings { @knows(spelling) and key_of(spelling) == key }

    if tidy_name(name) != name { fail BadName.malformed(name) }
    first = spellings.get_or_insert(key_of(name), name)
    if first != name { fail BadName.spelled_twice(first, name) }
  }
}

// The part that a typed name means. "obc  a" is the part "OBC A", if there's one already.
pub fn Design.resolve(self, typed: Str) -> Name? {
  claim (result is none) == (tidy_name(typed) is none)
  claim if result is some(name) and tidy_name(typed) is some(tidy) {
    is_same_name(name, tidy) and (@knows(name) or name == tidy)
  }

  claim if result is some(name) and @has_one_spelling() { @agrees_with(name) }

  name = try tidy_name(typed)
  @known_names().into_list().first_where(known => is_same_name(known, name)) else name
}
