import random
import ./model
import ./notation { circled, drawn }
import ./samples { random_design }
import ./selection { Direction }

fn in_series(names: [Name]) -> Design { Design { chain: names.map(name => :block(name)) } }

fn name_of_copy(name: Name) -> Name { name_copies(in_series([name]), [name])[name] }

test name_of_copy {
  "Rx"                          => "Rx #2"
  "Rx #2"                       => "Rx #3"
  "Rx #7"                       => "Rx #2"
  "Rx #02"                      => "Rx #2"
  "Rx #99999999999999999999999" => "Rx #2"
  "Rx #4 #2"                    => "Rx #4 #3"
  "電池 #2"                     => "電池 #3"
  "Rx 2"                        => "Rx 2 #2"
  "Rx#2"                        => "Rx#2 #2"
  "Rx # 2"                      => "Rx # 2 #2"
  "Rx #"                        => "Rx # #2"
  "Rx #2b"                      => "Rx #2b #2"
  "Rx #-2"                      => "Rx #-2 #2"
  "#2"                          => "#2 #2"
}

test "a number is passed over if a block, a supply or an erased part has it, in any spelling" {
  var design = in_series(["Rx-A", "rx-a#2", "Rx-A #6"])
  design.parts = circled([("Rx\u{2013}A #3", "RX-A # 4")])
  expect name_copies(design, ["Rx-A"])["Rx-A"] == "Rx-A #5"
}

test "names that compete for a number take turns, though they're spelled differently" {
  names: List<Name> = ["Rx", "rx #3", "R x #9"]
  expect name_copies(in_series(names), names).values() == ["Rx #2", "rx #4", "R x #5"]
}

test "any name that she can type has a copy that a file can hold" (typed: Text) {
  name = spelling.tidy_name(typed + each("", " #2")) else return
  both = in_series([name, name_of_copy(name)])
  expect Design.from_json(both.to_json()).parts_in_use().size == 2
}

fn random_selection(edit rng: random.Rng, chain: [Stage]) -> Selection {
  var selected = Selection.first_block(chain)
  for _ in 0..rng.below(8) {
    selected = selected.moved(chain, Direction.all[rng.below(4)])
  }

  for _ in 0..rng.below(4) {
    selected = if rng.below(3) == 0 {
      selected.extended(chain, :right)
    } else {
      selected.widened(chain)
    }
  }

  selected
}

// `twins` pairs each block that was selected with the block in the same place in the copy.
type Trial {
  before: Design,
  from: Selection,
  after: Design,
  to: Selection,
  twins: List<(Name, Name)>,
}

// It may have been copied before, so some names have numbers and compete for the next.
fn random_trial(edit rng: random.Rng) -> Trial {
  var before = random_design(edit rng)
  for _ in 0..rng.below(3) {
    before = with_copy(before, random_selection(edit rng, before.chain)).0
  }

  from = random_selection(edit rng, before.chain)
  (after, to) = with_copy(before, from)
  originals = diagram.block_names(from.stages(before.chain))
  names = diagram.block_names(to.stages(after.chain))
  twins = List.filled_by(originals.size, at => (originals[at], names[at]))
  Trial { before, from, after, to, twins }
}

test "a copy goes just where p puts a spare" (seed: u64) {
  var rng = random.new(seed)
  trial = random_trial(edit rng)
  var by_d = Sheet { root: trial.after.chain, selected: trial.to }
  var by_p = Sheet { root: trial.before.chain, selected: trial.from }
  by_d.substitute("X")
  by_p.add_spare(drawn("X"))
  expect by_d == by_p
}

test "each part's copy has the next free number, and the same odds and supplies" (seed: u64) {
  var rng = random.new(seed)
  trial = random_trial(edit rng)
  var expected = copy trial.before
  for part in trial.before.parts_in_use() {
    names = Set.of(trial.twins.filter(twin => twin.0 == part).map(twin => twin.1)).keys()
    if names.is_empty() { continue }
    var number = 2
    while expected.parts.has("{part[..1]} #{number}") { number += 1 }
    expect names == ["{part[..1]} #{number}"]
    expected.parts[names[0]] = Part {
      odds: parts.odds_of(expected.parts, part),
      supplies: parts.supplies_of(expected.parts, part),
    }
  }

  expect trial.after.parts == expected.parts
}

test "a copy ends no service, and saves none if it fails as its original does" (seed: u64) {
  var rng = random.new(seed)
  Trial { before, after, twins, .. } = random_trial(edit rng)
  for _ in 0..20 {
    failed = before.parts_in_use().filter(_ => rng.below(4) == 0)
    had_ended = model.ends_service(before.chain, before.parts, failed)
    alike = twins.filter(twin => failed.has(twin.0)).map(twin => twin.1)
    expect model.ends_service(after.chain, after.parts, failed + alike) == had_ended
    expect had_ended
      or not model.ends_service(after.chain, after.parts, failed + twins.map(twin => twin.1))
  }
}
