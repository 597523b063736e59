import random
import ./notation { circled }
import ./samples { random_design }
import ./spelling { dashes }

test "a design reads back from its file" (seed: u64) {
  var rng = random.new(seed)
  design = random_design(edit rng)
  expect Design.from_json(design.to_json()) == design
}

test "and so does one with any names and odds that she can type" (
  block: Text,
  supply: Text,
  estimate: Odds,
) {
  name = Design {}.resolve(block) else return
  var design = Design { chain: [:block(name)] }
  design.estimate([name], estimate)
  if design.resolve(supply) is some(power) { design.circle([name], power) }
  expect Design.from_json(design.to_json()) == design
}

test "a group that can't be drawn is refused" {
  group = each(
    `"needed":3,"branches":[[{"block":"A"}],[{"block":"B"}]]`,
    `"needed":0,"branches":[[{"block":"A"}],[{"block":"B"}]]`,
    `"needed":1,"branches":[[{"block":"A"}],[]]`,
    `"needed":1,"branches":[[{"block":"A"}]]`,
  )
  expect Design.from_json(`{"chain":[{"group":{` + group + `}}]}`) fails json.Error { .. }
}

test "impossible odds and misspelled fields are refused" {
  part = each(`{"odds":1.5}`, `{"odds":-0.1}`, `{"suplies":["P"]}`)
  expect Design.from_json(`{"parts":{"A":` + part + `}}`) fails json.Error { .. }
}

test "a file can't spell a part in two ways" {
  expect Design.from_json(
    `{"chain":[{"block":"Rx"}],"parts":{"A":{"supplies":["RX"]}}}`
  ) fails BadName.spelled_twice("Rx", "RX")
  expect Design.from_json(`{"chain":[{"block":"Rx "}]}`) fails BadName.malformed("Rx ")
  expect Design.from_json(`{"chain":[{"block":""}]}`) fails BadName.malformed("")
  expect Design.from_json(`{"chain":[{"block":"R\u202ex"}]}`) fails BadName.malformed(_)
}

test "not even by a missing space or an invisible character" {
  other = each("RxA", "Rx A\u{2060}")
  twice = Design { chain: [:block("Rx A"), :block(other)] }
  expect Design.from_json(twice.to_json()) fails BadName.spelled_twice("Rx A", _)
}

test "a file with two dashes for one name is refused, with the code of each odd one" {
  (first, second) = (each(dashes.char_list()), each(dashes.char_list()))
  known = circled([("Amp", "Rx{second}A")])
  file = Design { chain: [:block("Rx{first}A")], parts: known }.to_json()
  _ = Design.from_json(file) catch e {
    expect first != second
    for dash in dashes.chars {
      expect "{e}".contains("U+{Int(dash).hex(4)}") == (dash != '-' and [first, second].has(dash))
    }

    return
  }

  expect first == second
}
