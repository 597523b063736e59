// What `d` draws, and when it warns that a part is shared.
import random
import ./design { Design }
import ./notation { circled, drawn, written }
import ./odds { Odds }
import ./parts
import ./samples { nested, random_design }
import ./sheet
import ./tester { Tester, after_typing, down }
import ./wording

test "a copy of the antenna is its spare, and is one change to undo" {
  var tester = Tester(design.example())
  expect tester.press("d").text().contains("3 single failures, 11 pairs")
  expect tester.drawing().starts_with("(Antenna | Antenna #2) (Rx A")
  expect tester.part("Antenna #2") == parts.Part { odds: 0.001 }
  expect wording.finding_cells(tester.state.study.findings[13], 14)
    == ["14", "pair", "0.0001%", "1 in 1,000,000", "Antenna + Antenna #2"]
  expect tester.shows_total("4.06% (1 in 24.6)")
  copied = copy tester.state.study.design
  tester.press("u")
  expect tester.state.study.design.to_json() == design.example().to_json()
  expect tester.shows_total("4.16% (1 in 24.1)")
  tester.press("U")
  expect tester.state.study.design == copied and tester.selection() == "Antenna #2"
}

const string_on_bus_a = "sRx\ro4%\rsAmp\ro8%\rwcBus A\r\t\t\x1b[Ao1%\r\x1b"

test "a copy of a string has its odds and its supply" {
  var tester = after_typing(string_on_bus_a)
  expect tester.shows_total("12.6% (1 in 8)")
  tester.press("d")
  expect tester.drawing() == "(Rx Amp | Rx #2 Amp #2)" and tester.selection() == "Rx #2 Amp #2"
  expect tester.part("Rx #2") == parts.Part { odds: 0.04, supplies: ["Bus A"] }
  expect tester.part("Amp #2") == parts.Part { odds: 0.08, supplies: ["Bus A"] }
  expect tester.failures() == "Bus A Amp+Amp #2 Amp+Rx #2 Amp #2+Rx Rx+Rx #2"
  expect tester.shows_total("2.35% (1 in 42.5)")
}

test "the copy can go straight to another supply, and the originals stay on theirs" {
  var tester = after_typing(string_on_bus_a)
  tester.press("dCcBus B\r\t\t{down}o1%\r")
  for name in ["Rx", "Amp"] {
    expect tester.part(name).supplies == ["Bus A"]
      and tester.part("{name} #2").supplies == ["Bus B"]
  }

  expect tester.screen().contains("0 single failures, 9 pairs")
  expect tester.shows_total("1.58% (1 in 63.4)")
}

test "copies join one group, and an erased one keeps its number" {
  var tester = after_typing("sAmp\ro10%\rdd")
  expect tester.drawing() == "(Amp | Amp #2 | Amp #3)" and tester.failures() == ""
  expect tester.shows_total("0.1% (1 in 1,000)")
  tester.press("xkd")
  expect tester.drawing() == "(Amp | Amp #2 | Amp #4)"
  expect after_typing("sAmp\rdxd").drawing() == "(Amp | Amp #3)"
}

test "a copy takes an erased part's name only if that part left no trace" {
  expect after_typing("sRx\rsRx #2\rxd").drawing() == "(Rx | Rx #2)"
  expect after_typing("sRx\rsRx #2\ro1%\rxd").drawing() == "(Rx | Rx #3)"
}

test "a copy backs up one of three voters, or their whole group" {
  var tester = after_typing("sX\rgY\rZ\rwo10%\rhd")
  expect tester.drawing() == "2((X | X #2) | Y | Z)" and tester.failures() == "Y+Z"
  expect tester.shows_total("1.18% (1 in 84.7)")
  tester.press("uwd")
  expect tester.drawing() == "(2(X | Y | Z) | 2(X #2 | Y #2 | Z #2))" and tester.failures() == ""
  expect tester.shows_total("0.0784% (1 in 1,276)")
}

test "an empty drawing has nothing to copy, and a copy makes up no odds" {
  var tester = after_typing("d")
  expect tester.screen().contains("Draw a block first, with s.") and tester.state.revision == 0
  tester.press("sRx\rd")
  expect tester.shows_total("0% to 100% (2 parts have no estimate)")
  tester.press("o5%\r")
  expect tester.part("Rx #2").odds == Odds(0.05) and not tester.state.study.design.parts.has("Rx")
  expect tester.shows_total("0% to 5% (1 part has no estimate)")
}

test "a part that's drawn twice in the selection has one copy" {
  var tester = Tester(Design { chain: drawn("(A Clock | B Clock)") })
  tester.press("wwd")
  expect tester.drawing() == "(A Clock | B Clock | (A #2 Clock #2 | B #2 Clock #2))"
  expect tester.failures() == "Clock+Clock #2"
}

test "numbers go by the list of parts, and not by the drawing" {
  expect after_typing("sRx #2\rsRx\rsRx #10\rwd").selection() == "Rx #5 Rx #3 Rx #4"
}

test "a copy is on its original's supply, though that's copied too" {
  expect after_typing("sPSU\rsRx\rcPSU\rwd").part("Rx #2").supplies == ["PSU"]
}

test "d does nothing in the report, the list of parts or the help" {
  var tester = Tester(design.example())
  tester.press(each("\td", "\t\td", "?d"))
  expect tester.state.revision == 0 and tester.state.notice.is_empty()
}

const clock_is_shared = "Clock is shared, but its copy is a separate part."

test "copying one receiver's string says that Clock is shared, and n shares it again" {
  var tester = Tester(design.example())
  tester.press("lwd")
  expect tester.rows().has(clock_is_shared) and tester.shows_total("3.61% (1 in 27.7)")
  tester.session.advance(1m)
  expect tester.rows().has(clock_is_shared)
  expect not tester.press("k").text().contains("is shared")
  tester.press("jl")
  expect tester.selection() == "Clock #2"
  tester.press("nClock\r")
  expect tester.failures().starts_with("Gyro PSU Amp+Spare amp Clock Gyro 1")
  expect tester.shows_total("3.98% (1 in 25.1)")
}

test "a copy warns of just the parts that are used for more than the selected blocks" (seed: u64) {
  var rng = random.new(seed)
  before = random_design(edit rng)
  var tester = Tester(before)
  for _ in 0..rng.below(8) { tester.press("{"hjkl[]w".char_list()[rng.below(7)]}") }

  // Whatever is still drawn once X takes the selection's place is drawn outside it.
  var rest = sheet.Sheet { root: before.chain, selected: tester.state.selected }
  rest.substitute("X")
  (listed, selected) = (before.parts_in_use(), tester.selection())
  supplies = listed.flat_map(name => parts.supplies_of(before.parts, name))
  shared = listed.filter(name => {
    selected.contains(name) and (written(rest.root).contains(name) or supplies.has(name))
  })

  tester.press("d")
  expect tester.state.notice == match shared {
    [] => ""
    [name] => "{name} is shared, but its copy is a separate part."
    else =>
      "{shared[0]} and {shared.size - 1} more are shared, but their copies are separate parts."
  }
}

test "there's no warning if every Clock is selected, or for the antenna" {
  var tester = Tester(design.example())
  tester.press(each("lwwd", "d"))
  expect tester.state.revision == 1 and tester.state.notice.is_empty()
}

test "a warning about several parts names the first in the list of parts" {
  chain = drawn(each("Bus Rx Clock (Clock | Amp)", "Clock Rx Bus (Clock | Amp)"))
  var tester = Tester(Design { chain, parts: circled([("Rx", "Bus")]) })
  tester.press("]]d")
  expect tester.rows().has("Bus and 1 more are shared, but their copies are separate parts.")
  expect tester.part("Rx #2").supplies == ["Bus"]
}

test "a supply that powers only an erased part isn't shared" {
  expect after_typing("sBus\rsRx\rcBus\rxd").state.notice.is_empty()
}

test "a warning about a long name can be read in full" {
  name = "Travelling wave tube amplifier, second stage"
  rows = after_typing("s{name}\rsRx\rp{name}\rd").rows()
  expect rows.join(" ").contains("{name} is shared, but its copy is a separate part.")
}

test "a copy of a shared part that's refused says why, and gives no warning" {
  var tester = Tester(nested("A A", 127))
  expect tester.press("d").text().contains("nested that deeply")
}
