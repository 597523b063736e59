// The keys that give parts their odds and their supplies, and take those away.
import ./design { Design }
import ./notation { drawn }
import ./parts
import ./tester { Tester, after_typing, down, example_after }

test "odds and a circle go to every part that's selected, inside groups too, and to no other" {
  var tester = Tester(Design { chain: drawn("A (B | C) D") })
  tester.press("]o2%\rcP\r")
  known = tester.state.study.design.parts
  expect known.keys() == ["A", "B", "C"]
  for _, part in known { expect part == parts.Part { odds: 0.02, supplies: ["P"] } }
}

test "circling both spares makes their supply a single failure" {
  var tester = after_typing("sA\rpB\rcBus\r")
  expect tester.failures() == "A+B A+Bus"
  tester.press("kc\r")
  expect tester.failures() == "Bus A+B"
  tester.press("wC")
  expect tester.failures() == "A+B"
  expect tester.press("cbus\r").text().count("╭bus╮") == 2
}

test "a part that's circled by two supplies needs both" {
  expect after_typing("sA\rcP\rcQ\r").failures() == "A P Q"
}

test "the list of parts reaches a supply, which has no block" {
  var tester = after_typing("sA\rcP\r\t\t{down}o3%\rcSun\rr\x15Bus\r")
  expect tester.failures() == "A Sun Bus"
  expect tester.session.focused_name() == "parts" and tester.state.chosen_part() == "Bus"
  expect tester.press("r\x15a\r").text().contains("a part called A already")
}

test "a part keeps its odds and its supply when it's erased and drawn again" {
  var tester = after_typing("sA\rsB\rcBus\ro2%\rxpb")
  expect tester.screen().contains("B was here before")
  tester.press("\r")
  expect tester.failures() == "A+Bus A+B" and tester.screen().contains("╰2%╌╯")
}

test "spares that are erased and drawn again still share their supply, despite a rename" {
  var tester = after_typing("sX\rsA\rpB\rwcBus\rxr\x15Bus\r")
  expect tester.screen().contains("Bus is the supply of A, which was erased.")
  tester.press("\x15Y\rsA\rpB\r")
  expect tester.failures() == "Bus Y A+B"
}

const circles_removed = "Circles removed. Press u to undo."

test "C a second after Esc removes a circle and says so, and u brings it back" {
  var tester = Tester(design.example())
  tester.press("lll\x1b")
  for _ in 0..10 {
    tester.session.advance(100ms)
    tester.press("")
  }

  expect tester.press("C").text().contains(circles_removed)
  expect tester.part("Gyro 1").supplies.is_empty() and tester.shows_total("2.86% (1 in 34.9)")
  expect not tester.press("u").text().contains(circles_removed)
  expect tester.shows_total("4.16% (1 in 24.1)")
}

test "C says so just when it removes a circle, in the drawing or the list of parts" {
  (keys, removes): (Text, Bool) =
    each(("C", false), ("wC", true), ("lCC", false), ("\t\tC", false), ("\tC", false))
  expect example_after(keys).text().contains(circles_removed) == removes
  expect example_after("\t\t{down.repeat(3)}C").text().contains(circles_removed)
}

test "C removes a whole group's circles as one change, and a second C is no change" {
  var tester = Tester(design.example())
  tester.press("lllwC")
  for gyro in ["Gyro 1", "Gyro 2", "Gyro 3"] { expect tester.part(gyro).supplies.is_empty() }
  expect tester.shows(circles_removed) and tester.shows_total("2.6% (1 in 38.5)")
  tester.press("C")
  expect tester.state.notice.is_empty()
  tester.press("u")
  expect tester.shows_total("4.16% (1 in 24.1)")
  tester.press("u")
  expect tester.shows("There's nothing to undo.")
}
