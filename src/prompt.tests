import ./design
import ./tester { Tester, after_typing, down }

test "a question takes every key until it's answered or canceled" {
  var tester = after_typing("s\r")
  expect tester.screen().contains("Type a name")
  tester.press("qu\tx\rsB\x1b")
  tester.press("sC\r")
  expect tester.drawing() == "qux C" and not tester.session.has_quit()
}

test "a name that's typed again is the same part, and the prompt says so" {
  var tester = after_typing("sClock\rpclo")
  expect tester.screen().contains("A separate part from Clock.")
  expect tester.press("CK").text().contains("The same part as Clock.")
  tester.press("\r")
  expect tester.drawing() == "(Clock | Clock)" and tester.failures() == "Clock"
  expect after_typing("sA\rgGyro\rgyro\r").failures() == "Gyro"
}

test "the prompt knows the second of three, which isn't drawn yet" {
  var tester = after_typing("sA\rgGyro\rgy")
  expect tester.screen().contains("A separate part from Gyro.")
  expect tester.press("ro").text().contains("The same part as Gyro.")
}

test "at every question, the prompt calls a name the same part just if it adds none" {
  (keys, second): (Text, Text) = each(
    ("s", "A"),
    ("S", "A"),
    ("p", "A"),
    ("b", "A"),
    ("n", "A"),
    ("c", "A"),
    ("gA\r", "A"),
    ("gNew\r", "New"),
    ("gold\r", "Old"),
  )
  var tester = after_typing("sA\rcBus\rsOld\ro1%\rxpB\r")
  named = tester.state.study.parts_in_use + [second]
  screen = tester.press(keys + each("a", "b us", "OLD", "new", "Other")).text()
  tester.press("\r")
  expect tester.state.question is none
  expect screen.contains("The same part as")
    == tester.state.study.parts_in_use.all(name => named.has(name))
}

test "every question that takes a name knows the part by another spelling" {
  keys = each("sbu s", "Sbu s", "pbu s", "bbu s", "nbu s", "cbu s", "gbu s\rC", "gC\rbu s")
  tester = after_typing("sBus\rsA\rpB\r{keys}\r")
  expect tester.state.revision == 4 and tester.state.study.parts_in_use.has("Bus")
  expect not tester.state.study.design.to_json().contains("bu s")
}

expect after_typing("sBus 1 2\rpBus 12\r").failures() == "Bus 1 2"

test "a name that's pasted with a non-breaking hyphen isn't its own spare" {
  var tester = after_typing("sRx-A\rpRx\u{2011}A")
  expect tester.screen().contains("The same part as Rx-A.")
  expect not tester.screen().contains("separate part")
  tester.press("\r")
  expect tester.failures() == "Rx-A"
  expect after_typing("sRx-A\rpRx A\r").failures() == "Rx A+Rx-A"
}

test "every question that takes a name knows the part by another dash" {
  keys = each("s", "S", "p", "b", "n", "c", "gA\r", "gNew-1\rnew\u{2212}1\rs")
  var tester = after_typing("sRx-1\rsA\rpB\r{keys}Rx\u{2013}")
  expect tester.screen().contains("A separate part from Rx-1.")
  expect tester.press("1").text().contains("The same part as Rx-1.")
  tester.press("\r")
  expect tester.state.question is none
  expect tester.state.study.parts_in_use.all(name => name.is_ascii())
}

test "odds reorder the report, and bad odds are asked for again" {
  var tester = after_typing("sA\ro1%\rsB\ro1 in 10")
  expect tester.screen().contains("That's 10%, or 1 in 10.")
  tester.press("\r")
  expect tester.failures() == "B A"
  expect tester.press("ho5\r").text().contains("Give odds such as")
  tester.press("0%\r")
  expect tester.failures() == "A B"
  tester.press("lo?\r")
  expect tester.failures() == "B A" and tester.screen().contains("no estimate")
}

test "a question about several parts counts them, and Esc leaves nothing to undo" {
  var tester = Tester(design.example())
  tester.press("lw")
  expect tester.shows("2 parts: Rx A, Clock")
  tester.press("r")
  expect tester.shows("Select one part to rename.")
  tester.press("o")
  expect tester.shows("Odds of failing, for each of 2 parts:")
  tester.press("0.5")
  expect tester.shows("That's 50%, or 1 in 2.")
  tester.press("\x1b")
  tester.press("u")
  expect tester.shows("There's nothing to undo.")
}

test "the question about odds gives those that a part has now" {
  var tester = Tester(design.example())
  tester.press("o")
  expect tester.shows("It's 0.1% now. Type new odds, or ? for no estimate.")
  tester.press("\x1b")
  tester.press("\t")
  expect tester.shows("A pair's odds are its members' odds multiplied together.")
}

test "a part can't be its own supply, and the one that she gives instead is offered again" {
  var tester = Tester(design.example())
  tester.press("cantenna\r")
  expect tester.shows("A part can't be its own supply.")
  expect tester.shows("Power supply for Antenna: antenna")
  tester.press("\x15bus a\r")
  expect tester.shows_total("5.07% (1 in 19.7)") and tester.shows("5 single failures, 8 pairs")
  tester.press("llc")
  expect tester.shows("Enter alone uses Bus A again.")
}

test "Enter alone reuses the last supply by its new name, and not once it's been undone" {
  var tester = after_typing("sA\rpB\rcP\r\t\t{down}{down}r\x15\r")
  expect tester.screen().contains("Type a name")
  tester.press("Bus\r\x1b")
  tester.press("kc\r")
  expect tester.failures() == "Bus A+B"
  expect tester.press("uuuc\r").text().contains("Type a name")
}
