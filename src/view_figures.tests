// The report's rows, the total and the shares, as the screen shows them.
import ./design { Design }
import ./samples { Bank, on_buses, tangled_chain }
import ./spacing { squeezed }
import ./tester { Tester, after_typing, down, up }

test "each row on the screen is its own finding, or its own part" {
  rows = after_typing("sA\ro1%\rsB\ro50%\rpC\ro10%\r").rows()
  for row in ["1 pair 5% 1 in 20 B + C", "2 single 1% 1 in 100 A", "A 1%", "B 50%", "C 10%"] {
    expect rows.count(shown => shown.contains(row)) == 1
  }
}

test "the screen ranks a pair with one estimate at that estimate" {
  screen = squeezed(after_typing("sAmp\ro50%\rsRx A\ro0.001%\rpRx B\r").screen())
  expect screen.contains("1 single 50% 1 in 2 Amp")
  expect screen.contains("2 pair ≤0.001% no estimate Rx A + Rx B")
}

test "the note under the report explains the rank of a pair with one estimate" {
  var tester = after_typing("sClock\rsA\ro1%\rpB\r\t")
  expect tester.screen().contains("Failures that have no estimate come first")
  expect tester.press(down).text().contains("This pair ranks at its one estimate")
}

test "the total and the shares follow each edit, undo and redo" {
  var tester = after_typing("")
  expect not tester.screen().contains("Odds of losing")
  tester.press("sA\ro10%\rpB\ro10%\r")
  expect tester.shows_total("1% (1 in 100)")
  tester.press("wcBus\r")
  expect tester.shows_total("1% to 100% (1 part has no estimate)")
  expect tester.shows("A 10% ?")
  tester.press("\t\t{down}{down}o5%")
  expect tester.shows_total("1% to 100% (1 part has no estimate)")
  tester.press("\r")
  expect tester.shows_total("5.95% (1 in 16.8)")
  for part in ["A 10% 16.0%", "B 10% 16.0%", "Bus 5% 83.2%"] { expect tester.shows(part) }

  expect tester.screen().contains("Total if it fails: 100%")
  tester.press(up.repeat(2))
  expect tester.rows().has("A: 10%, needs power from Bus Total if it fails: 14.5%")
  expect tester.press("u").text().contains("Total if it fails: 10% to 100%")
  expect tester.shows_total("1% to 100% (1 part has no estimate)")
  tester.press("U")
  expect tester.shows_total("5.95% (1 in 16.8)")
}

test "erasing the one part that has no estimate ends the range" {
  var tester = Tester(design.example())
  tester.press("lllljo?\r")
  expect tester.shows_total("3.54% to 11.3% (1 part has no estimate)")
  tester.press("x")
  expect tester.shows_total("11.3% (1 in 8.9)")
}

test "the longest figures are shown in full on a small screen" {
  var tester = after_typing("sA\ro1.11e-8\rpB\ro1.11e-8\rpC\ro1.11e-8\rpD\r")
  expect tester.rows()
    .join(" ")
    .contains("0% to 0.000000000000000000000137% (1 part has no estimate)")
  tester = after_typing(
    "s{"Long name ".repeat(9)}\ro0\rpB\ro1.11e-9\rpC\ro1.11e-9\rpD\r\t\t{down.repeat(3)}"
  )
  expect tester.screen().contains("Total if it fails: 0% to 0.000000000000000123%")
}

test "eight wide voting groups have their figures, and keep them when one needs fewer" {
  var tester = Tester(on_buses(List.filled(8, Bank { needed: 9, size: 12 })))
  expect tester.shows_total("0.127% (1 in 790)")
  expect tester.shows("A1 2% 3.2%")
  expect tester.press("\t\t").text().contains("Total if it fails: 0.326%")
  tester.press("\x1b")
  expect not tester.press("-").text().contains("too tangled") and tester.state.revision == 1
}

test "a design that's too tangled has no figures, and all else works" {
  var tester = Tester(Design { chain: tangled_chain() })
  tester.press("wwSAmp\ro1%\r\t\t")
  expect tester.shows_total("too tangled to work out")
  expect tester.shows("Amp 1% ?")
  tester.press("\x1b[H")
  expect tester.screen().contains("Service ends if Amp fails.")
  expect tester.screen().contains("Total if it fails: ?")
}
