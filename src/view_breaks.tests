// The break that the screen shows for a failure or a part that's selected in a list.
import random
import ./design { Design }
import ./diagram { Name }
import ./notation { circled, drawn }
import ./spacing { squeezed }
import ./tester { Tester, after_typing, down, example_after, right, up }

fn Tester.drawing_panel(edit self) -> Text { @screen().cut_text("╭ Ends the service").0 }

// The words in the drawing's panel, without its border, as if they were on one line.
fn Tester.panel_words(edit self) -> Text { squeezed(@drawing_panel().replace("│", " ")) }

// The parts whose failure is on show, which is none while the drawing has the focus.
fn Tester.supposed(self) -> List<Name> {
  match @session.focused_name() else "" {
    "report" => @state.study.findings[@state.finding_row].failure.names()
    "parts" => [@state.study.parts_in_use[@state.part_row]]
    else => []
  }
}

test "selecting a finding shows its break, until Esc goes back to the drawing" {
  var tester = Tester(design.example())
  expect tester.press("\t").text().contains("Service ends if Gyro PSU fails.")
  screen = tester.press("{down}{down}").text()
  expect screen.count("✗Clock✗") == 2 and screen.contains("·OUT")
  expect not tester.press("\x1b").text().contains("✗")
}

test "every row of the report shows its own break" {
  var tester = Tester(design.example())
  var screen = tester.press("\t").text()
  for finding in copy tester.state.study.findings {
    expect screen.contains("Service ends if {finding.failure.names().join(" and ")} fail")
    expect screen.contains("·OUT")
    screen = tester.press(down).text()
  }
}

test "choosing a part shows whether its spare takes over" {
  screen = example_after("\t\t").text()
  expect screen.contains("Service continues if Amp fails.") and screen.contains("─OUT")
}

test "a pair of long names can be read in full, though its row is cut short" {
  tube = "Travelling wave tube amplifier"
  var tester = after_typing("s{tube} A\rp{tube} B\r\t")
  expect tester.panel_words().contains("Service ends if {tube} A and {tube} B fail.")
}

test "a selected failure is named in full beside its break, for names of up to a line" {
  stem = "Solar ".repeat(each(0..=12))
  var tester = after_typing("s{stem}A\rp{stem}B\rc{stem}P\rws{stem}C\r\t")
  expect tester.state.study.findings.size == 3
  for finding in copy tester.state.study.findings {
    shown = tester.panel_words()
    expect shown.contains("Service ends if {finding.failure.names().join(" and ")} fail")
    expect shown.contains("✗")
    tester.press(down)
  }
}

test "a long list of blocks without power leaves room for the drawing" {
  names = List.filled_by(200, at => "Unit{at}")
  known = circled(names.map(name => (name, "Bus")))
  var tester = Tester(Design { chain: drawn(names.join(" ")), parts: known })
  screen = tester.press("\t").text()
  expect screen.contains("Service ends if Bus fails.") and screen.contains("✗Unit0✗")
}

test "a break that's off the screen is scrolled to, and the arrows visit each stopped block" {
  spacer = "(B | C | D) ".repeat(20)
  var tester = Tester(Design { chain: drawn("(A | Near | C) {spacer} A (Far | C | D)") })
  expect tester.press("\t").text().contains("[Far]")
  expect tester.press(right).text().contains("[Near]")
}

test "the break is shown, and not a block of the same part whose spare takes over" {
  chain = drawn("((A | Spare) {"(C | D | E) ".repeat(20)} A Beyond | B)")
  var tester = Tester(Design { chain })
  screen = tester.press("\t").text()
  expect screen.contains("Service ends if A and B fail.") and screen.contains("·[Beyond]")
}

test "a finding that's selected again shows its break, wherever the arrows had scrolled to" {
  var tester = Tester(Design { chain: drawn("Near A {"(B | C | D) ".repeat(20)} (A | Far | C)") })
  expect tester.press("\t").text().contains("[Near]")
  expect tester.press(right).text().contains("[Far]")
  tester.press("\x1b")
  expect tester.press("\t").text().contains("[Near]")
}

test "a failure that has just been selected looks as it does in a new session" (seed: u64) {
  var rng = random.new(seed)
  var tester = Tester(Design { chain: drawn("A B {"(A | B | C D E F G H) ".repeat(6)} B A") })
  tester.press("o1%\r")  // Undoing this reorders the report.
  keys: List<Text> = [up, down, "\t", "\t", "\x1b[Z", "\x1b", "u", "U"]
  for _ in 0..20 {
    tester.press(right.repeat(rng.below(4)))
    before = tester.supposed()
    tester.press(keys[rng.below(keys.size)])
    if tester.supposed().is_empty() or tester.supposed() == before { continue }

    var fresh = Tester(tester.state.study.design)
    fresh.state.finding_row = tester.state.finding_row
    fresh.state.part_row = tester.state.part_row
    fresh.press(if tester.session.focused_name() == "report" { "\t" } else { "\t\t" })
    expect tester.drawing_panel() == fresh.drawing_panel()
  }
}
