// A Session runs the view with no terminal.
import random
import extra/tui { Frame }
import ./design { Design }
import ./notation { circled, drawn, written }
import ./odds { Odds }
import ./risk
import ./samples { Bank, nested, on_buses, random_design, tangled_chain }
import ./sheet
import ./spacing { squeezed, squeezed_lines }

const down = "\x1b[B"
const right = "\x1b[C"
const arrows: List<Text> = ["\x1b[A", down, right, "\x1b[D"]

type Tester { state: App, session: ui.Session }

fn Tester.new(take start: Design) -> Tester {
  Tester { state: App.new(start), session: ui.Session.new((80, 24)) }
}

fn Tester.press(edit self, keys: Str) -> ignorable Frame {
  @session.send_keys(keys, uses_alt: false)
  edit state = @state
  @session.render((edit provider) => with ui.View = edit provider { show(edit state, "sat.json") })
}

fn example_after(keys: Str) -> Frame {
  var tester = Tester(design.example())
  tester.press(keys)
}

test "the example fits a small terminal, above its report" {
  screen = example_after("").text()
  expect screen.contains("IN─[Antenna]") and screen.contains("─OUT")
  expect screen.contains("4 single failures, 10 pairs") and screen.contains("1 in 66.7")
}

test "the arrows and their letters move the selection" {
  expect ui.highlighted_text(example_after(each("{right}{down}", "lj"))).trim() == "[Rx B]"
}

fn after_typing(keys: Str) -> Tester {
  var tester = Tester(Design {})
  tester.press(keys)
  tester
}

fn Tester.drawing(self) -> Text { written(@state.study.design.chain) }
fn Tester.screen(edit self) -> Text { @press("").text() }

fn Tester.failures(self) -> Text {
  @state.study.findings.map(finding => finding.failure.names().join("+")).join(" ")
}

test "the report follows the drawing as it's made" {
  var tester = after_typing("sA\rsB\r")
  expect tester.failures() == "A B"
  tester.press("pC\r")
  expect tester.failures() == "A B+C"
  tester.press("hgD\rE\r")
  expect tester.drawing() == "2(A | D | E) (B | C)"
  expect tester.screen().contains("0 single failures, 4 pairs")
}

// The keys start on B.
fn drawing_after(keys: Str) -> Text {
  var tester = Tester(Design { chain: drawn("2(A B C | D | E)") })
  tester.press("l{keys}")
  tester.drawing()
}

test drawing_after {
  "sX\r"     => "2(A B X C | D | E)"
  "SX\r"     => "2(A X B C | D | E)"
  "nX\r"     => "2(A X C | D | E)"
  "pX\r"     => "2(A (B | X) C | D | E)"
  "d"        => "2(A (B | B #2) C | D | E)"
  "bX\r"     => "2(A B C | D | E | X)"
  "gX\rY\r"  => "2(A 2(B | X | Y) C | D | E)"
  "r\x15X\r" => "2(A X C | D | E)"
  "+"        => "3(A B C | D | E)"
  "-"        => "(A B C | D | E)"
  "x"        => "2(A C | D | E)"
  "\x1b[3~"  => "2(A C | D | E)"
  "[x"       => "2(C | D | E)"
  "]x"       => "2(A | D | E)"
  "wx"       => "2(D | E)"
  "H"        => "2(B A C | D | E)"
  "L"        => "2(A C B | D | E)"
  "J"        => "2(D | A B C | E)"
  "jjK"      => "2(A B C | E | D)"
}

test "odds and a circle go to every part that's selected, inside groups too, and to no other" {
  var tester = Tester(Design { chain: drawn("A (B | C) D") })
  tester.press("]o2%\rcP\r")
  known = tester.state.study.design.parts
  expect known.keys() == ["A", "B", "C"]
  for _, part in known { expect part == parts.Part { odds: 0.02, supplies: ["P"] } }
}

test "each row on the screen is its own finding, or its own part" {
  rows = after_typing("sA\ro1%\rsB\ro50%\rpC\ro10%\r").rows()
  for row in ["1 pair 5% 1 in 20 B + C", "2 single 1% 1 in 100 A", "A 1%", "B 50%", "C 10%"] {
    expect rows.count(shown => shown.contains(row)) == 1
  }
}

test "a name that's typed again is the same part, and the prompt says so" {
  var tester = after_typing("sClock\rpclo")
  expect tester.screen().contains("A separate part from Clock.")
  expect tester.press("CK").text().contains("The same part as Clock.")
  tester.press("\r")
  expect tester.drawing() == "(Clock | Clock)" and tester.failures() == "Clock"
  expect after_typing("sA\rgGyro\rgyro\r").failures() == "Gyro"
}

test "the prompt knows the second of three, which isn't drawn yet" {
  var tester = after_typing("sA\rgGyro\rgy")
  expect tester.screen().contains("A separate part from Gyro.")
  expect tester.press("ro").text().contains("The same part as Gyro.")
}

test "at every question, the prompt calls a name the same part just if it adds none" {
  (keys, second): (Text, Text) = each(
    ("s", "A"),
    ("S", "A"),
    ("p", "A"),
    ("b", "A"),
    ("n", "A"),
    ("c", "A"),
    ("gA\r", "A"),
    ("gNew\r", "New"),
    ("gold\r", "Old"),
  )
  var tester = after_typing("sA\rcBus\rsOld\ro1%\rxpB\r")
  named = tester.state.study.parts_in_use + [second]
  screen = tester.press(keys + each("a", "b us", "OLD", "new", "Other")).text()
  tester.press("\r")
  expect tester.state.question is none
  expect screen.contains("The same part as")
    == tester.state.study.parts_in_use.all(name => named.has(name))
}

test "every question that takes a name knows the part by another spelling" {
  keys = each("sbu s", "Sbu s", "pbu s", "bbu s", "nbu s", "cbu s", "gbu s\rC", "gC\rbu s")
  tester = after_typing("sBus\rsA\rpB\r{keys}\r")
  expect tester.state.revision == 4 and tester.state.study.parts_in_use.has("Bus")
  expect not tester.state.study.design.to_json().contains("bu s")
}

test "a question takes every key until it's answered or canceled" {
  var tester = after_typing("s\r")
  expect tester.screen().contains("Type a name")
  tester.press("qu\tx\rsB\x1b")
  tester.press("sC\r")
  expect tester.drawing() == "qux C" and not tester.session.has_quit()
}

test "a key that can't act says why" {
  var tester = after_typing("p")
  expect tester.screen().contains("Draw a block first")
  expect tester.press("sA\rb").text().contains("isn't in a group")
  expect not tester.press("l").text().contains("isn't in a group")
}

test "Shift and an arrow moves a block" {
  expect after_typing("sA\rsB\r" + each("H", "\x1b[1;2D")).drawing() == "B A"
}

test "a block moves past another block of the same part" {
  expect after_typing("sA\rsA\rsB\rhhLL").drawing() == "A B A"
  expect after_typing("sA\rpA\rpB\rkkJJ").drawing() == "(A | B | A)"
}

test "undo and redo bring back the drawing and its report" {
  var tester = after_typing("sA\rpB\rxu")
  expect tester.drawing() == "(A | B)" and tester.failures() == "A+B"
  expect tester.press("uuu").text().contains("nothing to undo")
  tester.press("UU")
  expect tester.drawing() == "(A | B)"
  expect tester.press("sC\rU").text().contains("nothing to redo")
}

test "u goes back through every kind of change, and U forward again" {
  var tester = Tester(Design {}), files: List<Text> = [Design {}.to_json()]
  changes: List<Text> = [
    "e",
    "sA\r",
    "SB\r",
    "L",
    "pC\r",
    "bD\r",
    "+",
    "K",
    "gE\rF\r",
    "nG\r",
    "o2%\r",
    "cP\r",
    "r\x15H\r",
    "d",
    "C",
    "x",
  ]
  for keys in changes {
    tester.press(keys)
    expect not files.has(tester.state.study.design.to_json())
    files.push(tester.state.study.design.to_json())
  }

  for file in reverse files {
    expect tester.state.study.design.to_json() == file
    tester.press("u")
  }

  for file in files {
    expect tester.state.study.design.to_json() == file
    tester.press("U")
  }
}

test "the example never replaces a drawing" {
  expect after_typing("e").state.study.design == design.example()
  expect after_typing("sA\re").drawing() == "A"
}

test "nor does it replace what's known about an erased part" {
  var tester = after_typing("sA\ro2%\rx")
  expect not tester.screen().contains("press e")
  tester.state.open_example()
  expect tester.state.study.design.parts.keys() == ["A"]
}

test "groups can't be nested deeper than a file can hold" {
  var tester = Tester(nested("A", 124))
  tester.press("gB\rC\r".repeat(6))
  expect tester.press("gB\rC\r").text().contains("nested that deeply")
  current = tester.state.study.design
  expect Design.from_json(current.to_json()) == current
}

test "nor by a copy, which then leaves no new part behind" {
  var tester = Tester(nested("A C", 127))
  before = copy tester.state.selected
  expect tester.press(each("pX\r", "d")).text().contains("nested that deeply")
  expect tester.state.selected == before

  // The outermost group has room for one more block, but not for a copy of itself.
  expect tester.press("w".repeat(128) + "d").text().contains("nested that deeply")
  expect tester.state.revision == 0 and tester.state.study.design == nested("A C", 127)
}

test "circling both spares makes their supply a single failure" {
  var tester = after_typing("sA\rpB\rcBus\r")
  expect tester.failures() == "A+B A+Bus"
  tester.press("kc\r")
  expect tester.failures() == "Bus A+B"
  tester.press("wC")
  expect tester.failures() == "A+B"
  expect tester.press("cbus\r").text().count("╭bus╮") == 2
}

test "a part keeps its odds and its supply when it's erased and drawn again" {
  var tester = after_typing("sA\rsB\rcBus\ro2%\rxpb")
  expect tester.screen().contains("B was here before")
  tester.press("\r")
  expect tester.failures() == "A+Bus A+B" and tester.screen().contains("╰2%╌╯")
}

test "spares that are erased and drawn again still share their supply, despite a rename" {
  var tester = after_typing("sX\rsA\rpB\rwcBus\rxr\x15Bus\r")
  expect tester.screen().contains("Bus is the supply of A, which was erased.")
  tester.press("\x15Y\rsA\rpB\r")
  expect tester.failures() == "Bus Y A+B"
}

test "odds reorder the report, and bad odds are asked for again" {
  var tester = after_typing("sA\ro1%\rsB\ro1 in 10")
  expect tester.screen().contains("That's 10%, or 1 in 10.")
  tester.press("\r")
  expect tester.failures() == "B A"
  expect tester.press("ho5\r").text().contains("Give odds such as")
  tester.press("0%\r")
  expect tester.failures() == "A B"
  tester.press("lo?\r")
  expect tester.failures() == "B A" and tester.screen().contains("no estimate")
}

test "the list of parts reaches a supply, which has no block" {
  var tester = after_typing("sA\rcP\r\t\t{down}o3%\rcSun\rr\x15Bus\r")
  expect tester.failures() == "A Sun Bus"
  expect tester.session.focused_name() == "parts" and tester.state.chosen_part() == "Bus"
  expect tester.press("r\x15a\r").text().contains("a part called A already")
}

test "Enter alone reuses the last supply by its new name, and not once it's been undone" {
  var tester = after_typing("sA\rpB\rcP\r\t\t{down}{down}r\x15\r")
  expect tester.screen().contains("Type a name")
  tester.press("Bus\r\x1b")
  tester.press("kc\r")
  expect tester.failures() == "Bus A+B"
  expect tester.press("uuuc\r").text().contains("Type a name")
}

test "selecting a finding shows its break, until Esc goes back to the drawing" {
  var tester = Tester(design.example())
  expect tester.press("\t").text().contains("Service ends if Gyro PSU fails.")
  screen = tester.press("{down}{down}").text()
  expect screen.count("✗Clock✗") == 2 and screen.contains("·OUT")
  expect not tester.press("\x1b").text().contains("✗")
}

test "every row of the report shows its own break" {
  var tester = Tester(design.example())
  var screen = tester.press("\t").text()
  for finding in copy tester.state.study.findings {
    expect screen.contains("Service ends if {finding.failure.names().join(" and ")} fail")
    expect screen.contains("·OUT")
    screen = tester.press(down).text()
  }
}

// The words in the drawing's panel, without its border, as if they were on one line.
fn Tester.panel_words(edit self) -> Text { squeezed(@drawing_panel().replace("│", " ")) }

test "a pair of long names can be read in full, though its row is cut short" {
  tube = "Travelling wave tube amplifier"
  var tester = after_typing("s{tube} A\rp{tube} B\r\t")
  expect tester.panel_words().contains("Service ends if {tube} A and {tube} B fail.")
}

test "a selected failure is named in full beside its break, for names of up to a line" {
  stem = "Solar ".repeat(each(0..=12))
  var tester = after_typing("s{stem}A\rp{stem}B\rc{stem}P\rws{stem}C\r\t")
  expect tester.state.study.findings.size == 3
  for finding in copy tester.state.study.findings {
    shown = tester.panel_words()
    expect shown.contains("Service ends if {finding.failure.names().join(" and ")} fail")
    expect shown.contains("✗")
    tester.press(down)
  }
}

test "a long list of blocks without power leaves room for the drawing" {
  names = List.filled_by(200, at => "Unit{at}")
  known = circled(names.map(name => (name, "Bus")))
  var tester = Tester(Design { chain: drawn(names.join(" ")), parts: known })
  screen = tester.press("\t").text()
  expect screen.contains("Service ends if Bus fails.") and screen.contains("✗Unit0✗")
}

test "choosing a part shows whether its spare takes over" {
  screen = example_after("\t\t").text()
  expect screen.contains("Service continues if Amp fails.") and screen.contains("─OUT")
}

test "a break that's off the screen is scrolled to, and the arrows visit each stopped block" {
  spacer = "(B | C | D) ".repeat(20)
  var tester = Tester(Design { chain: drawn("(A | Near | C) {spacer} A (Far | C | D)") })
  expect tester.press("\t").text().contains("[Far]")
  expect tester.press(right).text().contains("[Near]")
}

test "the break is shown, and not a block of the same part whose spare takes over" {
  chain = drawn("((A | Spare) {"(C | D | E) ".repeat(20)} A Beyond | B)")
  var tester = Tester(Design { chain })
  screen = tester.press("\t").text()
  expect screen.contains("Service ends if A and B fail.") and screen.contains("·[Beyond]")
}

test "a finding that's selected again shows its break, wherever the arrows had scrolled to" {
  var tester = Tester(Design { chain: drawn("Near A {"(B | C | D) ".repeat(20)} (A | Far | C)") })
  expect tester.press("\t").text().contains("[Near]")
  expect tester.press(right).text().contains("[Far]")
  tester.press("\x1b")
  expect tester.press("\t").text().contains("[Near]")
}

// The parts whose failure is on show, which is none while the drawing has the focus.
fn Tester.supposed(self) -> List<Name> {
  match @session.focused_name() else "" {
    "report" => @state.study.findings[@state.finding_row].failure.names()
    "parts" => [@state.study.parts_in_use[@state.part_row]]
    else => []
  }
}

fn Tester.drawing_panel(edit self) -> Text { @screen().cut_text("╭ Ends the service").0 }

test "a failure that has just been selected looks as it does in a new session" (seed: u64) {
  var rng = random.new(seed)
  var tester = Tester(Design { chain: drawn("A B {"(A | B | C D E F G H) ".repeat(6)} B A") })
  tester.press("o1%\r")  // Undoing this reorders the report.
  keys: List<Text> = [arrows[0], down, "\t", "\t", "\x1b[Z", "\x1b", "u", "U"]
  for _ in 0..20 {
    tester.press(right.repeat(rng.below(4)))
    before = tester.supposed()
    tester.press(keys[rng.below(keys.size)])
    if tester.supposed().is_empty() or tester.supposed() == before { continue }

    var fresh = Tester(tester.state.study.design)
    fresh.state.finding_row = tester.state.finding_row
    fresh.state.part_row = tester.state.part_row
    fresh.press(if tester.session.focused_name() == "report" { "\t" } else { "\t\t" })
    expect tester.drawing_panel() == fresh.drawing_panel()
  }
}

expect example_after("l").text().contains("Rx A: 4%, needs power from Bus A and Battery")

test "the help fits a small terminal, and takes the keys while it's open" {
  var tester = Tester(design.example())
  screen = tester.press("?x").text()
  expect screen.contains("two must survive") and screen.contains("fail together")
  expect screen.contains("copy the selection") and screen.contains("Keys (Esc closes this)")
  for (_, meaning) in help.keys { expect screen.contains(meaning) }
  expect not tester.press("q").text().contains("fail together") and not tester.session.has_quit()
  expect tester.state.revision == 0
}

test "any keys, on a screen of any size, leave a design that saves and a report that fits it" (
  seed: u64,
) {
  var rng = random.new(seed)
  var tester = Tester(if rng.below(2) == 0 { design.example() } else { Design {} })
  tester.session.resize((1 + rng.below(100), 1 + rng.below(30)))
  keys = "hjkl[]wHJKL+-dxxCuU\t\t\x1b".char_list()
  questions = "sSpgbncor".char_list()
  answers: List<Text> = [
    "A",
    "a ",
    "B",
    "Bus A",
    "電池",
    "e\u{301}",
    "\u{301}",
    "",
    "5%",
    "?",
    "\x15C",
  ]
  for _ in 0..25 {
    tester.press(match rng.below(5) {
      0 | 1 => "{keys[rng.below(keys.size)]}"
      2 => arrows[rng.below(arrows.size)]
      else => "{questions[rng.below(questions.size)]}{answers[rng.below(answers.size)]}\r"
    })
  }

  current = tester.state.study.design
  expect Design.from_json(current.to_json()) == current
  expect tester.state.study.findings == report.findings(current.chain, current.parts)
  expect tester.state.study.risk == risk.Risk.of(current.chain, current.parts)
}

test "a name that's pasted with a non-breaking hyphen isn't its own spare" {
  var tester = after_typing("sRx-A\rpRx\u{2011}A")
  expect tester.screen().contains("The same part as Rx-A.")
  expect not tester.screen().contains("separate part")
  tester.press("\r")
  expect tester.failures() == "Rx-A"
  expect after_typing("sRx-A\rpRx A\r").failures() == "Rx A+Rx-A"
}

test "every question that takes a name knows the part by another dash" {
  keys = each("s", "S", "p", "b", "n", "c", "gA\r", "gNew-1\rnew\u{2212}1\rs")
  var tester = after_typing("sRx-1\rsA\rpB\r{keys}Rx\u{2013}")
  expect tester.screen().contains("A separate part from Rx-1.")
  expect tester.press("1").text().contains("The same part as Rx-1.")
  tester.press("\r")
  expect tester.state.question is none
  expect tester.state.study.parts_in_use.all(name => name.is_ascii())
}

test "the screen ranks a pair with one estimate at that estimate" {
  screen = squeezed(after_typing("sAmp\ro50%\rsRx A\ro0.001%\rpRx B\r").screen())
  expect screen.contains("1 single 50% 1 in 2 Amp")
  expect screen.contains("2 pair ≤0.001% no estimate Rx A + Rx B")
}

test "the note under the report explains the rank of a pair with one estimate" {
  var tester = after_typing("sClock\rsA\ro1%\rpB\r\t")
  expect tester.screen().contains("Failures that have no estimate come first")
  expect tester.press(down).text().contains("This pair ranks at its one estimate")
}

test "a part that's circled by two supplies needs both" {
  expect after_typing("sA\rcP\rcQ\r").failures() == "A P Q"
}

expect after_typing("sBus 1 2\rpBus 12\r").failures() == "Bus 1 2"

// The screen's rows, with single spaces.
fn Tester.rows(edit self) -> List<Text> { squeezed_lines(@screen()) }

fn Tester.shows_total(edit self, total: Str) -> Bool {
  @rows().has("Odds of losing the service: {total}")
}

test "the total and the shares follow each edit, undo and redo" {
  var tester = after_typing("")
  expect not tester.screen().contains("Odds of losing")
  tester.press("sA\ro10%\rpB\ro10%\r")
  expect tester.shows_total("1% (1 in 100)")
  tester.press("wcBus\r")
  expect tester.shows_total("1% to 100% (1 part has no estimate)")
  expect tester.rows().any(row => row.contains("A 10% ?"))
  tester.press("\t\t{down}{down}o5%")
  expect tester.shows_total("1% to 100% (1 part has no estimate)")
  tester.press("\r")
  expect tester.shows_total("5.95% (1 in 16.8)")
  for part in ["A 10% 16.0%", "B 10% 16.0%", "Bus 5% 83.2%"] {
    expect tester.rows().any(row => row.contains(part))
  }

  expect tester.screen().contains("Total if it fails: 100%")
  tester.press(arrows[0].repeat(2))
  expect tester.rows().has("A: 10%, needs power from Bus Total if it fails: 14.5%")
  expect tester.press("u").text().contains("Total if it fails: 10% to 100%")
  expect tester.shows_total("1% to 100% (1 part has no estimate)")
  tester.press("U")
  expect tester.shows_total("5.95% (1 in 16.8)")
}

test "erasing the one part that has no estimate ends the range" {
  var tester = Tester(design.example())
  tester.press("lllljo?\r")
  expect tester.shows_total("3.54% to 11.3% (1 part has no estimate)")
  tester.press("x")
  expect tester.shows_total("11.3% (1 in 8.9)")
}

test "the longest figures are shown in full on a small screen" {
  var tester = after_typing("sA\ro1.11e-8\rpB\ro1.11e-8\rpC\ro1.11e-8\rpD\r")
  expect tester.rows()
    .join(" ")
    .contains("0% to 0.000000000000000000000137% (1 part has no estimate)")
  tester = after_typing(
    "s{"Long name ".repeat(9)}\ro0\rpB\ro1.11e-9\rpC\ro1.11e-9\rpD\r\t\t{down.repeat(3)}"
  )
  expect tester.screen().contains("Total if it fails: 0% to 0.000000000000000123%")
}

test "a design that's too tangled has no figures, and all else works" {
  var tester = Tester(Design { chain: tangled_chain() })
  tester.press("wwSAmp\ro1%\r\t\t")
  expect tester.shows_total("too tangled to work out")
  expect tester.rows().any(row => row.contains("Amp 1% ?"))
  tester.press("\x1b[H")
  expect tester.screen().contains("Service ends if Amp fails.")
  expect tester.screen().contains("Total if it fails: ?")
}

fn Tester.selection(self) -> Text { written(@state.selected.stages(@state.study.design.chain)) }

fn Tester.part(self, name: Name) -> parts.Part { @state.study.design.parts[name] }

test "a copy of the antenna is its spare, and is one change to undo" {
  var tester = Tester(design.example())
  expect tester.press("d").text().contains("3 single failures, 11 pairs")
  expect tester.drawing().starts_with("(Antenna | Antenna #2) (Rx A")
  expect tester.part("Antenna #2") == parts.Part { odds: 0.001 }
  expect tester.state.study.findings[13].cells(14)
    == ["14", "pair", "0.0001%", "1 in 1,000,000", "Antenna + Antenna #2"]
  expect tester.shows_total("4.06% (1 in 24.6)")
  copied = copy tester.state.study.design
  tester.press("u")
  expect tester.state.study.design.to_json() == design.example().to_json()
  expect tester.shows_total("4.16% (1 in 24.1)")
  tester.press("U")
  expect tester.state.study.design == copied and tester.selection() == "Antenna #2"
}

const string_on_bus_a = "sRx\ro4%\rsAmp\ro8%\rwcBus A\r\t\t\x1b[Ao1%\r\x1b"

test "a copy of a string has its odds and its supply" {
  var tester = after_typing(string_on_bus_a)
  expect tester.shows_total("12.6% (1 in 8)")
  tester.press("d")
  expect tester.drawing() == "(Rx Amp | Rx #2 Amp #2)" and tester.selection() == "Rx #2 Amp #2"
  expect tester.part("Rx #2") == parts.Part { odds: 0.04, supplies: ["Bus A"] }
  expect tester.part("Amp #2") == parts.Part { odds: 0.08, supplies: ["Bus A"] }
  expect tester.failures() == "Bus A Amp+Amp #2 Amp+Rx #2 Amp #2+Rx Rx+Rx #2"
  expect tester.shows_total("2.35% (1 in 42.5)")
}

test "the copy can go straight to another supply, and the originals stay on theirs" {
  var tester = after_typing(string_on_bus_a)
  tester.press("dCcBus B\r\t\t{down}o1%\r")
  for name in ["Rx", "Amp"] {
    expect tester.part(name).supplies == ["Bus A"]
      and tester.part("{name} #2").supplies == ["Bus B"]
  }

  expect tester.screen().contains("0 single failures, 9 pairs")
  expect tester.shows_total("1.58% (1 in 63.4)")
}

test "copies join one group, and an erased one keeps its number" {
  var tester = after_typing("sAmp\ro10%\rdd")
  expect tester.drawing() == "(Amp | Amp #2 | Amp #3)" and tester.failures() == ""
  expect tester.shows_total("0.1% (1 in 1,000)")
  tester.press("xkd")
  expect tester.drawing() == "(Amp | Amp #2 | Amp #4)"
  expect after_typing("sAmp\rdxd").drawing() == "(Amp | Amp #3)"
}

test "a copy backs up one of three voters, or their whole group" {
  var tester = after_typing("sX\rgY\rZ\rwo10%\rhd")
  expect tester.drawing() == "2((X | X #2) | Y | Z)" and tester.failures() == "Y+Z"
  expect tester.shows_total("1.18% (1 in 84.7)")
  tester.press("uwd")
  expect tester.drawing() == "(2(X | Y | Z) | 2(X #2 | Y #2 | Z #2))" and tester.failures() == ""
  expect tester.shows_total("0.0784% (1 in 1,276)")
}

test "an empty drawing has nothing to copy, and a copy makes up no odds" {
  var tester = after_typing("d")
  expect tester.screen().contains("Draw a block first, with s.") and tester.state.revision == 0
  tester.press("sRx\rd")
  expect tester.shows_total("0% to 100% (2 parts have no estimate)")
  tester.press("o5%\r")
  expect tester.part("Rx #2").odds == Odds(0.05) and not tester.state.study.design.parts.has("Rx")
  expect tester.shows_total("0% to 5% (1 part has no estimate)")
}

test "a part that's drawn twice in the selection has one copy" {
  var tester = Tester(Design { chain: drawn("(A Clock | B Clock)") })
  tester.press("wwd")
  expect tester.drawing() == "(A Clock | B Clock | (A #2 Clock #2 | B #2 Clock #2))"
  expect tester.failures() == "Clock+Clock #2"
}

test "numbers go by the list of parts, and not by the drawing" {
  expect after_typing("sRx #2\rsRx\rsRx #10\rwd").selection() == "Rx #5 Rx #3 Rx #4"
}

test "a copy is on its original's supply, though that's copied too" {
  expect after_typing("sPSU\rsRx\rcPSU\rwd").part("Rx #2").supplies == ["PSU"]
}

test "d does nothing in the report, the list of parts or the help" {
  var tester = Tester(design.example())
  tester.press(each("\td", "\t\td", "?d"))
  expect tester.state.revision == 0 and tester.state.notice.is_empty()
}

const circles_removed = "Circles removed. Press u to undo."

test "C a second after Esc removes a circle and says so, and u brings it back" {
  var tester = Tester(design.example())
  tester.press("lll\x1b")
  for _ in 0..10 {
    tester.session.advance(100ms)
    tester.press("")
  }

  expect tester.press("C").text().contains(circles_removed)
  expect tester.part("Gyro 1").supplies.is_empty() and tester.shows_total("2.86% (1 in 34.9)")
  expect not tester.press("u").text().contains(circles_removed)
  expect tester.shows_total("4.16% (1 in 24.1)")
}

test "C says so just when it removes a circle, in the drawing or the list of parts" {
  (keys, removes): (Text, Bool) =
    each(("C", false), ("wC", true), ("lCC", false), ("\t\tC", false), ("\tC", false))
  expect example_after(keys).text().contains(circles_removed) == removes
  expect example_after("\t\t{down.repeat(3)}C").text().contains(circles_removed)
}

test "eight wide voting groups have their figures, and keep them when one needs fewer" {
  var tester = Tester(on_buses(List.filled(8, Bank { needed: 9, size: 12 })))
  expect tester.shows_total("0.127% (1 in 790)")
  expect tester.rows().any(row => row.contains("A1 2% 3.2%"))
  expect tester.press("\t\t").text().contains("Total if it fails: 0.326%")
  tester.press("\x1b")
  expect not tester.press("-").text().contains("too tangled") and tester.state.revision == 1
}

const clock_is_shared = "Clock is shared, but its copy is a separate part."

test "copying one receiver's string says that Clock is shared, and n shares it again" {
  var tester = Tester(design.example())
  tester.press("lwd")
  expect tester.rows().has(clock_is_shared) and tester.shows_total("3.61% (1 in 27.7)")
  tester.session.advance(1m)
  expect tester.rows().has(clock_is_shared)
  expect not tester.press("k").text().contains("is shared")
  tester.press("jl")
  expect tester.selection() == "Clock #2"
  tester.press("nClock\r")
  expect tester.failures().starts_with("Gyro PSU Amp+Spare amp Clock Gyro 1")
  expect tester.shows_total("3.98% (1 in 25.1)")
}

test "a copy warns of just the parts that are used for more than the selected blocks" (seed: u64) {
  var rng = random.new(seed)
  before = random_design(edit rng)
  var tester = Tester(before)
  for _ in 0..rng.below(8) { tester.press("{"hjkl[]w".char_list()[rng.below(7)]}") }

  // Whatever is still drawn once X takes the selection's place is drawn outside it.
  var rest = sheet.Sheet { root: before.chain, selected: tester.state.selected }
  rest.substitute("X")
  (listed, selected) = (before.parts_in_use(), tester.selection())
  supplies = listed.flat_map(name => parts.supplies_of(before.parts, name))
  shared = listed.filter(name => {
    selected.contains(name) and (written(rest.root).contains(name) or supplies.has(name))
  })

  tester.press("d")
  expect tester.state.notice == match shared {
    [] => ""
    [name] => "{name} is shared, but its copy is a separate part."
    else =>
      "{shared[0]} and {shared.size - 1} more are shared, but their copies are separate parts."
  }
}

test "there's no warning if every Clock is selected, or for the antenna" {
  var tester = Tester(design.example())
  tester.press(each("lwwd", "d"))
  expect tester.state.revision == 1 and tester.state.notice.is_empty()
}

test "a warning about several parts names the first in the list of parts" {
  chain = drawn(each("Bus Rx Clock (Clock | Amp)", "Clock Rx Bus (Clock | Amp)"))
  var tester = Tester(Design { chain, parts: circled([("Rx", "Bus")]) })
  tester.press("]]d")
  expect tester.rows().has("Bus and 1 more are shared, but their copies are separate parts.")
  expect tester.part("Rx #2").supplies == ["Bus"]
}

test "a supply that powers only an erased part isn't shared" {
  expect after_typing("sBus\rsRx\rcBus\rxd").state.notice.is_empty()
}

test "a warning about a long name can be read in full" {
  name = "Travelling wave tube amplifier, second stage"
  rows = after_typing("s{name}\rsRx\rp{name}\rd").rows()
  expect rows.join(" ").contains("{name} is shared, but its copy is a separate part.")
}

test "a copy of a shared part that's refused says why, and gives no warning" {
  var tester = Tester(nested("A A", 127))
  expect tester.press("d").text().contains("nested that deeply")
}
