// The screen as a whole. Each view_*.tests file has the tests of one subject.
import random
import ./design { Design }
import ./report
import ./risk
import ./tester { Tester, down, example_after, left, right, up }

test "the example fits a small terminal, above its report" {
  screen = example_after("").text()
  expect screen.contains("IN─[Antenna]") and screen.contains("─OUT")
  expect screen.contains("4 single failures, 10 pairs") and screen.contains("1 in 66.7")
}

test "the arrows and their letters move the selection" {
  expect ui.highlighted_text(example_after(each("{right}{down}", "lj"))).trim() == "[Rx B]"
}

expect example_after("l").text().contains("Rx A: 4%, needs power from Bus A and Battery")

test "any keys, on a screen of any size, leave a design that saves and a report that fits it" (
  seed: u64,
) {
  var rng = random.new(seed)
  var tester = Tester(if rng.below(2) == 0 { design.example() } else { Design {} })
  tester.session.resize((1 + rng.below(100), 1 + rng.below(30)))
  arrows: List<Text> = [up, down, right, left]
  keys = "hjkl[]wHJKL+-dxxCuU\t\t\x1b".char_list()
  questions = "sSpgbncor".char_list()
  answers: List<Text> = [
    "A",
    "a ",
    "B",
    "Bus A",
    "電池",
    "e\u{301}",
    "\u{301}",
    "",
    "5%",
    "?",
    "\x15C",
  ]
  for _ in 0..25 {
    tester.press(match rng.below(5) {
      0 | 1 => "{keys[rng.below(keys.size)]}"
      2 => arrows[rng.below(arrows.size)]
      else => "{questions[rng.below(questions.size)]}{answers[rng.below(answers.size)]}\r"
    })
  }

  current = tester.state.study.design
  expect Design.from_json(current.to_json()) == current
  expect tester.state.study.findings == report.findings(current.chain, current.parts)
  expect tester.state.study.risk == risk.Risk.of(current.chain, current.parts)
}
