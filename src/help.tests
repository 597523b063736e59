import ./design
import ./tester { Tester }

test "the help fits a small terminal, and takes the keys while it's open" {
  var tester = Tester(design.example())
  screen = tester.press("?x").text()
  expect screen.contains("two must survive") and screen.contains("fail together")
  expect screen.contains("copy the selection") and screen.contains("Keys (Esc closes this)")
  for (_, meaning) in keys { expect screen.contains(meaning) }
  expect not tester.press("q").text().contains("fail together") and not tester.session.has_quit()
  expect tester.state.revision == 0
}
