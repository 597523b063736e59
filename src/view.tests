// A Session runs the view with no terminal.
import extra/tui { Frame }
import ./design { Design }

const down = "\x1b[B"
const right = "\x1b[C"

type Tester { state: App, session: ui.Session }

fn Tester.new(take start: Design) -> Tester {
  Tester { state: App.new(start), session: ui.Session.new((80, 24)) }
}

fn Tester.press(edit self, keys: Str) -> ignorable Frame {
  @session.send_keys(keys, uses_alt: false)
  edit state = @state
  @session.render((edit provider) => with ui.View = edit provider { show(edit state, "sat.json") })
}

fn example_after(keys: Str) -> Frame {
  var tester = Tester(design.example())
  tester.press(keys)
}

test "the example fits a small terminal, above its report" {
  screen = example_after("").text()
  expect screen.contains("IN─[Antenna]") and screen.contains("─OUT")
  expect screen.contains("4 single failures, 10 pairs") and screen.contains("1 in 66.7")
}

test "the arrows and their letters move the selection" {
  expect ui.highlighted_text(example_after(each("{right}{down}", "lj"))).trim() == "[Rx B]"
}
