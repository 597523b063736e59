// Presses keys in the view, which a Session runs with no terminal.
import extra/term_ui as ui
import extra/tui { Frame }
import ./app { App }
import ./design { Design }
import ./diagram { Name }
import ./notation { written }
import ./parts
import ./spacing { squeezed_lines }
import ./split_key { KeyFront }
import ./view

pub const up = "\x1b[A"
pub const down = "\x1b[B"
pub const right = "\x1b[C"
pub const left = "\x1b[D"

pub data Tester { state: App, session: ui.Session, key_front: KeyFront? = none }

pub fn Tester.new(take start: Design) -> Tester {
  Tester { state: App.new(start), session: ui.Session.new((80, 24)) }
}

pub fn Tester.press(edit self, keys: Str) -> ignorable Frame {
  @session.send_keys(keys, uses_alt: false)
  edit state = @state
  edit key_front = @key_front
  @session.render((edit provider) => with ui.View = edit provider {
    view.show(edit state, edit key_front, "sat.json")
  })
}

pub fn after_typing(keys: Str) -> Tester {
  var tester = Tester(Design {})
  tester.press(keys)
  tester
}

pub fn example_after(keys: Str) -> Frame {
  var tester = Tester(design.example())
  tester.press(keys)
}

pub fn Tester.drawing(self) -> Text { written(@state.study.design.chain) }

pub fn Tester.selection(self) -> Text { written(@state.selected.stages(@state.study.design.chain)) }

pub fn Tester.failures(self) -> Text {
  @state.study.findings.map(finding => finding.failure.names().join("+")).join(" ")
}

pub fn Tester.part(self, name: Name) -> parts.Part { @state.study.design.parts[name] }

pub fn Tester.screen(edit self) -> Text { @press("").text() }

// The screen's rows, with single spaces.
pub fn Tester.rows(edit self) -> List<Text> { squeezed_lines(@screen()) }

// Whether some row has this, however it's spaced.
pub fn Tester.shows(edit self, text: Str) -> Bool { @rows().any(row => row.contains(text)) }

pub fn Tester.shows_total(edit self, total: Str) -> Bool {
  @rows().has("Odds of losing the service: {total}")
}
