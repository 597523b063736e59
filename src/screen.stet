// Runs a view on the whole terminal.
import screen_io { ScreenIo }
import terminal
import extra/term_ui as ui

// How long the program has to finish after a signal such as SIGTERM.
const time_to_stop = 5s

const ui_options = ui.Options { uses_mouse: false, uses_alt: false }

// Takes over the terminal, runs the view until it ends, and then puts the terminal back.
pub fn run<S: Copy + Owned>(
  edit state: S,
  view: concurrent fn(edit S, edit ui.ViewProvider),
) -> ui.Ending {
  (ending, received) = terminal.full_screen(time_to_stop, screen => with ScreenIo = screen.io() {
    ui.run(edit state, ui_options, view)
  })

  // If a signal stopped the program, it exits by that signal once main has returned.
  if received is some(signal) { Signals.exit_with_signal(signal) }
  ending
}
