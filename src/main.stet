// failpaths [FILE] [--report]
//
// Draws a spacecraft's equipment, and lists the single failures and pairs that would end its
// service.
import cli
import io
import screen_io { ScreenIo }
import system
import terminal
import extra/term_ui as ui
import ./app { App }
import ./report
import ./storage
import ./view

// Draws a spacecraft's equipment, and lists the failures that would end its service. The drawing
// is kept in FILE, which is satellite.json unless you name another.
data Options {
  file: cli.File?,
  report: Bool,  // print the ranked failures, and exit
}

Options is cli.Cli { file as "FILE" }

// How long the program has to finish after a signal such as SIGTERM.
const time_to_stop = 5s

// Takes over the terminal, runs the view until it ends, and then puts the terminal back.
fn run_on_screen(edit app: App, title: Text) -> ui.Ending {
  (ending, received) = terminal.full_screen(time_to_stop, screen => with ScreenIo = screen.io() {
    ui.run(
      edit app,
      ui.Options { uses_mouse: false, uses_alt: false },
      (edit draft, edit provider) => with ui.View = edit provider { view.show(edit draft, title) },
    )
  })

  // If a signal stopped the program, it exits by that signal once main has returned.
  if received is some(signal) { Signals.exit_with_signal(signal) }
  ending
}

fn complain(message: Str) -> u8 { io.report(1, "failpaths: {system.unquoted_line(message)}") }

fn main() -> u8 {
  options = cli.read<Options>("failpaths") catch e { return cli.report(e) }
  (file, saved) = storage.open(options.file?.path() else "satellite.json") catch e {
    return complain(e.message)
  }

  if options.report {
    if not file.exists() { return complain("there's no file {file.path.display()}") }
    io.write_stdout(report.as_text(report.findings(saved.chain, saved.parts))) catch e {
      return complain("can't print the report: {e}")
    }

    return 0
  }

  var app = App.new(saved)
  ending = run_on_screen(edit app, "{file.path.display()}") catch e {
    return complain("can't use the terminal: {e}")
  }

  // Save the user's work however it ended, but act on what they chose only after a quit.
  match ending {
    :quit => 0
    :interrupted => 130  // as a shell reports Ctrl-C
  }
}
