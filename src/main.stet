// failpaths [FILE] [--report]
//
// Draws a spacecraft's equipment, and lists the single failures and pairs that would end its
// service.
import cli
import io
import sockets
import system
import extra/term_ui as ui
import ./app { App }
import ./design { Design }
import ./printout
import ./screen
import ./split_key { KeyFront }
import ./storage { DesignFile }
import ./view

// Draws a spacecraft's equipment, and lists the failures that would end its service. The drawing
// is kept in FILE, which is satellite.json unless you name another.
data Options {
  file: cli.File?,
  report: Bool,  // print the total odds, the ranked failures and each part's share, and exit
}

Options is cli.Cli { file as "FILE" }

fn Options.path(self) -> Path {
  claim if @file is some(named) { identical(result, named.path()) }

  @file?.path() else "satellite.json"
}

pub const save_interval = 250ms

// Nothing else reads or writes a file, and the one that's opened is the design that she named.
claim never uses files except [storage.open, DesignFile.save, DesignFile.save_beside]

claim before storage.open(path) {
  any cli.read<Options>(_, _, _, _, _) returned options { identical(path, options.path()) }
}

// Nothing is saved unless the file was missing or held a design.
claim before DesignFile.save(_, _) { storage.open returned _ }
claim before DesignFile.save_beside(_, _) { storage.open returned _ }

// `saved_revision` is the revision of the design that was last written to the file.
type State { app: App, file: DesignFile, saved_revision: Int = 0, key_front: KeyFront? = none }

fn State.is_saved(self) -> Bool { @saved_revision == @app.revision }

fn State.save(edit self) {
  claim before DesignFile.save(_, current) { identical(current, old @app.study.design) }
  claim @is_saved() == (succeeds or (old self).is_saved())
  claim if succeeds { DesignFile.save returned _ }

  @file.save(@app.study.design)
  @saved_revision = @app.revision
}

// After a failure the user can go on drawing, and the save is tried again.
fn autosave(edit state: State) {
  if not state.is_saved() and ui.every("save", save_interval) {
    state.app.save_problem = none
    state.save() catch problem { state.app.save_problem = problem.message }
  }
}

fn run_on_screen(edit state: State) -> ui.Ending {
  screen.run(edit state, (edit draft, edit provider) => with ui.View = edit provider {
    view.show(edit draft.app, edit draft.key_front, draft.file.path.display())
    autosave(edit draft)
  })
}

fn complain(message: Str) -> u8 { io.report(1, "failpaths: {system.unquoted_line(message)}") }

fn edit_design(take file: DesignFile, take saved: Design) -> u8 {
  // The user's work is saved however the screen ends.
  claim save_or_print called

  var state = State { app: App.new(saved), file }
  exit_code: u8 = {
    match run_on_screen(edit state) {
      :quit => 0
      :interrupted => 130  // as a shell reports Ctrl-C
    }
  } catch e {
    complain("can't use the terminal: {e}")
  }

  if save_or_print(edit state) { exit_code } else { 1 }
}

// Returns whether all of her changes are in the file.
fn save_or_print(edit state: State) -> Bool {
  claim if result { state.app.revision == 0 or state.is_saved() } else { Console.print called }

  // An earlier save isn't enough, since the file may have been removed or replaced after it.
  claim if result and old state.app.revision != 0 { DesignFile.save returned _ }

  // Printing isn't enough either, since the window may have closed.
  claim result == not DesignFile.save_beside called
  claim before DesignFile.save_beside(_, text) {
    DesignFile.save failed _
      and (old state).app.study.design.to_json() returns json
      and text == json
  }

  // Just looking at a design leaves its file alone.
  if state.app.revision == 0 { return true }
  state.save() catch problem {
    text = state.app.study.design.to_json() catch _ { panic("each edit was checked to fit a file") }

    // This comes before printing, which may never end on a terminal that has stalled.
    outcome = "It's also in {state.file.save_beside(text).display()}" catch second {
      "A second file couldn't be written: {second.message}"
    }

    Console.print(text)
    _ = complain("the design isn't saved, so it's printed above: {problem.message}. {outcome}")
    return false
  }

  true
}

fn print_report(file: DesignFile, saved: Design) -> u8 {
  claim never uses files

  if not file.exists() { return complain("there's no file {file.path.display()}") }
  io.write_stdout(printout.text(saved)) catch e { return complain("can't print the report: {e}") }

  0
}

fn main() -> u8 {
  options = cli.read<Options>("failpaths") catch e { return cli.report(e) }
  (file, saved) = storage.open(options.path()) catch e { return complain(e.message) }

  if options.report { return print_report(file, saved) }

  // These still end the screen, which catches them itself, but they can't cut the last save short.
  sockets.ignore_signals([:int, :quit, :term, :hup], () => edit_design(file, saved))
}
