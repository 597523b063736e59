// What the screen shows, and what each key does.
import unicode
import extra/term_ui as ui
import extra/tui { Key, Style }
import ./app { App, Question }
import ./picture { Picture, Point }
import ./report
import ./selection { Direction }

table Arrow | direction: Direction | key: Key | letter: Char | capital: Char {
  left      | :left                | :left    | 'h'          | 'H'
  down      | :down                | :down    | 'j'          | 'J'
  up        | :up                  | :up      | 'k'          | 'K'
  right     | :right               | :right   | 'l'          | 'L'
}

const report_columns = [
  ui.TableColumn { title: report.headings[0], width: :fit, align: :right },
  ui.TableColumn { title: report.headings[1], width: :fixed(6) },
  ui.TableColumn { title: report.headings[2], width: :fit },
  ui.TableColumn { title: report.headings[3], width: :fit },
  ui.TableColumn { title: report.headings[4] },
]

const muted = Style { dim: true }
const warning = Style { color: :red, bold: true }

// This runs again after every key, so it changes the state only inside a handler.
pub fn show(edit state: App, title: Str) {
  ui.intercept_keys(_ => {
    state.notice.clear()
    false
  })

  ui.panel(title, height: :fill, () => drawing(edit state))
  ui.panel("Ends the service: {state.study.summary}", height: :percent(38), () => {
    findings_list(edit state)
  })

  if state.question is some(question) { return prompt(edit state, question) }
  ui.label(state.notice, style: warning)
  ui.key_help()
  if ui.is_pressed(:char('u'), help: "undo") { state.undo() }
  if ui.is_pressed(:char('U')) { state.redo() }
  if ui.is_pressed(:char('q'), help: "quit") { ui.quit() }
}

fn drawing(edit state: App) {
  ui.control("drawing", height: :fill, _ => {
    if state.study.design.chain.is_empty() { welcome(edit state) } else { diagram_canvas(state) }
    selection_keys(edit state)
    drawing_keys(edit state)
  })
}

fn welcome(edit state: App) {
  ui.spacer()
  ui.label("IN───────────────OUT", align: :center)
  ui.label("")
  ui.label("Press s to draw the first block.", align: :center)
  if state.study.design.parts.is_empty() {
    ui.label("Or press e to explore an example.", style: muted, align: :center)
    if ui.is_pressed(:char('e')) { state.open_example() }
  }

  ui.spacer()
}

fn diagram_canvas(state: App) {
  ui.canvas((edit frame) => {
    shown = Picture.new(state.study.design, state.selected)
    shown.paint(edit frame, shown.spots.first() else Point { column: 0, row: 0 })
  })
}

fn selection_keys(edit state: App) {
  for arrow in Arrow.all {
    if ui.is_pressed(arrow.key) or ui.is_pressed(:char(arrow.letter)) {
      state.move(arrow.direction)
    }
  }

  if ui.is_pressed(:char('[')) { state.extend(:left) }
  if ui.is_pressed(:char(']')) { state.extend(:right) }
  if ui.is_pressed(:char('w')) { state.widen() }
}

fn drawing_keys(edit state: App) {
  if ui.is_pressed(:char('s'), help: "series") { state.ask(:after) }
  if ui.is_pressed(:char('S')) { state.ask(:before) }
  if ui.is_pressed(:char('p'), help: "spare") { state.ask(:spare) }
  if ui.is_pressed(:char('g'), help: "2 of 3") { state.ask(:second_of_three) }
  if ui.is_pressed(:char('b')) { state.ask(:branch) }
  if ui.is_pressed(:char('n')) { state.ask(:substitute) }
  if ui.is_pressed(:char('+')) { state.redraw(sheet => sheet.change_needed(1)) }
  if ui.is_pressed(:char('-')) { state.redraw(sheet => sheet.change_needed(-1)) }
  if ui.is_pressed(:char('x')) or ui.is_pressed(:delete) { state.redraw(sheet => sheet.erase()) }
  for arrow in Arrow.all {
    if ui.is_pressed(arrow.key, mods: :shift) or ui.is_pressed(:char(arrow.capital)) {
      state.redraw(sheet => sheet.shift(arrow.direction))
    }
  }
}

fn question_text(question: Question) -> Text {
  match question {
    :after => "Next block in series:"
    :before => "Block to put in front:"
    :substitute => "Part to draw here instead:"
    :spare => "Spare, in parallel:"
    :branch => "Another branch for the group:"
    :second_of_three => "Two of three must survive. The second:"
    :third_of_three(_) => "Two of three must survive. The third:"
  }
}

fn prompt(edit state: App, question: Question) {
  ui.row(gap: 1, () => {
    ui.label(question_text(question), style: Style { color: :cyan, bold: true })
    if ui.text_input("answer", edit state.answer) { state.submit() }
  })

  ui.autofocus("answer")

  if state.notice.is_empty() {
    ui.label(name_hint(state), style: muted)
  } else {
    ui.label(state.notice, style: warning)
  }

  // Tab would take the focus away from a question that's still open.
  ui.intercept_keys(event => {
    if event is :key(:escape, _) { state.cancel() }
    event is :key(:escape | :tab, _)
  })
}

// A slip in a name would make one part look like two, so this says which it's going to be.
fn name_hint(state: App) -> Text {
  name = state.study.design.resolve(state.answer) else return "Enter accepts, and Esc cancels."
  if state.study.parts_in_use.has(name) {
    return "The same part as {name}. It fails everywhere at once."
  }

  similar = state.study.parts_in_use.filter(
    known => unicode.name_key(known).contains(unicode.name_key(name))
  )
  if similar.is_empty() { "A separate part." } else { "A separate part from {similar.join(", ")}." }
}

fn findings_list(edit state: App) {
  findings = state.study.findings
  row = ui.table_list("report", report_columns, findings.size, state.finding_row, (at, column) => {
    finding = findings[at]
    style = Style { color: if finding.failure is :single(_) { :red } else { :usual } }
    ui.label(finding.cells(at + 1)[column], style: style, align: report_columns[column].align)
  })

  state.finding_row = row
}
