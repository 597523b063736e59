// What the screen shows, and what each key does.
import extra/term_ui as ui
import extra/tui { Key, Style }
import ./app { App }
import ./picture { Picture, Point }
import ./report
import ./selection { Direction }

table Arrow | direction: Direction | key: Key | letter: Char {
  left      | :left                | :left    | 'h'
  down      | :down                | :down    | 'j'
  up        | :up                  | :up      | 'k'
  right     | :right               | :right   | 'l'
}

const report_columns = [
  ui.TableColumn { title: report.headings[0], width: :fit, align: :right },
  ui.TableColumn { title: report.headings[1], width: :fixed(6) },
  ui.TableColumn { title: report.headings[2], width: :fit },
  ui.TableColumn { title: report.headings[3], width: :fit },
  ui.TableColumn { title: report.headings[4] },
]

// This runs again after every key, so it changes the state only inside a handler.
pub fn show(edit state: App, title: Str) {
  ui.panel(title, height: :fill, () => drawing(edit state))
  ui.panel("Ends the service: {state.study.summary}", height: :percent(38), () => {
    findings_list(edit state)
  })

  if ui.is_pressed(:char('q'), help: "quit") { ui.quit() }
  ui.key_help()
}

fn drawing(edit state: App) {
  ui.control("drawing", height: :fill, _ => {
    ui.canvas((edit frame) => {
      shown = Picture.new(state.study.design, state.selected)
      shown.paint(edit frame, shown.spots.first() else Point { column: 0, row: 0 })
    })

    selection_keys(edit state)
  })
}

fn selection_keys(edit state: App) {
  for arrow in Arrow.all {
    if ui.is_pressed(arrow.key) or ui.is_pressed(:char(arrow.letter)) {
      state.move(arrow.direction)
    }
  }

  if ui.is_pressed(:char('[')) { state.extend(:left) }
  if ui.is_pressed(:char(']')) { state.extend(:right) }
  if ui.is_pressed(:char('w')) { state.widen() }
}

fn findings_list(edit state: App) {
  findings = state.study.findings
  row = ui.table_list("report", report_columns, findings.size, state.finding_row, (at, column) => {
    finding = findings[at]
    style = Style { color: if finding.failure is :single(_) { :red } else { :usual } }
    ui.label(finding.cells(at + 1)[column], style: style, align: report_columns[column].align)
  })

  state.finding_row = row
}
