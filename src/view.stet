// What the screen shows, and what each key does.
import extra/term_ui as ui
import extra/tui { Key, Style }
import ./app { App }
import ./diagram { Name }
import ./help
import ./outage { Outage }
import ./parts { Parts }
import ./picture { Picture, Point }
import ./prompt
import ./selection { Direction }
import ./split_key { KeyFront }
import ./wording { finding_headings }

table Arrow | direction: Direction | key: Key | letter: Char | capital: Char {
  left      | :left                | :left    | 'h'          | 'H'
  down      | :down                | :down    | 'j'          | 'J'
  up        | :up                  | :up      | 'k'          | 'K'
  right     | :right               | :right   | 'l'          | 'L'
}

const report_columns = [
  ui.TableColumn { title: finding_headings[0], width: :fit, align: :right },
  ui.TableColumn { title: finding_headings[1], width: :fixed(6) },
  ui.TableColumn { title: finding_headings[2], width: :fit },
  ui.TableColumn { title: finding_headings[3], width: :fit },
  ui.TableColumn { title: finding_headings[4] },
]

// How far a notice, or the description of an outage, may wrap. A row of the report may be cut
// short, so the description needs room for two long names.
const max_message_rows = 3

const share_columns = "100.0%".size

const figure = Style { bold: true }
const muted = Style { dim: true }
const warning = Style { color: :red, bold: true }

// This runs again after every key, so it changes the state only inside a handler.
pub fn show(edit state: App, edit key_front: KeyFront?, title: Str) {
  ui.intercept_keys(event => {
    state.notice.clear()

    // Any other key may select another failure, which has to start at its break.
    if event is not :key(:left | :right, _) { state.spot = 0 }
    split_key.takes(edit key_front, edit state, event)
  })

  split_key.keep_time(edit key_front)
  if state.save_problem is some(problem) { ui.label("Not saved: {problem}", style: warning) }
  ui.panel(title, height: :fill, () => drawing(edit state))
  if wording.headline(state.study.risk) is some(total) { ui.text(total, style: figure) }
  ui.row(height: :percent(38), () => {
    ui.panel(
      "Ends the service: {state.study.summary}",
      width: :fill,
      () => findings_list(edit state),
    )
    ui.panel("Parts: odds, share", width: :percent(34), () => parts_list(edit state))
  })

  if state.question is some(question) { return prompt.show(edit state, question) }
  status_line(state)
  ui.label(key_summary(), style: muted)
  if ui.is_pressed(:char('u')) { state.undo() }
  if ui.is_pressed(:char('U')) { state.redo() }
  if ui.is_pressed(:char('?')) { state.shows_help = true }
  if ui.is_pressed(:char('q')) { ui.quit() }
  if state.shows_help { help.show(edit state.shows_help) }
}

fn key_summary() -> Text {
  keys = if ui.has_focus("report") {
    "↑↓ show a break  ←→ scroll to it  Tab parts  Esc drawing"
  } else if ui.has_focus("parts") {
    "↑↓ try a failure  o odds  c circle  r rename  Esc drawing"
  } else {
    "s series  p spare  g 2 of 3  c circle  o odds  Tab report"
  }

  "{keys}  ? all keys  q quit"
}

fn status_line(state: App) {
  if not state.notice.is_empty() {
    // It wraps, or a long name would push the warning about it off the screen.
    return ui.column(
      height: :at_most(max_message_rows),
      () => ui.text(state.notice, style: warning),
    )
  }

  if ui.has_focus("report") { return ui.label(report_note(state)) }
  if ui.has_focus("parts") and state.chosen_part() is some(name) {
    return ui.row(gap: 2, () => {
      ui.label(part_description(state.study.design.parts, name), width: :fill)
      ui.label("Total if it fails: {wording.if_it_fails(state.study.risk, name)}", style: figure)
    })
  }

  names = state.selected_parts()
  ui.label(match names {
    [] => ""
    [name] => part_description(state.study.design.parts, name)
    else => "{names.size} parts: {names.join(", ")}"
  })
}

fn report_note(state: App) -> Text {
  findings = state.study.findings
  if findings.get(state.finding_row) is some(chosen) and chosen.rating is :at_most(_) {
    "This pair ranks at its one estimate, since it can't be likelier than that."
  } else if findings.first() is some(top) and top.rating is :unknown {
    "Failures that have no estimate come first, since they may be the worst."
  } else {
    "A pair's odds are its members' odds multiplied together."
  }
}

// The drawing only shows a part's own supplies, so this names those further up too.
fn part_description(known: Parts, name: Name) -> Text {
  estimate = parts.odds_of(known, name).map(wording.exact_estimate) else "no estimate"
  supplies = parts.lifelines(known, name).filter(other => other != name)
  power = if supplies.is_empty() { "" } else { ", needs power from {supplies.join(" and ")}" }
  "{name}: {estimate}{power}"
}

fn drawing(edit state: App) {
  ui.control("drawing", height: :fill, _ => {
    if state.chain().is_empty() {
      welcome(edit state)
    } else if supposed_failure(state) is some(failed) {
      outage_canvas(state, Outage(state.study.design, failed))
    } else {
      diagram_canvas(state)
    }

    selection_keys(edit state)
    drawing_keys(edit state)
    part_keys(edit state, state.selected_parts())
  })
}

fn welcome(edit state: App) {
  ui.spacer()
  ui.label("IN───────────────OUT", align: :center)
  ui.label("")
  ui.label("Press s to draw the first block.", align: :center)
  if state.study.design.parts.is_empty() {
    ui.label("Or press e to explore an example.", style: muted, align: :center)
    if ui.is_pressed(:char('e')) { state.open_example() }
  }

  ui.spacer()
}

fn diagram_canvas(state: App) {
  ui.canvas((edit frame) => {
    shown = Picture.new(state.study.design, state.selected)
    shown.paint(edit frame, shown.spots.first() else Point { column: 0, row: 0 })
  })
}

// The parts that are chosen in the list which has the focus.
fn supposed_failure(state: App) -> List<Name>? {
  if ui.has_focus("report") {
    return (try state.study.findings.get(state.finding_row)).failure.names()
  }

  if ui.has_focus("parts") { return [try state.chosen_part()] }
  none
}

fn outage_canvas(state: App, outage: Outage) {
  ui.canvas((edit frame) => {
    shown = Picture.of_outage(state.study.design, outage)
    shown.paint(edit frame, shown.spots[state.spot.floor_mod(shown.spots.size)])
  })

  color: tui.Color = if outage.break_at is none { :green } else { :red }
  ui.column(height: :at_most(max_message_rows), () => {
    ui.text(outage.description(), style: Style { color, bold: true }, align: :center)
  })
}

// In a drawing that's larger than the screen, these go from one stopped block to the next.
fn outage_keys(edit state: App) {
  if ui.is_pressed(:left) { state.spot -= 1 }
  if ui.is_pressed(:right) { state.spot += 1 }
  if ui.is_pressed(:escape) { ui.focus("drawing") }
}

fn selection_keys(edit state: App) {
  for arrow in Arrow.all {
    if ui.is_pressed(arrow.key) or ui.is_pressed(:char(arrow.letter)) {
      state.select(state.selected.moved(state.chain(), arrow.direction))
    }
  }

  if ui.is_pressed(:char('[')) { state.select(state.selected.extended(state.chain(), :left)) }
  if ui.is_pressed(:char(']')) { state.select(state.selected.extended(state.chain(), :right)) }
  if ui.is_pressed(:char('w')) { state.select(state.selected.widened(state.chain())) }
}

fn drawing_keys(edit state: App) {
  if ui.is_pressed(:char('s')) { state.ask(:after) }
  if ui.is_pressed(:char('S')) { state.ask(:before) }
  if ui.is_pressed(:char('p')) { state.ask(:spare) }
  if ui.is_pressed(:char('d')) { state.copy_selection() }
  if ui.is_pressed(:char('g')) { state.ask(:second_of_three) }
  if ui.is_pressed(:char('b')) { state.ask(:branch) }
  if ui.is_pressed(:char('n')) { state.ask(:substitute) }
  if ui.is_pressed(:char('+')) { state.redraw(sheet => sheet.change_needed(1)) }
  if ui.is_pressed(:char('-')) { state.redraw(sheet => sheet.change_needed(-1)) }
  if ui.is_pressed(:char('x')) or ui.is_pressed(:delete) { state.redraw(sheet => sheet.erase()) }
  for arrow in Arrow.all {
    if ui.is_pressed(arrow.key, mods: :shift) or ui.is_pressed(:char(arrow.capital)) {
      state.shift(arrow.direction)
    }
  }
}

// These act on the selected blocks, or on the part that's chosen in the list.
fn part_keys(edit state: App, names: [Name]) {
  if ui.is_pressed(:char('o')) { state.ask(:estimate(names)) }
  if ui.is_pressed(:char('c')) { state.ask(:supply(names)) }
  if ui.is_pressed(:char('C')) { state.uncircle(names) }
  if ui.is_pressed(:char('r')) { state.ask_rename(names) }
}

fn findings_list(edit state: App) {
  findings = state.study.findings
  state.finding_row = ui.table_list(
    "report",
    report_columns,
    findings.size,
    state.finding_row,
    (at, column) => {
      finding = findings[at]
      style = Style { color: if finding.failure is :single(_) { :red } else { :usual } }
      cells = wording.finding_cells(finding, at + 1)
      ui.label(cells[column], style: style, align: report_columns[column].align)
    },
  )

  outage_keys(edit state)
}

fn parts_list(edit state: App) {
  names = state.study.parts_in_use
  state.part_row = ui.list("parts", names.size, state.part_row, at => ui.row(gap: 1, () => {
    estimate = parts.odds_of(state.study.design.parts, names[at])
    ui.label(names[at], width: :fill)
    style = if estimate is none { warning } else { Style {} }
    ui.label(wording.rounded_estimate(estimate), style: style)
    ui.label(wording.share(state.study.risk, names[at]).pad_start(share_columns))
  }))

  outage_keys(edit state)
  if state.chosen_part() is some(name) { part_keys(edit state, [name]) }
}
