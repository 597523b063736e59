// The question at the bottom of the screen, with a hint about the answer so far.
import extra/term_ui as ui
import extra/tui { Style }
import ./app { App, Question }
import ./diagram { Name }
import ./figure { Figure }
import ./odds
import ./parts
import ./spelling { key_of }
import ./wording

pub fn show(edit state: App, question: Question) {
  ui.row(gap: 1, () => {
    ui.label(tui.truncate(question_text(question), 50), style: Style { color: :cyan, bold: true })
    if ui.text_input("answer", edit state.answer) { state.submit() }
  })

  ui.autofocus("answer")

  if state.notice.is_empty() {
    ui.label(hint(state, question), style: ui.theme().muted)
  } else {
    ui.label(state.notice, style: ui.theme().error)
  }

  // Tab would take the focus away from a question that's still open.
  ui.intercept_keys(event => {
    if event is :key(:escape, _) { state.cancel() }
    event is :key(:escape | :tab, _)
  })
}

fn question_text(question: Question) -> Text {
  match question {
    :after => "Next block in series:"
    :before => "Block to put in front:"
    :substitute => "Part to draw here instead:"
    :spare => "Spare, in parallel:"
    :branch => "Another branch for the group:"
    :second_of_three => "Two of three must survive. The second:"
    :third_of_three(_) => "Two of three must survive. The third:"
    :estimate(names) => "Odds of failing, for {subject(names)}:"
    :supply(names) => "Power supply for {subject(names)}:"
    :rename(name) => "New name for {name}:"
  }
}

fn subject(names: [Name]) -> Text {
  if names is [name] { name } else { "each of {names.size} parts" }
}

fn hint(state: App, question: Question) -> Text {
  match question {
    :estimate(names) => odds_hint(state, names)
    :rename(_) => "It's renamed wherever it appears."
    :supply(_) if state.answer.is_blank() and state.last_supply is some(last) =>
      "Enter alone uses {last} again."
    else => name_hint(state, question)
  }
}

// "0.5" is a half and not half a percent, so this shows how the answer is being read.
fn odds_hint(state: App, names: [Name]) -> Text {
  if odds.parse(state.answer) is some(typed) {
    one_in = wording.one_in(Figure.of_chance(odds.alone(typed)))
    return "That's {wording.exact_estimate(typed)}, or {one_in}."
  }

  if names is [name] and parts.odds_of(state.study.design.parts, name) is some(known) {
    return "It's {wording.exact_estimate(known)} now. Type new odds, or ? for no estimate."
  }

  "Such as 2%, 0.02 or 1 in 50."
}

// A slip in a name would make one part look like two, so this says which it's going to be.
fn name_hint(state: App, question: Question) -> Text {
  name = state.answered_part(question) else return "Enter accepts, and Esc cancels."
  var in_use = copy state.study.parts_in_use
  if question is :third_of_three(second) { in_use.push_unique(second) }
  if in_use.has(name) {
    return "The same part as {name}. It fails everywhere at once."
  }

  if state.study.design.parts.has(name) {
    return "{name} was here before, and comes back with its odds and supplies."
  }

  similar = in_use.filter(known => key_of(known).contains(key_of(name)))
  if similar.is_empty() { "A separate part." } else { "A separate part from {similar.join(", ")}." }
}
