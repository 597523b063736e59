// The state of the interface, and what the user can do to it. It knows nothing about the terminal,
// or which key does what.
import ./copying
import ./design { Design }
import ./diagram { Name, Stage }
import ./odds
import ./report { Finding }
import ./risk { Risk }
import ./selection { Direction, Selection }
import ./sheet { Refusal, Sheet }
import ./spelling
import ./wording

// A design with its results. It can't be changed, so the results are never stale.
pub type Study {
  pub readonly design: Design,
  pub readonly findings: List<Finding>,
  pub readonly summary: Text,
  pub readonly parts_in_use: List<Name>,
  pub readonly risk: Risk,
}
  claim @design.has_one_spelling() and @design.has_tidy_names()
  claim report.findings(@design.chain, @design.parts) returns _
  claim @findings == report.findings(@design.chain, @design.parts)
  claim @summary == wording.summary(@findings)
  claim @parts_in_use == @design.parts_in_use()
  claim identical(@risk, Risk.of(@design.chain, @design.parts))

fn Study.new(take design: Design) -> Study {
  claim identical(result.design, design)

  // Otherwise one part would pass for two, and the saved file wouldn't open. A panic undoes the
  // key.
  design.check_names() catch _ { panic("each name is resolved before it's put in a design") }
  findings = report.findings(design.chain, design.parts)
  Study {
    summary: wording.summary(findings),
    findings,
    parts_in_use: design.parts_in_use(),
    risk: Risk.of(design.chain, design.parts),
    design,
  }
}

// What the bottom line is asking for.
pub type Question =
  | after
  | before
  | substitute
  | spare
  | branch
  | second_of_three
  | third_of_three(second: Name)
  | estimate(List<Name>)
  | supply(List<Name>)
  | rename(Name)

data Version { design: Design, selected: Selection }

pub type App {
  // It's frozen because the whole App is copied for each key.
  pub readonly study: Frozen<Study>,
  pub readonly selected: Selection,
  // It goes up each time that the design changes.
  pub readonly revision: Int = 0,
  pub readonly question: Question? = none,
  pub answer: Text = "",
  // Why the last key did nothing, or a warning about what it did.
  pub notice: Text = "",
  pub save_problem: Text? = none,
  pub shows_help: Bool = false,
  pub finding_row: Size = 0,
  pub part_row: Size = 0,
  // Which of an outage's stopped blocks is kept in view, counting from the break.
  pub spot: Int = 0,
  pub readonly last_supply: Name? = none,
  past: List<Frozen<Version>> = [],
  undone: List<Frozen<Version>> = [],
}
  // Saving goes by the revision, so the design never changes without a new one.
  claim every method {
    @revision > old @revision or (@revision == old @revision and identical(@study, old @study))
  }

  // Every change can be undone, and nothing else disturbs the history.
  claim every method except [undo, redo, show_version] {
    identical((@study, @past, @undone), (old @study, old @past, old @undone))
      or (is_pushed(@past, old @past, old @study.design, old @selected) and @undone.is_empty())
  }

// Whether `stack` is `below`, with exactly this design and selection on top.
spec fn is_pushed(
  stack: [Frozen<Version>],
  below: [Frozen<Version>],
  design: Design,
  selected: Selection,
) -> Bool {
  stack.last() is some(top)
    and identical(stack[..stack.size - 1], below)
    and identical(top.design, design)
    and top.selected == selected
}

pub fn App.new(take design: Design) -> App {
  App { selected: Selection.first_block(design.chain), study: Frozen.of(Study(design)) }
}

pub fn App.chain(self) -> [Stage] { @study.design.chain }

// Moves, extends or widens the selection, none of which is a change to undo.
pub fn App.select(edit self, take selected: Selection) { @selected = selected }

fn App.tell(edit self, message: Str) { @notice = message }

// The part that the cursor is on in the list of parts.
pub fn App.chosen_part(self) -> Name? { try @study.parts_in_use.get(@part_row) }

fn App.choose_part(edit self, name: Name) {
  if @study.parts_in_use.find(name) is some(row) { @part_row = row }
}

fn App.version(self) -> Frozen<Version> {
  Frozen.of(Version { design: @study.design, selected: @selected })
}

fn App.show_version(edit self, take version: Version) {
  chosen = @chosen_part()
  @selected = version.selected
  @study = Frozen.of(Study(version.design))
  if chosen is some(name) { @choose_part(name) }
  @revision += 1

  // After an undo, offering a supply that's gone would make a new part out of an old name.
  if @last_supply is some(last) and not @study.parts_in_use.has(last) { @last_supply = none }
}

// What became of an edit. If it was refused, the notice says why.
type Outcome = changed | unchanged | refused

// Every change but undo and redo comes through here.
fn App.commit(edit self, take design: Design, take selected: Selection) -> ignorable Outcome {
  claim if design != old @study.design and design.to_json() returns _ {
    identical(@study.design, design) and @selected == selected
  }

  // Moving a block past one that's just like it changes only the selection.
  if design == @study.design {
    @selected = selected
    return :unchanged
  }

  _ = design.to_json() catch _ {
    @tell("A file can't hold groups nested that deeply.")
    return :refused
  }

  @past.push(@version())
  @undone.clear()
  @show_version(Version { design, selected })
  :changed
}

pub fn App.undo(edit self) {
  claim if old @past.size == 0 {
    identical(self, App { ..old self, notice: @notice })
  } else {
    is_pushed(old @past, @past, @study.design, @selected)
      and is_pushed(@undone, old @undone, old @study.design, old @selected)
  }

  earlier = @past.pop() else return @tell("There's nothing to undo.")
  @undone.push(@version())
  @show_version(earlier.value)
}

pub fn App.redo(edit self) {
  claim if old @undone.size == 0 {
    identical(self, App { ..old self, notice: @notice })
  } else {
    is_pushed(old @undone, @undone, @study.design, @selected)
      and is_pushed(@past, old @past, old @study.design, old @selected)
  }

  later = @undone.pop() else return @tell("There's nothing to redo.")
  @past.push(@version())
  @show_version(later.value)
}

fn App.sheet(self) -> Sheet { Sheet { root: @study.design.chain, selected: @selected } }

pub fn App.redraw(edit self, change: fn(edit Sheet) fails Refusal) {
  // So a part that's erased keeps its odds and its supplies.
  claim identical(@study.design.parts, old @study.design.parts)

  var changed = @sheet()
  change(edit changed) catch refusal { return @tell(refusal.message) }
  @commit(Design { chain: changed.root, parts: @study.design.parts }, changed.selected)
}

// Moving a block or a branch leaves the report as it was, row for row.
pub fn App.shift(edit self, direction: Direction) {
  claim @study.findings == old @study.findings

  spec was = @study.design
  @redraw(drawing => drawing.shift(direction))
  proof report.alike_drawings_have_one_report(@study.design.chain, was.chain, was.parts)
}

pub fn App.copy_selection(edit self) {
  claim copying.keeps_parts(@study.design.parts, old @study.design)
  claim copying.is_as_safe(@study.design, old @study.design)

  (changed, spare) = copying.with_copy(@study.design, @selected) catch refusal {
    return @tell(refusal.message)
  }

  shared = copying.shared_parts(@study.design, @selected, @study.parts_in_use)
  outcome = @commit(changed, spare)
  if outcome is :changed and sharing_warning(shared) is some(warning) { @tell(warning) }
}

fn sharing_warning(shared: [Name]) -> Text? {
  first = try shared.first()
  if shared.size == 1 { return "{first} is shared, but its copy is a separate part." }
  "{first} and {shared.size - 1} more are shared, but their copies are separate parts."
}

// The parts whose blocks are selected, each once.
pub fn App.selected_parts(self) -> List<Name> { @selected.parts(@chain()).keys() }

fn App.annotate(edit self, change: fn(edit Design)) -> ignorable Outcome {
  var changed = copy @study.design
  change(edit changed)
  @commit(changed, @selected)
}

pub fn App.uncircle(edit self, names: [Name]) {
  outcome = @annotate(changed => changed.uncircle(names))
  if outcome is :changed { @tell("Circles removed. Press u to undo.") }
}

pub fn App.ask_rename(edit self, names: [Name]) {
  [name] = names else return @tell("Select one part to rename.")
  @ask(:rename(name))
  @answer = name
}

// Opens the example, unless that would replace anything.
pub fn App.open_example(edit self) {
  if @study.design != Design {} { return }
  relay = design.example()
  @commit(relay, Selection.first_block(relay.chain))
}

// Doesn't make the user type an answer that would be refused whatever it was.
pub fn App.ask(edit self, take question: Question) {
  if @chain().is_empty() and question is not :after | :before {
    return @tell(Refusal.nothing_drawn.message)
  }

  if question is :branch and @sheet().nearest_group() is none {
    return @tell(Refusal.not_in_group.message)
  }

  @question = question
  @answer.clear()
}

pub fn App.cancel(edit self) { @question = none }

// If the answer is no good, the question stays open.
pub fn App.submit(edit self) {
  question = @question.take() else return
  @apply_answer(question) catch bad {
    @question = question
    @tell(bad.reason)
  }
}

data BadAnswer { reason: Text }

const no_name = "Type a name, or press Esc."

fn App.apply_answer(edit self, question: Question) {
  match question {
    :after => @draw_answer((drawing, name) => drawing.add_after(name))
    :before => @draw_answer((drawing, name) => drawing.add_before(name))
    :substitute => @draw_answer((drawing, name) => drawing.substitute(name))
    :spare => @draw_answer((drawing, name) => drawing.add_spare([:block(name)]))
    :branch => @draw_answer((drawing, name) => drawing.add_branch([:block(name)]))
    :second_of_three => @ask(:third_of_three(@named_part()))
    :third_of_three(second) => {
      third = @answered_part(question) else fail BadAnswer { reason: no_name }
      @redraw(drawing => drawing.make_two_of_three(second, third))
    }
    :estimate(names) => @estimate(names)
    :supply(names) => @circle(names)
    :rename(name) => @rename(name)
  }
}

// The part that the answer so far means. The second of three isn't in the design yet, so its
// spelling has to be matched here.
pub fn App.answered_part(self, question: Question) -> Name? {
  name = try @study.design.resolve(@answer)
  if question is :third_of_three(second) and spelling.is_same_name(second, name) { return second }
  name
}

fn App.named_part(self) -> Name {
  @study.design.resolve(@answer) else fail BadAnswer { reason: no_name }
}

fn App.draw_answer(edit self, change: fn(edit Sheet, Name) fails Refusal) {
  name = @named_part()
  @redraw(drawing => change(edit drawing, name))
}

fn App.estimate(edit self, names: [Name]) {
  estimate = odds.parse(@answer)
  if estimate is none and @answer.trim() != "?" {
    fail BadAnswer {
      reason: "Give odds such as 2%, 0.02 or 1 in 50: either 0, or from 1e-12 to 1.",
    }
  }

  @annotate(changed => changed.estimate(names, estimate))
}

fn App.circle(edit self, names: [Name]) {
  if @answer.is_blank() and @last_supply is some(last) { @answer = last }
  supply = @named_part()
  if names == [supply] { fail BadAnswer { reason: "A part can't be its own supply." } }
  @last_supply = supply
  @annotate(changed => changed.circle(names, supply))
}

fn App.rename(edit self, from: Name) {
  to = spelling.tidy_name(@answer) else fail BadAnswer { reason: no_name }
  var changed = copy @study.design
  changed.rename(from, to) catch refusal {
    fail BadAnswer {
      reason: match refusal {
        design.NameTaken(taken) =>
          "There's a part called {taken.name} already. To draw it here, use n."
        design.StillASupply(supply) =>
          "{supply.name} is the supply of {supply.powered}, which was erased."
      },
    }
  }

  if @last_supply == from { @last_supply = to }
  @commit(changed, @selected)
  @choose_part(to)
}
