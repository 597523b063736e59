// The state of the interface, and what the user can do to it. It knows nothing about the screen.
import ./design { Design }
import ./diagram { Name }
import ./report { Finding }
import ./selection { Direction, Selection }
import ./sheet { Refusal, Sheet }

// A design with its results. It can't be changed, so the results are never stale.
pub type Study {
  pub readonly design: Design,
  pub readonly findings: List<Finding>,
  pub readonly summary: Text,
  pub readonly parts_in_use: List<Name>,
}

fn Study.new(take design: Design) -> Study {
  findings = report.findings(design.chain, design.parts)
  Study { summary: report.summary(findings), findings, parts_in_use: design.parts_in_use(), design }
}

// What the bottom line is asking for.
pub type Question =
  | after
  | before
  | substitute
  | spare
  | branch
  | second_of_three
  | third_of_three(second: Name)

data Version { design: Design, selected: Selection }

pub type App {
  // It's frozen because the whole App is copied for each key.
  pub readonly study: Frozen<Study>,
  pub readonly selected: Selection,
  // It goes up each time that the design changes.
  pub readonly revision: Int = 0,
  pub readonly question: Question? = none,
  pub answer: Text = "",
  // Why the last key did nothing.
  pub notice: Text = "",
  pub finding_row: Size = 0,
  past: List<Frozen<Version>> = [],
  undone: List<Frozen<Version>> = [],
}

pub fn App.new(take design: Design) -> App {
  App { selected: Selection.first_block(design.chain), study: Frozen.of(Study(design)) }
}

pub fn App.move(edit self, direction: Direction) {
  @selected = @selected.moved(@study.design.chain, direction)
}

pub fn App.extend(edit self, direction: Direction) {
  @selected = @selected.extended(@study.design.chain, direction)
}

pub fn App.widen(edit self) { @selected = @selected.widened(@study.design.chain) }

fn App.tell(edit self, message: Str) { @notice = message }

fn App.version(self) -> Frozen<Version> {
  Frozen.of(Version { design: @study.design, selected: @selected })
}

fn App.show_version(edit self, take version: Version) {
  @selected = version.selected
  @study = Frozen.of(Study(version.design))
  @revision += 1
}

// Every change but undo and redo comes through here.
fn App.commit(edit self, take design: Design, take selected: Selection) {
  if design == @study.design { return }
  _ = design.to_json() catch _ { return @tell("A file can't hold groups nested that deeply.") }
  @past.push(@version())
  @undone.clear()
  @show_version(Version { design, selected })
}

pub fn App.undo(edit self) {
  earlier = @past.pop() else return @tell("There's nothing to undo.")
  @undone.push(@version())
  @show_version(earlier.value)
}

pub fn App.redo(edit self) {
  later = @undone.pop() else return @tell("There's nothing to redo.")
  @past.push(@version())
  @show_version(later.value)
}

fn App.sheet(self) -> Sheet { Sheet { root: @study.design.chain, selected: @selected } }

pub fn App.redraw(edit self, change: fn(edit Sheet) fails Refusal) {
  var changed = @sheet()
  change(edit changed) catch refusal { return @tell(refusal.message) }
  @commit(Design { chain: changed.root, parts: @study.design.parts }, changed.selected)
}

// Opens the example, unless that would replace anything.
pub fn App.open_example(edit self) {
  if @study.design != Design {} { return }
  relay = design.example()
  @commit(relay, Selection.first_block(relay.chain))
}

// Doesn't make the user type an answer that would be refused whatever it was.
pub fn App.ask(edit self, take question: Question) {
  if @study.design.chain.is_empty() and question is not :after | :before {
    return @tell(Refusal.nothing_drawn.message)
  }

  if question is :branch and @sheet().nearest_group() is none {
    return @tell(Refusal.not_in_group.message)
  }

  @question = question
  @answer.clear()
}

pub fn App.cancel(edit self) { @question = none }

// If the answer is no good, the question stays open.
pub fn App.submit(edit self) {
  question = copy @question else return
  name = @study.design.resolve(@answer) else return @tell("Type a name, or press Esc.")
  @question = none
  match question {
    :after => @redraw(drawing => drawing.add_after(name))
    :before => @redraw(drawing => drawing.add_before(name))
    :substitute => @redraw(drawing => drawing.substitute(name))
    :spare => @redraw(drawing => drawing.add_spare(name))
    :branch => @redraw(drawing => drawing.add_branch(name))
    :second_of_three => @ask(:third_of_three(name))
    :third_of_three(second) => {
      // The second isn't in the design yet, so `resolve` couldn't match its spelling.
      third = if design.is_same_name(second, name) { second } else { name }
      @redraw(drawing => drawing.make_two_of_three(second, third))
    }
  }
}
