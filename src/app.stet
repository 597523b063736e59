// The state of the interface, and what the user can do to it. It knows nothing about the screen.
import ./design { Design }
import ./diagram { Name }
import ./report { Finding }
import ./selection { Direction, Selection }

// A design with its results. It can't be changed, so the results are never stale.
pub type Study {
  pub readonly design: Design,
  pub readonly findings: List<Finding>,
  pub readonly summary: Text,
  pub readonly parts_in_use: List<Name>,
}

fn Study.new(take design: Design) -> Study {
  findings = report.findings(design.chain, design.parts)
  Study { summary: report.summary(findings), findings, parts_in_use: design.parts_in_use(), design }
}

pub type App {
  // It's frozen because the whole App is copied for each key.
  pub readonly study: Frozen<Study>,
  pub readonly selected: Selection,
  pub finding_row: Size = 0,
}

pub fn App.new(take design: Design) -> App {
  App { selected: Selection.first_block(design.chain), study: Frozen.of(Study(design)) }
}

pub fn App.move(edit self, direction: Direction) {
  @selected = @selected.moved(@study.design.chain, direction)
}

pub fn App.extend(edit self, direction: Direction) {
  @selected = @selected.extended(@study.design.chain, direction)
}

pub fn App.widen(edit self) { @selected = @selected.widened(@study.design.chain) }
