// Lays a design out as text. Each branch takes three rows, with its wire in the middle one:
//
//                 ╭╌Bus A╌╮
//     IN─[Dish]─┬─┼[Rx A]─┼─┬─OUT
//          1%   │ ╰╌╌4%╌╌╌╯ │
import extra/tui { Color, Frame, Style, display_width }
import ./design { Design }
import ./diagram { Group, Name, Stage }
import ./outage { Outage, is_stopped }
import ./parts { Parts, odds_of, supplies_of }
import ./selection { Selection, Turn }
import ./wording

data Mark { column: Int, row: Int, text: Text, style: Style }

pub data Point { column: Int, row: Int }

// `spots` are the middles of the blocks that matter now: those that are selected, or else those
// that an outage has stopped, starting at the break.
pub type Picture { marks: List<Mark>, columns: Int, rows: Int, pub readonly spots: List<Point> }

// Whether a wire can be reached from IN during an outage. A dead one is dotted as well as dim, so
// that the break shows without colors.
table Signal | line: Str | style: Style {
  idle       | "─"       | Style {}
  live       | "─"       | Style { color: :green, bold: true }
  dead       | "·"       | Style { dim: true }
}

// Where a piece of the drawing ends: the column after it, and the row below it.
data Extent { right: Int, bottom: Int }

const branch_rows = 3
const failed_style = Style { color: :red, bold: true, reverse: true }
const stopped_style = Style { color: :red, bold: true }
const circle_colors: List<Color> = [:cyan, :magenta, :numbered(12), :numbered(208), :numbered(141)]

type Painter {
  parts: read Parts,
  times_drawn: Map<Name, Int>,
  selected: Selection = Selection {},
  selected_parts: Map<Name, Int> = Map(),
  outage: Outage = Outage { failed: [], down: Set(), break_at: none },
  // The state of the wire that's being drawn.
  signal: Signal = :idle,
  // Whether that wire is in a group that still works, so that nothing on it can be the break.
  is_spared: Bool = false,
  // The circles' supplies, in the order that they were given colors.
  circles: List<List<Name>> = [],
  marks: List<Mark> = [],
  spots: List<Point> = [],
  // Which of those is the first to cut the path.
  break_spot: Size? = none,
}

fn Painter.new(design: Design) -> Painter {
  Painter { parts: design.parts, times_drawn: diagram.times_drawn(design.chain) }
}

pub fn Picture.new(design: Design, selected: Selection) -> Picture {
  selected_parts = selected.parts(design.chain)
  Painter { ..Painter(design), selected, selected_parts }.finish(design.chain)
}

pub fn Picture.of_outage(design: Design, outage: Outage) -> Picture {
  Painter { ..Painter(design), outage, signal: :live }.finish(design.chain)
}

fn Painter.finish(take self, root: [Stage]) -> Picture {
  start = @put(0, 1, "IN", Style { ..@signal.style, bold: true })
  extent = @chain(root, [], start, 0)
  end_style = if @signal is :dead { failed_style } else { Style { ..@signal.style, bold: true } }
  columns = @put(extent.right, 1, "OUT", end_style)
  first = @break_spot else 0
  Picture { marks: @marks, columns, rows: extent.bottom, spots: @spots[first..] + @spots[..first] }
}

// Returns the column after the text.
fn Painter.put(edit self, column: Int, row: Int, text: Str, style: Style) -> ignorable Int {
  @marks.push(Mark { column, row, text, style })
  column + display_width(text)
}

fn Painter.wire(edit self, from: Int, to: Int, row: Int) -> ignorable Int {
  @put(from, row, @signal.line.repeat(to - from), @signal.style)
}

// Neighbors that have the same supplies are drawn together, so that they share one circle.
fn Painter.chain(edit self, chain: [Stage], path: [Turn], left: Int, top: Int) -> Extent {
  var right = @wire(left, left + 1, top + 1), bottom = top + branch_rows, at = 0
  while at < chain.size {
    match chain[at] {
      :group(group) => {
        extent = @group(group, path, at, right, top)
        (right, bottom) = (extent.right, max(bottom, extent.bottom))
        at += 1
      }
      :block(name) => {
        supplies = @supplies(name)
        var names: List<Name> = [name]
        while chain.get(at + names.size) is some(:block(next)) and @supplies(next) == supplies {
          names.push(next)
        }

        right = @block_run(supplies, names, path, at, right, top)
        at += names.size
      }
    }

    right = @wire(right, right + 1, top + 1)
  }

  Extent { right, bottom }
}

// In order and each once, so that the same supplies make the same list.
fn Painter.supplies(self, name: Name) -> List<Name> {
  var supplies = supplies_of(@parts, name).sorted()
  supplies.dedup()
  supplies
}

// Draws a run of blocks that starts at stage `first`, with a circle unless they have no supplies.
fn Painter.block_run(
  edit self,
  supplies: List<Name>,
  names: [Name],
  path: [Turn],
  first: Size,
  left: Int,
  top: Int,
) -> Int {
  label = supplies.join(" & ")
  inner = max(names.sum(name => @block_width(name) + 1) - 1, display_width(label))
  var right = if supplies.is_empty() { left } else { @circle(supplies, label, inner, left, top) }
  for offset, name in names {
    if offset > 0 { right = @wire(right, right + 1, top + 1) }
    right = @block(name, @selected.covers(path, first + offset), right, top)
  }

  if supplies.is_empty() { right } else { @wire(right, left + inner + 1, top + 1) + 1 }
}

// Draws an empty circle with `inner` columns inside it, and returns the first of those.
fn Painter.circle(
  edit self,
  supplies: List<Name>,
  label: Str,
  inner: Int,
  left: Int,
  top: Int,
) -> Int {
  color = @circle_color(supplies)
  is_unpowered = supplies.any(supply => is_stopped(@parts, supply, @outage.failed))
  style = if is_unpowered { stopped_style } else { Style { color } }
  @put(left, top, "╭{centered(label, inner, "╌")}╮", style)
  @put(left, top + 2, "╰{"╌".repeat(inner)}╯", style)
  @put(left + inner + 1, top + 1, "┼", style)
  @put(left, top + 1, "┼", style)
}

fn Painter.circle_color(edit self, supplies: List<Name>) -> Color {
  @circles.push_unique(supplies)
  at = @circles.find(supplies) else panic("the circle was just added")
  circle_colors[at % circle_colors.size]
}

// The part's odds, and how many times it's drawn if that's more than once.
fn Painter.caption(self, name: Name) -> Text {
  estimate = wording.rounded_estimate(odds_of(@parts, name))
  if @times_drawn[name] > 1 { "{estimate} ×{@times_drawn[name]}" } else { estimate }
}

fn Painter.block_width(self, name: Name) -> Int {
  max(display_width(name) + 2, display_width(@caption(name)))
}

fn Painter.block(edit self, name: Name, is_selected: Bool, left: Int, top: Int) -> Int {
  width = @block_width(name)
  is_down = @outage.down.has(name)
  if is_down and not @is_spared and @break_spot is none { @break_spot = @spots.size }
  if is_selected or is_down {
    @spots.push(Point { column: left + width / 2, row: top + 1 })
  }

  caption = @caption(name)
  @put(left + (width - display_width(caption)) / 2, top + 2, caption, Style { dim: true })
  padded = centered(name, width - 2, " ")
  if is_down {
    @signal = :dead
    style = if @outage.failed.has(name) { failed_style } else { stopped_style }
    return @put(left, top + 1, "✗{padded}✗", style)
  }

  // The other places where a selected part is drawn stand out too.
  is_twin = not is_selected and @selected_parts.has(name)
  @put(left, top + 1, "[{padded}]", Style { bold: true, reverse: is_selected, underline: is_twin })
}

// Where a branch's wire ends, and what it carries there.
data BranchEnd { column: Int, row: Int, signal: Signal }

fn Painter.group(
  edit self,
  group: Group,
  path: [Turn],
  stage: Size,
  left: Int,
  top: Int,
) -> Extent {
  working = group.working_branches(@outage.down)
  is_broken = working < group.needed
  (entering, was_spared) = (@signal, @is_spared)
  @is_spared = was_spared or not is_broken

  var ends = List<BranchEnd>(), bottom = top, join = left
  for branch, chain in group.branches {
    @signal = entering
    extent = @chain(chain, path + [Turn { stage, branch }], left + 1, bottom)
    ends.push(BranchEnd { column: extent.right, row: bottom + 1, signal: @signal })
    (join, bottom) = (max(join, extent.right), extent.bottom)
  }

  for end in ends {
    @signal = end.signal
    @wire(end.column, join, end.row)
  }

  @is_spared = was_spared
  @signal = if is_broken { :dead } else { entering }
  @upright(ends, left, "├", "└", entering.style)
  @upright(ends, join, "┤", "┘", @signal.style)
  if group.needed == 1 { return Extent { right: join + 1, bottom } }

  style = if is_broken { stopped_style } else { Style { color: :yellow } }
  if working < group.branches.size { @put(join + 2, top + 2, "{working} left", style) }
  rule = "({group.needed} of {group.branches.size})"
  Extent { right: @put(join + 1, top + 1, rule, style), bottom }
}

// The upright line that joins one end of each branch.
fn Painter.upright(edit self, ends: [BranchEnd], column: Int, tee: Str, corner: Str, style: Style) {
  @put(column, ends[0].row, "┬", style)
  for at in 1..ends.size {
    for row in ends[at - 1].row + 1..ends[at].row { @put(column, row, "│", style) }
    @put(column, ends[at].row, if at == ends.size - 1 { corner } else { tee }, style)
  }
}

fn centered(text: Str, width: Int, fill: Str) -> Text {
  spare = width - display_width(text)
  "{fill.repeat(spare / 2)}{text}{fill.repeat(spare - spare / 2)}"
}

// Paints as much as fits, with `focus` in view. An arrow marks each edge that has more beyond it.
pub fn Picture.paint(self, edit frame: Frame, focus: Point) {
  left = first_shown(@columns, frame.columns, focus.column)
  top = first_shown(@rows, frame.rows, focus.row)
  for mark in @marks {
    frame.put(mark.column - left, mark.row - top, mark.text, mark.style)
  }

  style = Style { color: :yellow, bold: true }
  if left > 0 { frame.put(0, frame.rows / 2, "◀", style) }
  if top > 0 { frame.put(frame.columns / 2, 0, "▲", style) }
  if left + frame.columns < @columns { frame.put(frame.columns - 1, frame.rows / 2, "▶", style) }
  if top + frame.rows < @rows { frame.put(frame.columns / 2, frame.rows - 1, "▼", style) }
}

// A picture that fits is centered, which makes this negative.
fn first_shown(size: Int, room: Int, focus: Int) -> Int {
  if size <= room { (size - room) / 2 } else { (focus - room / 2).clamp(0, size - room) }
}
