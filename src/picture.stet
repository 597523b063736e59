// Lays a design out as text. Each branch takes three rows, with its wire in the middle one:
//
//                 ╭╌Bus A╌╮
//     IN─[Dish]─┬─┼[Rx A]─┼─┬─OUT
//          1%   │ ╰╌╌4%╌╌╌╯ │
import extra/tui { Color, Frame, Style, display_width }
import ./design { Design }
import ./diagram { Group, Name, Stage }
import ./odds
import ./parts { Parts, odds_of, supplies_of }
import ./selection { Selection, Turn }

data Mark { column: Int, row: Int, text: Text, style: Style }

pub data Point { column: Int, row: Int }

// `spots` are the middles of the blocks that matter now, which are those that are selected.
pub type Picture { marks: List<Mark>, columns: Int, rows: Int, pub readonly spots: List<Point> }

// Where a piece of the drawing ends: the column after it, and the row below it.
data Extent { right: Int, bottom: Int }

const branch_rows = 3
const circle_colors: List<Color> = [:cyan, :magenta, :numbered(12), :numbered(208), :numbered(141)]

type Painter {
  parts: read Parts,
  selected: Selection,
  selected_names: Set<Name>,
  times_drawn: Map<Name, Int>,
  // The circles' labels, in the order that they were given colors.
  circles: List<Text> = [],
  marks: List<Mark> = [],
  spots: List<Point> = [],
}

pub fn Picture.new(design: Design, selected: Selection) -> Picture {
  var times_drawn = Map<Name, Int>()
  for name in diagram.block_names(design.chain) { times_drawn.increment(name) }
  selected_names = Set.of(diagram.block_names(selected.stages(design.chain)))
  var painter = Painter { parts: design.parts, selected, selected_names, times_drawn }

  start = painter.put(0, 1, "IN", Style { bold: true })
  extent = painter.chain(design.chain, [], start, 0)
  columns = painter.put(extent.right, 1, "OUT", Style { bold: true })
  Picture { marks: painter.marks, columns, rows: extent.bottom, spots: painter.spots }
}

// Returns the column after the text.
fn Painter.put(edit self, column: Int, row: Int, text: Str, style: Style) -> ignorable Int {
  @marks.push(Mark { column, row, text, style })
  column + display_width(text)
}

fn Painter.wire(edit self, from: Int, to: Int, row: Int) -> ignorable Int {
  @put(from, row, "─".repeat(to - from), Style {})
}

// Neighbors that have the same supplies are drawn together, so that they share one circle.
fn Painter.chain(edit self, chain: [Stage], path: [Turn], left: Int, top: Int) -> Extent {
  var right = @wire(left, left + 1, top + 1), bottom = top + branch_rows, at = 0
  while at < chain.size {
    match chain[at] {
      :group(group) => {
        extent = @group(group, path, at, right, top)
        (right, bottom) = (extent.right, max(bottom, extent.bottom))
        at += 1
      }
      :block(name) => {
        label = @circle_label(name)
        var names: List<Name> = [name]
        while chain.get(at + names.size) is some(:block(next)) and @circle_label(next) == label {
          names.push(next)
        }

        right = @circle(label, names, path, at, right, top)
        at += names.size
      }
    }

    right = @wire(right, right + 1, top + 1)
  }

  Extent { right, bottom }
}

fn Painter.circle_label(self, name: Name) -> Text { supplies_of(@parts, name).sorted().join(" & ") }

// Draws a run of blocks that starts at stage `first`, with a circle unless the label is empty.
fn Painter.circle(
  edit self,
  label: Str,
  names: [Name],
  path: [Turn],
  first: Size,
  left: Int,
  top: Int,
) -> Int {
  inner = max(names.sum(name => @block_width(name) + 1) - 1, display_width(label))
  var right = left
  if not label.is_empty() {
    style = @circle_style(label)
    @put(left, top, "╭{centered(label, inner, "╌")}╮", style)
    @put(left, top + 2, "╰{"╌".repeat(inner)}╯", style)
    @put(left + inner + 1, top + 1, "┼", style)
    right = @put(left, top + 1, "┼", style)
  }

  for offset, name in names {
    if offset > 0 { right = @wire(right, right + 1, top + 1) }
    right = @block(name, @selected.covers(path, first + offset), right, top)
  }

  if label.is_empty() { right } else { @wire(right, left + inner + 1, top + 1) + 1 }
}

fn Painter.circle_style(edit self, label: Str) -> Style {
  @circles.push_unique(label)
  at = @circles.find(label) else panic("the label was just added")
  Style { color: circle_colors[at % circle_colors.size] }
}

// The part's odds, and how many times it's drawn if that's more than once.
fn Painter.caption(self, name: Name) -> Text {
  estimate = odds.estimate_text(odds_of(@parts, name))
  if @times_drawn[name] > 1 { "{estimate} ×{@times_drawn[name]}" } else { estimate }
}

fn Painter.block_width(self, name: Name) -> Int {
  max(display_width(name) + 2, display_width(@caption(name)))
}

fn Painter.block(edit self, name: Name, is_selected: Bool, left: Int, top: Int) -> Int {
  width = @block_width(name)
  if is_selected {
    @spots.push(Point { column: left + width / 2, row: top + 1 })
  }

  // The other places where a selected part is drawn stand out too.
  is_twin = not is_selected and @selected_names.has(name)
  style = Style { bold: true, reverse: is_selected, underline: is_twin }
  caption = @caption(name)
  @put(left + (width - display_width(caption)) / 2, top + 2, caption, Style { dim: true })
  @put(left, top + 1, "[{centered(name, width - 2, " ")}]", style)
}

fn Painter.group(
  edit self,
  group: Group,
  path: [Turn],
  stage: Size,
  left: Int,
  top: Int,
) -> Extent {
  // Each branch's wire: its row, and the column where it ends.
  var ends = List<Point>(), bottom = top, join = left
  for branch, chain in group.branches {
    extent = @chain(chain, path + [Turn { stage, branch }], left + 1, bottom)
    ends.push(Point { column: extent.right, row: bottom + 1 })
    (join, bottom) = (max(join, extent.right), extent.bottom)
  }

  for end in ends { @wire(end.column, join, end.row) }
  @bus(ends, left, "├", "└")
  @bus(ends, join, "┤", "┘")
  if group.needed == 1 { return Extent { right: join + 1, bottom } }

  rule = "{group.needed} of {group.branches.size}"
  Extent { right: @put(join + 1, top + 1, "({rule})", Style { color: :yellow }), bottom }
}

// The upright line that joins one end of each branch.
fn Painter.bus(edit self, ends: [Point], column: Int, tee: Str, corner: Str) {
  @put(column, ends[0].row, "┬", Style {})
  for at in 1..ends.size {
    for row in ends[at - 1].row + 1..ends[at].row { @put(column, row, "│", Style {}) }
    @put(column, ends[at].row, if at == ends.size - 1 { corner } else { tee }, Style {})
  }
}

fn centered(text: Str, width: Int, fill: Str) -> Text {
  spare = width - display_width(text)
  "{fill.repeat(spare / 2)}{text}{fill.repeat(spare - spare / 2)}"
}

// Paints as much as fits, with `focus` in view. An arrow marks each edge that has more beyond it.
pub fn Picture.paint(self, edit frame: Frame, focus: Point) {
  left = first_shown(@columns, frame.columns, focus.column)
  top = first_shown(@rows, frame.rows, focus.row)
  for mark in @marks {
    frame.put(mark.column - left, mark.row - top, mark.text, mark.style)
  }

  style = Style { color: :yellow, bold: true }
  if left > 0 { frame.put(0, frame.rows / 2, "◀", style) }
  if top > 0 { frame.put(frame.columns / 2, 0, "▲", style) }
  if left + frame.columns < @columns { frame.put(frame.columns - 1, frame.rows / 2, "▶", style) }
  if top + frame.rows < @rows { frame.put(frame.columns / 2, frame.rows - 1, "▼", style) }
}

// A picture that fits is centered, which makes this negative.
fn first_shown(size: Int, room: Int, focus: Int) -> Int {
  if size <= room { (size - room) / 2 } else { (focus - room / 2).clamp(0, size - room) }
}
