import random
import extra/term_ui as ui
import ./analysis
import ./notation { circled, drawn }
import ./samples { random_design }

fn whole(picture: Picture) -> Frame {
  var frame = Frame.new((picture.columns, picture.rows))
  picture.paint(edit frame, Point { column: 0, row: 0 })
  frame
}

fn rows_of(frame: Frame) -> List<Text> { frame.text().lines().map(line => Text(line.trim_end())) }

fn shown(design: Design) -> List<Text> {
  rows_of(whole(Picture.new(design, Selection.first_block(design.chain))))
}

test "branches hang below the first, and neighbors on one supply share a circle" {
  circles = circled([("B", "P"), ("C", "P"), ("D", "Q"), ("D", "P")])
  expect shown(Design { chain: drawn("A (B C | D 2(E | F | A))"), parts: circles }) == [
    "          ╭╌╌╌P╌╌╌╮",
    "IN─[A ]─┬─┼[B]─[C]┼────────────────┬─OUT",
    "   ? ×2 │ ╰╌?╌╌╌?╌╯                │",
    "        │ ╭P & Q╮                  │",
    "        └─┼[D]──┼─┬─[E]──┬(2 of 3)─┘",
    "          ╰╌?╌╌╌╯ │  ?   │",
    "                  │      │",
    "                  ├─[F]──┤",
    "                  │  ?   │",
    "                  │      │",
    "                  └─[A ]─┘",
    "                    ? ×2",
  ]
}

test "a supply with & in its name doesn't share a circle with two others" {
  circles = circled([("A", "P & Q"), ("B", "P"), ("B", "Q")])
  expect shown(Design { chain: drawn("A B"), parts: circles })[1] == "IN─┼[A]──┼─┼[B]──┼─OUT"
}

// A file may list a part's supplies in any order, and one of them twice.
fn any_supplies() -> List<Name> {
  var supplies = List<Name>()
  for _ in 0..each(0..=2) { supplies.push(each("P", "Q", "P & Q")) }
  supplies
}

test "neighbors share a circle just if they have the same supplies" {
  (ours, theirs) = (any_supplies(), any_supplies())
  known = circled(ours.map(supply => ("A", supply)) + theirs.map(supply => ("B", supply)))
  wire = shown(Design { chain: drawn("A B"), parts: known })[1]
  expect wire.contains("[A]─[B]") == (Set.of(ours) == Set.of(theirs))
}

test "a selected group is highlighted, with all that's in it" {
  picture = Picture.new(Design { chain: drawn("A (B | (C | D)) E") }, Selection.of_stage([], 1))
  expect ui.highlighted_text(whole(picture)).words().list() == ["[B]", "[C]", "[D]"]
}

test "a large drawing scrolls to the selection" {
  wide = Design { chain: drawn("A B C D E F G H I J K L M") }
  picture = Picture.new(wide, Selection.of_stage([], 6))
  var frame = Frame.new((15, 3))
  picture.paint(edit frame, picture.spots[0])
  expect rows_of(frame)[1] == "◀─[F]─[G]─[H]─▶"
}

test "no block is drawn over" (seed: u64) {
  var rng = random.new(seed)
  drawing = random_design(edit rng, depth: 2)
  text = shown(drawing).join("\n").replace(" ", "")
  names = diagram.block_names(drawing.chain)
  for name in names {
    expect text.count("[{name}]") == names.count(other => other == name)
  }
}

test "an outage crosses out what has stopped, and the wire is dead from the break on" {
  relay = design.example()
  expect rows_of(whole(Picture.of_outage(relay, Outage(relay, ["Bus B", "Gyro 1"])))) == [
    "               ╭Bus A╌╮             ╭Gyro PSU╮",
    "IN─[Antenna]─┬─┼[Rx A]┼─[Clock]─┬─┬─┼✗Gyro 1✗┼·┬(2 of 3)·┬·[Amp]·······┬·OUT",
    "     0.1%    │ ╰╌╌4%╌╌╯ 0.4% ×2 │ │ ╰╌╌╌6%╌╌╌╯ │ 1 left  │  8%         │",
    "             │ ╭Bus B╌╮         │ │ ╭Gyro PSU╮ │         │             │",
    "             └─┼✗Rx B✗┼·[Clock]·┘ ├─┼[Gyro 2]┼─┤         └·[Spare amp]·┘",
    "               ╰╌╌4%╌╌╯ 0.4% ×2   │ ╰╌╌╌6%╌╌╌╯ │               8%",
    "                                  │ ╭╌Bus B╌╌╮ │",
    "                                  └─┼✗Gyro 3✗┼·┘",
    "                                    ╰╌╌╌6%╌╌╌╯",
  ]
}

test "a circle shows as stopped when any of its supplies is, and not when its block fails" {
  circles = circled([("A", "P"), ("A", "Q"), ("Q", "Sun")])
  drawing = Design { chain: drawn("A"), parts: circles }
  failed: Name = each("A", "P", "Q", "Sun")
  edges =
    Picture.of_outage(drawing, Outage(drawing, [failed])).marks.filter(mark => mark.text == "┼")
  expect edges.size == 2 and edges.all(edge => (edge.style == stopped_style) == (failed != "A"))
}

test "OUT is cut off just when the service ends" (seed: u64) {
  var rng = random.new(seed)
  drawing = random_design(edit rng, depth: 2)
  outage = Outage(drawing, ["A", "B"])
  text = whole(Picture.of_outage(drawing, outage)).text()
  expect text.contains("·OUT") == (outage.break_at is not none)
}

// The stopped blocks that nothing makes up for, since every group around them has stopped too.
fn cutting_blocks(chain: [Stage], path: [Turn], outage: Outage) -> List<Selection> {
  var found = List<Selection>()
  for at, stage in chain {
    if stage.works(outage.down) { continue }
    match stage {
      :block(_) => found.push(Selection.of_stage(path, at))
      :group(group) => for branch, inner in group.branches {
        found.append(cutting_blocks(inner, path + [Turn { stage: at, branch }], outage))
      }
    }
  }

  found
}

test "an outage that ends the service is shown from the first block that cuts the path" (
  seed: u64,
) {
  var rng = random.new(seed)
  drawing = random_design(edit rng)
  for failure in analysis.fatal_failures(drawing.chain, drawing.parts) {
    outage = Outage(drawing, failure.names())
    cut = cutting_blocks(drawing.chain, [], outage)[0]
    expect Picture.of_outage(drawing, outage).spots[0] == Picture.new(drawing, cut).spots[0]
  }
}

test "an outage crosses out each block that has stopped, and no other" (seed: u64) {
  var rng = random.new(seed)
  drawing = random_design(edit rng, depth: 2)
  outage = Outage(drawing, ["A", "B"])
  text = whole(Picture.of_outage(drawing, outage)).text().replace(" ", "")
  names = diagram.block_names(drawing.chain)
  for name in names {
    times_drawn = names.count(other => other == name)
    expect (text.count("✗{name}✗"), text.count("[{name}]"))
      == if outage.down.has(name) { (times_drawn, 0) } else { (0, times_drawn) }
  }
}

test "only what has failed is highlighted, and not what has lost power with it" (seed: u64) {
  var rng = random.new(seed)
  drawing = random_design(edit rng, depth: 2)
  outage = Outage(drawing, ["A", "B"])
  highlighted = ui.highlighted_text(whole(Picture.of_outage(drawing, outage)))
  text = highlighted.replace(" ", "")
  names = diagram.block_names(drawing.chain)
  for name in names {
    expect text.count("✗{name}✗")
      == if name is "A" | "B" { names.count(other => other == name) } else { 0 }
  }
}
