// Turns a drawing into a binary decision diagram, which asks about one part after another until it
// knows whether the service ends. No path asks about a part twice, and no two paths can both be
// taken, so the chances of the paths can be multiplied out and added up.
part proofs/decisions

import ./budget { Budget }
import ./diagram { Name }
import ./parts { Parts, lifelines }
import ./shape { Shape }

// A node's position in the list. Each node comes after the two that it leads to.
pub type Id = u32

// The first two nodes are the answers.
pub const ends: Id = 0
pub const goes_on: Id = 1

// `part` is a position in the order of asking, and it rises along every path.
pub data Node { part: u32, if_works: Id, if_fails: Id }

// This pays for a part's figures, and keeps the parts, and so the depth of `choose`, within the
// stack.
const steps_per_part = 200

const after_every_part = u32.max_value()

fn answer(id: Id) -> Node { Node { part: after_every_part, if_works: id, if_fails: id } }

pub data Decisions { order: List<Name>, nodes: List<Node>, start: Id }

pub spec fn Decisions.lets_pass(self, failed: Set<Name>) -> Bool {
  passes(@nodes, @order, @start, failed)
}

// Whether the questions from this node lead to `goes_on`, when just these parts have failed.
spec fn passes(nodes: [Node], order: [Name], id: Id, failed: Set<Name>) -> Bool {
  decreases id

  if id <= goes_on or id >= nodes.size { return id == goes_on }
  next = nodes[id].next(order, failed)
  next < id and passes(nodes, order, next, failed)
}

spec fn Node.next(self, order: [Name], failed: Set<Name>) -> Id {
  if order.get(@part) is some(name) and failed.has(name) { @if_fails } else { @if_works }
}

// Whether every path comes to an answer, and asks about no part twice.
pub spec fn is_ordered(nodes: [Node]) -> Bool {
  nodes.size >= 2
    and nodes[ends] == answer(ends)
    and nodes[goes_on] == answer(goes_on)
    and every id in 2..nodes.size {
      nodes[id].if_works < id and nodes[id].if_fails < id and nodes[id].comes_before(nodes)
    }
}

spec fn Node.comes_before(self, nodes: [Node]) -> Bool {
  @if_works < nodes.size
    and @if_fails < nodes.size
    and @part < nodes[@if_works].part
    and @part < nodes[@if_fails].part
}

// `order` has each part that the drawing relies on. It affects how much work this is, and no
// answer.
pub fn Decisions.of(shape: Shape, parts: Parts, order: [Name], edit budget: Budget) -> Decisions {
  require order.size < after_every_part

  claim if succeeds {
    is_ordered(result.nodes) and result.start < result.nodes.size
  }

  claim if succeeds {
    every failed: Set<Name> { result.lets_pass(failed) == shape.works(parts, failed) }
  }

  budget.spend(order.size * steps_per_part)
  var positions = Map<Name, u32>()
  for at, name in order { positions[name] = u32(at) }

  var builder = Builder { parts, order, positions, budget }
  start = builder.piece(shape).id
  budget = builder.budget
  Decisions { order, nodes: take builder.nodes, start }
}

type Builder {
  parts: read Parts,
  order: [Name],
  positions: Map<Name, u32>,
  budget: Budget,
  nodes: List<Node> = [answer(ends), answer(goes_on)],
  // Nodes that ask the same are shared, which is what keeps the diagram small.
  ids: Map<Node, Id> = Map(),
}
  claim is_ordered(@nodes)
  claim every name, position in @positions {
    @order.get(position) == name and position < after_every_part
  }
  claim every node, id in @ids { 2 <= id < @nodes.size and @nodes[id] == node }
  claim every method { @grew_from(old self) }

// The node that decides whether some piece of the drawing works, and the last part in that piece.
data Piece { id: Id, last_part: u32 }

fn Builder.piece(edit self, shape: Shape) -> Piece {
  claim if succeeds {
    result.id < @nodes.size
      and every failed: Set<Name> { @passes(result.id, failed) == shape.works(@parts, failed) }
  }

  var pieces = List<Piece>()
  if shape.is_block() {
    needed = lifelines(@parts, shape.name)
    for at, name in needed {
      invariant @grew_from(old self) and pieces.size == at
      invariant every piece in pieces { piece.id < @nodes.size }
      invariant every failed: Set<Name> {
        every done, piece in pieces { @passes(piece.id, failed) == not failed.has(needed[done]) }
      }

      pieces.push(@part(name))
    }

    return @at_least(pieces.size, pieces)
  }

  for at, member in shape.members {
    invariant @grew_from(old self) and pieces.size == at
    invariant every piece in pieces { piece.id < @nodes.size }
    invariant every failed: Set<Name> {
      every done, piece in pieces {
        @passes(piece.id, failed) == shape.members[done].works(@parts, failed)
      }
    }

    pieces.push(@piece(member))
  }

  @at_least(shape.needed, pieces)
}

fn Builder.part(edit self, name: Name) -> Piece {
  claim result.id < @nodes.size
  claim every failed: Set<Name> { @passes(result.id, failed) == not failed.has(name) }

  part = @positions[name]
  Piece { id: @node(Node { part, if_works: goes_on, if_fails: ends }), last_part: part }
}

// Decides whether at least `needed` of the pieces work.
fn Builder.at_least(edit self, needed: Size, take pieces: List<Piece>) -> Piece {
  proved require every piece in pieces { piece.id < @nodes.size }

  claim if succeeds {
    result.id < @nodes.size and every failed: Set<Name> {
      @passes(result.id, failed) == ((old self).working(old pieces, failed) >= needed)
    }
  }

  spec start = self

  // A piece is cheap to put on top of those that are asked about later, and costly to put below.
  pieces.sort_by_int(piece => -Int(piece.last_part))

  // For each count, whether that many of the pieces so far work. A count is left behind once the
  // pieces that remain can't bring it up to what's needed.
  var reaches = List.filled(needed + 1, ends)
  reaches[0] = goes_on
  for at, piece in pieces {
    invariant @grew_from(start) and reaches.size == needed + 1 and reaches[0] == goes_on
    invariant every count, id in reaches {
      if count >= needed - (pieces.size - at) { @counts(id, start, pieces[..at], count) }
    }

    remaining = pieces.size - at - 1
    for count in reverse max(needed - remaining, 1)..min(needed, at + 1) + 1 {
      invariant @grew_from(start) and reaches.size == needed + 1 and reaches[0] == goes_on
      invariant every id in reaches { id < @nodes.size }
      invariant every other, id in reaches {
        if needed - remaining - 1 <= other < count { @counts(id, start, pieces[..at], other) }
      }

      invariant every other, id in reaches {
        if other >= count and other >= needed - remaining {
          @counts(id, start, pieces[..at + 1], other)
        }
      }

      var known = Choices()
      reaches[count] = @choose(piece.id, reaches[count - 1], reaches[count], edit known)
    }
  }

  Piece { id: reaches[needed], last_part: pieces.first()?.last_part else 0 }
}

// What `choose` has returned for these arguments.
type Choices = Map<(Id, Id, Id), Id>

// The node that answers as `yes` does where `test` goes on, and as `no` does where it ends.
fn Builder.choose(edit self, test: Id, yes: Id, no: Id, edit known: Choices) -> Id {
  proved require test < @nodes.size and yes < @nodes.size and no < @nodes.size
  proved require @agrees_with(known)

  claim if succeeds { @is_choice(result, test, yes, no) and @agrees_with(known) }

  @budget.spend(1)
  if test == goes_on or yes == no { return yes }
  if test == ends { return no }
  if yes == goes_on and no == ends { return test }
  if known.get((test, yes, no)) is some(id) { return id }

  part = min(@nodes[test].part, min(@nodes[yes].part, @nodes[no].part))
  (t, y, n) = (@asking(test, part), @asking(yes, part), @asking(no, part))
  if_works = @choose(t.if_works, y.if_works, n.if_works, edit known)
  if_fails = @choose(t.if_fails, y.if_fails, n.if_fails, edit known)
  id = @node(Node { part, if_works, if_fails })
  known[(test, yes, no)] = id
  id
}

// Where this node leads after a question about `part`, which it may not need to ask.
fn Builder.asking(self, id: Id, part: u32) -> Node {
  proved require id < @nodes.size and part <= @nodes[id].part and part < after_every_part

  claim result.part == part and result.comes_before(@nodes)
  claim every failed: Set<Name> {
    @passes(id, failed) == @passes(result.next(@order, failed), failed)
  }

  if @nodes[id].part == part { @nodes[id] } else { Node { part, if_works: id, if_fails: id } }
}

fn Builder.node(edit self, node: Node) -> Id {
  proved require node.comes_before(@nodes)

  claim result < @nodes.size and @nodes[result].part >= node.part
  claim every failed: Set<Name> {
    @passes(result, failed) == @passes(node.next(@order, failed), failed)
  }

  if node.if_works == node.if_fails { return node.if_works }
  id = @ids.get_or_insert(node, Id(@nodes.size))
  if id == @nodes.size { @nodes.push(node) }
  id
}
