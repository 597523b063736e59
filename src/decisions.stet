// Turns a drawing into a binary decision diagram, which asks about one part after another until it
// knows whether the service ends. No path asks about a part twice, and no two paths can both be
// taken, so the chances of the paths can be multiplied out and added up.
import ./budget { Budget }
import ./diagram { Name }
import ./parts { Parts, lifelines }
import ./shape { Shape }

// A node's position in the list. Each node comes after the two that it leads to.
pub type Id = u32

// The first two nodes are the answers.
pub const ends: Id = 0
pub const goes_on: Id = 1

// `part` is a position in the order of asking, and it rises along every path.
pub data Node { part: u32, if_works: Id, if_fails: Id }

// This pays for a part's figures, and keeps the parts, and so the depth of `choose`, within the
// stack.
const steps_per_part = 200

const after_every_part = u32.max_value()

fn answer(id: Id) -> Node { Node { part: after_every_part, if_works: id, if_fails: id } }

pub data Decisions { order: List<Name>, nodes: List<Node>, start: Id }

// `order` has each part that the drawing relies on. It affects how much work this is, and no
// answer.
pub fn Decisions.of(
  shape: Shape,
  parts: Parts,
  take order: Set<Name>,
  edit budget: Budget,
) -> Decisions {
  budget.spend(order.size * steps_per_part)
  var builder = Builder { parts, order, budget }
  start = builder.piece(shape).id
  budget = builder.budget
  Decisions { order: builder.order.keys(), nodes: take builder.nodes, start }
}

type Builder {
  parts: read Parts,
  order: Set<Name>,
  budget: Budget,
  nodes: List<Node> = [answer(ends), answer(goes_on)],
  // Nodes that ask the same are shared, which is what keeps the diagram small.
  ids: Map<Node, Id> = Map(),
}

// The node that decides whether some piece of the drawing works, and the last part in that piece.
data Piece { id: Id, last_part: u32 }

fn Builder.piece(edit self, shape: Shape) -> Piece {
  var pieces = List<Piece>()
  if shape.is_block() {
    for name in lifelines(@parts, shape.name) { pieces.push(@part(name)) }
    return @at_least(pieces.size, pieces)
  }

  for member in shape.members { pieces.push(@piece(member)) }
  @at_least(shape.needed, pieces)
}

fn Builder.part(edit self, name: Name) -> Piece {
  part = u32(@order.position(name) else panic("the order has every part"))
  Piece { id: @node(Node { part, if_works: goes_on, if_fails: ends }), last_part: part }
}

// Decides whether at least `needed` of the pieces work.
fn Builder.at_least(edit self, needed: Size, take pieces: List<Piece>) -> Piece {
  // A piece is cheap to put on top of those that are asked about later, and costly to put below.
  pieces.sort_by_int(piece => -Int(piece.last_part))

  // For each count, whether that many of the pieces so far work. A count is left behind once the
  // pieces that remain can't bring it up to what's needed.
  var reaches = List.filled(needed + 1, ends)
  reaches[0] = goes_on
  for at, piece in pieces {
    remaining = pieces.size - at - 1
    for count in reverse max(needed - remaining, 1)..min(needed, at + 1) + 1 {
      var known = Choices()
      reaches[count] = @choose(piece.id, reaches[count - 1], reaches[count], edit known)
    }
  }

  Piece { id: reaches[needed], last_part: pieces.first()?.last_part else 0 }
}

// What `choose` has returned for these arguments.
type Choices = Map<(Id, Id, Id), Id>

// The node that answers as `yes` does where `test` goes on, and as `no` does where it ends.
fn Builder.choose(edit self, test: Id, yes: Id, no: Id, edit known: Choices) -> Id {
  @budget.spend(1)
  if test == goes_on or yes == no { return yes }
  if test == ends { return no }
  if yes == goes_on and no == ends { return test }
  if known.get((test, yes, no)) is some(id) { return id }

  part = min(@nodes[test].part, min(@nodes[yes].part, @nodes[no].part))
  (t, y, n) = (@asking(test, part), @asking(yes, part), @asking(no, part))
  if_works = @choose(t.if_works, y.if_works, n.if_works, edit known)
  if_fails = @choose(t.if_fails, y.if_fails, n.if_fails, edit known)
  id = @node(Node { part, if_works, if_fails })
  known[(test, yes, no)] = id
  id
}

// Where this node leads after a question about `part`, which it may not need to ask.
fn Builder.asking(self, id: Id, part: u32) -> Node {
  if @nodes[id].part == part { @nodes[id] } else { Node { part, if_works: id, if_fails: id } }
}

fn Builder.node(edit self, node: Node) -> Id {
  if node.if_works == node.if_fails { return node.if_works }
  id = @ids.get_or_insert(node, Id(@nodes.size))
  if id == @nodes.size { @nodes.push(node) }
  id
}
