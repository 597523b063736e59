// Terms for the proof that the builder's nodes decide what they're meant to.
part of decisions

spec fn Builder.passes(self, id: Id, failed: Set<Name>) -> Bool {
  passes(@nodes, @order, id, failed)
}

// Whether nodes have only been added, so that each of the old ones means what it did.
spec fn Builder.grew_from(self, was: Builder) -> Bool {
  identical(@parts, was.parts)
    and identical(@order, was.order)
    and was.nodes.size <= @nodes.size
    and (every id in 0..was.nodes.size { @nodes[id] == was.nodes[id] })
    and every id: Id, failed: Set<Name> {
      if id < was.nodes.size { @passes(id, failed) == was.passes(id, failed) }
    }
}

spec fn Builder.working(self, pieces: [Piece], failed: Set<Name>) -> Int {
  pieces.count(piece => @passes(piece.id, failed))
}

// Whether this node decides that at least `count` of the pieces, which `start` had, work.
spec fn Builder.counts(self, id: Id, start: Builder, pieces: [Piece], count: Int) -> Bool {
  every failed: Set<Name> {
    @passes(id, failed) == (start.working(pieces, failed) >= count)
  }
}

spec fn Builder.is_choice(self, id: Id, test: Id, yes: Id, no: Id) -> Bool {
  id < @nodes.size
    and test < @nodes.size
    and yes < @nodes.size
    and no < @nodes.size
    and @nodes[id].part >= min(@nodes[test].part, min(@nodes[yes].part, @nodes[no].part))
    and every failed: Set<Name> {
      @passes(id, failed)
        == if @passes(test, failed) { @passes(yes, failed) } else { @passes(no, failed) }
    }
}

spec fn Builder.agrees_with(self, known: Choices) -> Bool {
  every asked, id in known { @is_choice(id, asked.0, asked.1, asked.2) }
}
