// What becomes of a design when some of its parts fail.
import ./analysis { Failure, belongs }
import ./design { Design }
import ./diagram { Name }
import ./parts { Parts, lifelines, relies_on }
import ./service { carries, survives }

// `down` has the blocks that failed, and those that lost power with them. `break_at` is the first
// stage of the main chain that no longer works, or none if the service goes on.
pub data Outage { failed: List<Name>, down: Set<Name>, break_at: Size? }

// Whether `break_at` is the first stage that the loss of `a` and `b` stops, or none if none does.
spec fn is_first_break(break_at: Size?, design: Design, a: Name, b: Name) -> Bool {
  at = break_at else return carries(design.chain, design.parts, a, b)
  at < design.chain.size
    and carries(design.chain[..at], design.parts, a, b)
    and not survives(design.chain[at], design.parts, a, b)
}

pub fn Outage.new(design: Design, failed: [Name]) -> Outage {
  claim result.failed == failed
  claim every name: Name {
    result.down.has(name)
      == (design.chain.any(stage => stage.shows(name))
        and failed.any(cause => relies_on(design.parts, name, cause)))
  }

  // For one failure or two, the break is where the report's own definition puts it.
  claim if 1 <= failed.size <= 2 {
    is_first_break(result.break_at, design, failed[0], failed[failed.size - 1])
  }

  drawn = diagram.block_names(design.chain)
  down = Set.of(drawn.filter(name => is_stopped(design.parts, name, failed)))
  Outage { failed, break_at: design.chain.find_where(stage => not stage.works(down)), down }
}

// Whether a block or a supply has failed, or has lost power.
pub fn is_stopped(parts: Parts, name: Name, failed: [Name]) -> Bool {
  claim result == failed.any(cause => relies_on(parts, name, cause))

  lifelines(parts, name).any(needed => failed.has(needed))
}

// The same in words, since the blocks that it hits may not all fit on the screen.
pub fn Outage.description(self) -> Text {
  verdict = if @break_at is none { "Service continues" } else { "Service ends" }
  cause = "{verdict} if {@failed.join(" and ")} {if @failed.size == 1 { "fails" } else { "fail" }}."
  unpowered = @down.keys().filter(name => not @failed.has(name))
  if unpowered.is_empty() { cause } else { "{cause} No power to {unpowered.join(", ")}." }
}

// Each row of the report shows a break, and a failure of either half of a pair shows none.
pub proof fn listed_failures_show_a_break(design: Design, failure: Failure) {
  require belongs(failure, design.chain, design.parts)

  claim Outage(design, failure.names()).break_at is not none
  claim if failure is :pair(first, second) {
    Outage(design, [first]).break_at is none and Outage(design, [second]).break_at is none
  }
}
