// What becomes of a design when some of its parts fail.
import ./design { Design }
import ./diagram { Name }
import ./parts { lifelines }

// `down` has the parts that failed, and those that lost power with them. `break_at` is the first
// stage of the main chain that no longer works, or none if the service goes on.
pub data Outage { failed: List<Name>, down: Set<Name>, break_at: Size? }

pub fn Outage.new(design: Design, failed: [Name]) -> Outage {
  down = Set.of(diagram.block_names(design.chain))
    .filter(name => lifelines(design.parts, name).any(needed => failed.has(needed)))
  Outage { failed, break_at: design.chain.find_where(stage => not stage.works(down)), down }
}

// The same in words, since the blocks that it hits may not all fit on the screen.
pub fn Outage.description(self) -> Text {
  verdict = if @break_at is none { "Service continues" } else { "Service ends" }
  cause = "{verdict} if {@failed.join(" and ")} {if @failed.size == 1 { "fails" } else { "fail" }}."
  unpowered = @down.keys().filter(name => not @failed.has(name))
  if unpowered.is_empty() { cause } else { "{cause} No power to {unpowered.join(", ")}." }
}
