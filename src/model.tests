// A slow model, written from the spec's words. It shares no code with what it checks.
import ./diagram { Name, Stage }
import ./notation { some_names }
import ./parts { Parts }

fn passes(chain: [Stage], down: [Name]) -> Bool {
  chain.all(stage => match stage {
    :block(name) => not down.has(name)
    :group(group) => group.branches.count(branch => passes(branch, down)) >= group.needed
  })
}

pub fn ends_service(chain: [Stage], known: Parts, failed: [Name]) -> Bool {
  var down = copy failed
  for _ in some_names {
    for name, part in known {
      if part.supplies.any(supply => down.has(supply)) { down.push_unique(name) }
    }
  }

  not passes(chain, down)
}
