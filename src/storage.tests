import sim
import system { FakeDisk }
import tasks
import ./notation { drawn }

with Fs, Disk, FileInfo, FileControl = FakeDisk.new()

fn design_of(notation: Str) -> Design { Design { chain: drawn(notation) } }

test "a new file is made by the first save, and can be saved again" {
  var (file, first) = open("sat.json")
  expect first == Design {} and not io.exists("sat.json")
  file.save(design_of("A"))
  file.save(design_of("A B"))
  expect open("sat.json").1 == design_of("A B")
}

test "a damaged file isn't taken for an empty design" {
  io.save("sat.json", each("", `{"chain":[{"blo`, "[]"))
  expect open("sat.json") fails Problem { .. }
}

// Returns whether it saved.
fn try_saving(take file: DesignFile, notation: Str) -> Bool {
  file.save(design_of(notation)) catch _ { return false }
  true
}

test "of two programs that save at once, only one succeeds, and its design is kept" {
  (file, _) = open("sat.json")
  notations: List<Text> = ["A", "B"]
  outcomes = tasks.map(notations, notation => try_saving(file, notation))
  expect outcomes.count(has_saved => has_saved) == 1
  expect open("sat.json").1 == design_of(if outcomes[0] { "A" } else { "B" })
}

test "a crash or a failing disk leaves the old design or the new one" {
  expect try_saving(open("sat.json").0, "A")
  simulate(() => sim.with_crashes(() => {
    _ = try_saving(open("sat.json").0, "B") catch _ { false }
  }))

  Disk.restart(Sim.below(9))
  expect [design_of("A"), design_of("B")].has(open("sat.json").1)
}
