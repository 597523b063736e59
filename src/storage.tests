import sim
import system { FakeDisk }
import tasks
import ./notation { drawn }

with Fs, Disk, FileInfo, FileControl = FakeDisk.new()

fn design_of(notation: Str) -> Design { Design { chain: drawn(notation) } }

test "a new file is made by the first save, and can be saved again" {
  var (file, first) = open("sat.json")
  expect first == Design {} and not io.exists("sat.json")
  file.save(design_of("A"))
  file.save(design_of("A B"))
  expect open("sat.json").1 == design_of("A B")
}

test "a damaged file isn't taken for an empty design" {
  io.save("sat.json", each("", `{"chain":[{"blo`, "[]"))
  expect open("sat.json") fails Problem { .. }
}

test "nor is a file that can't be read" {
  io.make_folders("sat.json")
  expect open("sat.json") fails Problem { .. }
}

test "an earlier version that another program has put back isn't overwritten" {
  var (file, _) = open("sat.json")
  file.save(design_of("A"))
  file.save(design_of("B"))
  io.save("sat.json", design_of("A").to_json())
  expect file.save(design_of("C")) fails Problem { .. }
}

// Returns whether it saved.
fn try_saving(take file: DesignFile, notation: Str) -> Bool {
  file.save(design_of(notation)) catch _ { return false }
  true
}

test "of two programs that save at once, only one succeeds, and its design is kept" {
  (file, _) = open("sat.json")
  notations: List<Text> = ["A", "B"]
  outcomes = tasks.map(notations, notation => try_saving(file, notation))
  expect outcomes.count(has_saved => has_saved) == 1
  expect open("sat.json").1 == design_of(if outcomes[0] { "A" } else { "B" })
}

test "a crash or a failing disk leaves the old design or the new one" {
  expect try_saving(open("sat.json").0, "A")
  simulate(() => sim.with_crashes(() => {
    _ = try_saving(open("sat.json").0, "B") catch _ { false }
  }))

  Disk.restart(Sim.below(9))
  expect [design_of("A"), design_of("B")].has(open("sat.json").1)
}

test "once the disk recovers, the next change is saved" {
  var (file, _) = open("sat.json")
  file.save(design_of("A"))
  simulate(
    () => for notation in ["B", "C"] {
      file.save(design_of(notation)) catch _ {}
    }
  )

  file.save(design_of("D"))
  expect open("sat.json").1 == design_of("D")
}

test "a save that fails after it has replaced the file isn't taken for another program's" {
  var (file, _) = open("sat.json")
  file.save(design_of("A"))
  simulate(
    replay: "lost_request(Disk.sync_yielding, 2), errors(Disk.sync, 1, failed(full))",
    () => { expect file.save(design_of("B")) fails Problem { .. } },
  )

  expect open("sat.json").1 == design_of("B")
  file.save(design_of("C"))
  expect open("sat.json").1 == design_of("C")
}

test "a file that another program has damaged or emptied isn't overwritten" {
  var (file, _) = open("sat.json")
  if each(true, false) { file.save(design_of("A")) }
  theirs = each("", "not a design")
  io.save("sat.json", theirs)
  expect file.save(design_of("B")) fails Problem { .. }
  expect io.read_text("sat.json") == theirs
}

test "a save that succeeded survives a power cut" {
  var has_saved = false
  simulate(() => {
    has_saved = try_saving(open("sat.json").0, "A") catch _ { false }
  })

  Disk.restart(Sim.below(9))
  if has_saved { expect open("sat.json").1 == design_of("A") }
}

test "windows that close at once each get a second file of their own" {
  (file, _) = open("sat.json")
  texts: List<Text> = ["A", "B", "C"]
  paths = tasks.map(texts, text => file.save_beside(text))
  for at, path in paths { expect io.read_text(path) == texts[at] }
  expect io.list_names(".") == ["sat.json.unsaved-1", "sat.json.unsaved-2", "sat.json.unsaved-3"]
}

test "a second file that was written survives a power cut, and a failing disk harms no other" {
  io.save("sat.json.unsaved-1", "older")
  (file, _) = open("sat.json")
  var kept: Path? = none
  simulate(() => {
    kept = file.save_beside("hers") catch _ { none }
  })

  Disk.restart(Sim.below(9))
  if kept is some(path) { expect io.read_text(path) == "hers" }
  expect io.read_text("sat.json.unsaved-1") == "older"
}
