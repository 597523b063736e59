import sim
import tasks
import ./notation { drawn }

test "an edit that forgets to resolve a name can't make a second part" {
  sim.allow_panics(1)
  stray = Text(each("rx", "B "))
  expect tasks.isolated(() => {
    var state = App.new(Design { chain: drawn("Rx") })
    state.redraw(drawing => drawing.add_spare([:block(stray)]))
  }) fails tasks.StopReport { .. }
}
