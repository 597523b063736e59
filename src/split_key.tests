// These tests type on a fake terminal, so that its library reads the pieces as it really would.
import tasks
import ./app { App }
import ./design
import ./main { run_typing, start_with_relay }
import ./notation { written }
import ./parts
import ./screen
import ./storage
import ./view

with main

test "a Right arrow that arrives in two pieces removes no circle" {
  (front, rest): (Text, Text) =
    each(("\x1b", "[C"), ("\x1b[", "C"), ("\x1b", "OC"), ("\x1b", "[1;2C"))
  pause = each(80ms, 300ms)
  start_with_relay(design.example().to_json())
  expect run_typing([(1s, "lll"), (2s, front), (2s + pause, rest), (3s + pause, "q")]) == 0
  expect storage.open("relay.json").1 == design.example() and not Stdout.out.contains("2.86%")
}

// What terminals send for keys that only move about, or that this program doesn't use.
const harmless_keys: List<Text> = [
  "[A", "[B", "[C", "[D", "OA", "OB", "OC", "OD", "[H", "OH", "[1;5C", "Od", "OS", "[[C",
]

// Esc and the rest of a key, cut after each byte whose bit is set in `cuts`.
fn pieces_of(key: Str, cuts: Int) -> List<Text> {
  var pieces: List<Text> = ["\x1b"]
  for at, char in key.char_list() {
    if (cuts >> at) & 1 == 1 { pieces.push("") }
    pieces[pieces.size - 1].push_char(char)
  }

  pieces
}

type Interface { app: App, key_front: KeyFront? = none }

// She goes to Gyro 1 and types `first`. A second later the pieces begin, and they take `time` in
// all. From `busy_at` on, the program keeps freezing, as it does while it waits for a busy file.
fn app_after(first: Str, pieces: [Text], time: Duration, busy_at: Duration = forever) -> App {
  run_as_written()
  Stdin.after(1s, "lll{first}")
  for at, piece in pieces { Stdin.after(2s + time * at / max(pieces.size - 1, 1), piece) }
  Stdin.after(9s, "\x03")

  var state = Interface { app: App.new(design.example()) }
  _ = screen.run(edit state, (edit draft, edit provider) => with ui.View = edit provider {
    view.show(edit draft.app, edit draft.key_front, "relay.json")
    if ui.after("busy", 2s + busy_at) { _ = tasks.sleep(2s) }
    if 2s + busy_at < ui.elapsed() < 8s and ui.every("retry", main.save_interval) {
      _ = tasks.sleep(2s)
    }
  })

  state.app
}

fn expect_no_harm(state: App) {
  expect state.revision == 0 and state.answer.is_empty()
  expect state.selected_parts().size == 1
}

test "a key that only moves changes nothing, wherever it's split and whatever is open" {
  set_time_limit(120s)
  key = each(harmless_keys)
  pieces = pieces_of(key, each(0..1 << key.size))
  expect_no_harm(app_after(each("", "\t\t", "?", "s"), pieces, each(160ms, 500ms)))
}

test "nor does it if the program is too busy to read the pieces as they arrive" {
  pieces = pieces_of("[C", each(1..4))
  busy_at = 20ms * each(1..=30)
  expect_no_harm(app_after("", pieces, each(160ms, 500ms), busy_at))
}

test "a Shift-arrow in pieces does its own job, or none" {
  key: Text = each("[1;2B", "[1;2C", "[1;2D", "[c", "[d")
  state = app_after("", pieces_of(key, each(0..1 << key.size)), 500ms)
  var shifted = App.new(design.example())
  for _ in 0..3 {
    shifted.select(shifted.selected.moved(shifted.chain(), :right))
  }

  if key == "[1;2B" { shifted.shift(:down) }
  expect [design.example(), shifted.study.design].has(state.study.design) and state.question is none
}

test "typing that only begins like a key still acts, however soon it follows Esc" {
  (keys, drawing): (List<Text>, Text) = each(
    (["\x1b", "x"], "2(Gyro 2 | Gyro 3)"),
    (["\x1b", "[", "x"], "2(Gyro 2 | Gyro 3)"),
    (["\x1b", "[", "j", "d"], "(Gyro 2 | Gyro 2 #2)"),
  )
  expect written(app_after("\t", keys, 300ms).study.design.chain).contains(drawing)
}

test "[ selects more, however soon it follows Esc" {
  expect app_after("h\t", ["\x1b", "["], each(100ms, 1s)).selected_parts() == ["Rx A", "Clock"]
}

test "pieces that are slower than the limit are typing" {
  state = app_after("", ["\x1b", "[C"], 600ms)
  expect parts.supplies_of(state.study.design.parts, "Gyro 1").is_empty()
}
