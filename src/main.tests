// These tests run the real main on a fake terminal. Time is simulated, so waiting takes no time.
import file_details
import sockets { FakeSignals }
import system { FakeDisk, FakeEnv, FakeLog, FakeStdin, FakeStdout }
import tasks
import unix { FakeTerminal }
import extra/tui
import ./diagram { Group }
import ./notation { drawn, written }
import ./odds { Odds }
import ./parts
import ./samples { tangled_chain }
import ./spacing { squeezed_lines }

with Env = FakeEnv.new(),
  Fs, Disk, FileInfo, FileControl = FakeDisk.new(),
  Log = FakeLog.new(),
  Signals = FakeSignals.new(),
  Stdin = FakeStdin { input: [], stays_open: true },
  Stdout, Console = FakeStdout.new(),
  Terminal = FakeTerminal.new()

test "q quits, and the terminal is put back" {
  // If the q were lost, the program would rightly keep running.
  run_as_written()
  Stdin.after(2s, "q")
  expect main() == 0 and Terminal.mode is :normal
  expect Stdout.out.contains("0 single failures")
}

test "Ctrl-C isn't a success" {
  run_as_written()
  Stdin.after(1s, "\x03")
  expect main() == 130
}

test "the terminal is put back after SIGTERM" {
  run_as_written()  // If the signal were lost, the program would rightly keep running.
  Signals.after(1s, :term)
  _ = main()
  expect Terminal.mode is :normal and Signals.exit_signal == :term
}

test "it says so if there's no terminal" {
  Terminal.attached = false
  expect main() == 1 and Log.lines.any(line => line.contains("can't use the terminal"))
}

test "--report prints the total, the ranked failures and the parts" {
  run_as_written()
  io.save("relay.json", design.example().to_json())
  Env.arguments = ["relay.json", "--report"]
  expect main() == 0
  expect (Stdout.out.utf8() else "").lines() == [
    "Odds of losing the service: 4.16% (1 in 24.1)",
    "What would end the service: 4 single failures, 10 pairs",
    "",
    " #  Kind    Odds                Failure",
    " 1  single  1.5%   1 in 66.7    Gyro PSU",
    " 2  pair    0.64%  1 in 156     Amp + Spare amp",
    " 3  single  0.4%   1 in 250     Clock",
    " 4  pair    0.36%  1 in 278     Gyro 1 + Gyro 2",
    " 5  pair    0.36%  1 in 278     Gyro 1 + Gyro 3",
    " 6  pair    0.36%  1 in 278     Gyro 2 + Gyro 3",
    " 7  single  0.2%   1 in 500     Battery",
    " 8  pair    0.16%  1 in 625     Rx A + Rx B",
    " 9  single  0.1%   1 in 1,000   Antenna",
    "10  pair    0.06%  1 in 1,667   Bus B + Gyro 1",
    "11  pair    0.06%  1 in 1,667   Bus B + Gyro 2",
    "12  pair    0.04%  1 in 2,500   Bus A + Rx B",
    "13  pair    0.04%  1 in 2,500   Bus B + Rx A",
    "14  pair    0.01%  1 in 10,000  Bus A + Bus B",
    "",
    "Share  Odds  If it fails  Part",
    "35.1%  1.5%  100%         Gyro PSU",
    "16.9%  6%    15.2%        Gyro 1",
    "16.9%  6%    15.2%        Gyro 2",
    "15.6%  6%    14.3%        Gyro 3",
    "14.9%  8%    11.3%        Amp",
    "14.9%  8%    11.3%        Spare amp",
    "9.3%   0.4%  100%         Clock",
    "4.6%   0.2%  100%         Battery",
    "4.5%   4%    8.69%        Rx B",
    "4.4%   4%    8.59%        Rx A",
    "3.5%   1%    18.4%        Bus B",
    "2.3%   0.1%  100%         Antenna",
    "1.1%   1%    8.59%        Bus A",
  ]
}

test "an empty drawing is printed with no total, and no parts" {
  expect report_text(Design {}).lines()
    == ["What would end the service: 0 single failures, 0 pairs", "", "#  Kind  Odds    Failure"]
}

test "spares that are in no row are in the total, and first among the parts" {
  var spares = Design { chain: drawn("Amp (Z | Y | X)") }
  spares.estimate(["Amp"], Odds(0.01))
  spares.estimate(["X", "Y", "Z"], Odds(0.3))
  expect report_text(spares).lines() == [
    "Odds of losing the service: 3.67% (1 in 27.2)",
    "What would end the service: 1 single failure, 0 pairs",
    "",
    "#  Kind    Odds            Failure",
    "1  single  1%    1 in 100  Amp",
    "",
    "Share  Odds  If it fails  Part",
    "72.8%  30%   9.91%        X",
    "72.8%  30%   9.91%        Y",
    "72.8%  30%   9.91%        Z",
    "26.5%  1%    100%         Amp",
  ]
}

test "shares that only read the same go in the order of the list of parts" {
  var close = Design { chain: drawn("B a") }
  close.estimate(["a"], Odds(0.02))
  close.estimate(["B"], Odds(0.020001))
  expect report_text(close).lines().last_items(2)
    == ["49.5%  2%    100%         a", "49.5%  2%    100%         B"]
}

test "so does every part while an estimate is missing" {
  var relay = design.example()
  relay.estimate(["Spare amp"], none)
  rows = squeezed_lines(report_text(relay)).last_items(13)
  expect rows[..2] == ["? 8% 3.54% to 100% Amp", "? 0.1% 100% Antenna"]
  expect rows[12] == "? ? 11.3% Spare amp"
}

test "a design that's too tangled is printed with its failures, and no figures" {
  var tangle = Design { chain: tangled_chain() + drawn("Amp") }
  tangle.estimate(["Amp"], Odds(0.01))
  printed = report_text(tangle)
  expect printed.starts_with("Odds of losing the service: too tangled to work out\n")
  expect printed.contains(report.as_text(report.findings(tangle.chain, tangle.parts)))
  expect printed.contains("Part\n?      1%    ?            Amp\n?      ?     ?            P0\n")
}

test "--report doesn't call a missing file safe" {
  run_as_written()
  Env.arguments = ["typo.json", "--report"]
  expect main() == 1 and Stdout.out.is_empty()
  expect Log.lines.any(line => line.contains("there's no file"))
}

test "a file that can't be read is left alone" {
  run_as_written()
  io.save("satellite.json", "not a design")
  expect main() == 1 and io.read_text("satellite.json") == "not a design"
  expect Log.lines.any(line => line.contains("isn't a valid design"))
}

fn saved_drawing() -> Text { written(storage.open("satellite.json").1.chain) }

test "looking without drawing makes no file" {
  run_as_written()
  Stdin.after(1s, "l\tq")
  expect main() == 0 and not io.exists("satellite.json")
}

test "a drawing is saved at q or Ctrl-C, and is there the next time" {
  run_as_written()
  Stdin.after(1s, "sA\r" + each("q", "\x03"))
  _ = main()
  Stdin.after(1s, "pB\rq")
  expect main() == 0 and saved_drawing() == "(A | B)"
}

test "a drawing is saved at a signal" {
  run_as_written()
  Stdin.after(1s, "sA\r")
  Signals.after(1100ms, each(:term, :hup))
  _ = main()
  expect saved_drawing() == "A"
}

test "each change is saved as she works, and another program's change isn't overwritten" {
  run_as_written()
  Stdin.after(1s, "sA\r")
  Stdin.after(3s, "sB\r")
  Stdin.after(5s, "q")
  (exit_code, seen) = tasks.all(
    () => main(),
    () => {
      _ = tasks.sleep(2s)
      seen = saved_drawing()
      io.save("satellite.json", `{"chain":[{"block":"Theirs"}]}`)
      seen
    },
  )

  expect seen == "A" and saved_drawing() == "Theirs" and exit_code == 1
  expect Stdout.out.contains("Not saved: another program") and Stdout.out.contains(`"block": "B"`)
}

// She draws A, which is saved, and then another program has its turn before she quits.
fn quit_after(meddle: fn() fails io.Error) -> u8 {
  run_as_written()
  Stdin.after(1s, "sA\r")
  Stdin.after(3s, "q")
  (exit_code, _) = tasks.all(
    () => main(),
    () => {
      _ = tasks.sleep(2s)
      meddle()
    },
  )

  exit_code
}

test "a file that's removed after her last change is written again when she quits" {
  expect quit_after(() => io.remove("satellite.json")) == 0 and saved_drawing() == "A"
}

test "if it's replaced after her last change, her design is printed when she quits" {
  expect quit_after(() => io.save("satellite.json", `{"chain":[{"block":"Theirs"}]}`)) == 1
  expect saved_drawing() == "Theirs" and Stdout.out.contains(`"block": "A"`)
}

test "the warning goes once the file can be saved again" {
  run_as_written()
  Stdin.after(1s, "sA\r")
  Stdin.after(5s, "q")
  (exit_code, screens) = tasks.all(
    () => main(),
    () => {
      _ = tasks.sleep(500ms)
      io.save("satellite.json", "theirs")
      _ = tasks.sleep(2s)
      blocked = screen_text()
      io.remove("satellite.json")
      _ = tasks.sleep(2s)
      (blocked, screen_text())
    },
  )

  expect screens.0.contains("Not saved") and not screens.1.contains("Not saved")
  expect exit_code == 0 and saved_drawing() == "A"
}

fn screen_text() -> Text {
  var screen = tui.Pane.new(80, 24, 0)
  _ = screen.push(Stdout.out)
  screen.frame(0).text()
}

const only_rx_a = `{"chain":[{"block":"Rx A"}]}`
const rx_a_and_amp = `{"chain":[{"block":"Rx A"},{"block":"Amp"}]}`

// She opens relay.json, which holds Rx A. Another program has its turn, and then she types.
fn edit_relay(keys: Str, meddle: fn() fails io.Error) -> u8 {
  run_as_written()
  io.save("relay.json", only_rx_a)
  Env.arguments = ["relay.json"]
  Stdin.after(2s, keys)
  (exit_code, _) = tasks.all(
    () => main(),
    () => {
      _ = tasks.sleep(1s)
      meddle()
    },
  )

  exit_code
}

fn add_amp() { io.save("relay.json", rx_a_and_amp) }

test "closing the window after Not saved keeps her design in a second file" {
  Signals.after(3s, :hup)
  _ = edit_relay("pRx B\r", add_amp)
  expect Signals.exit_signal == :hup and io.read_text("relay.json") == rx_a_and_amp

  Stdout.out.clear()
  Env.arguments = ["relay.json.unsaved-1", "--report"]
  expect main() == 0
  expect (Stdout.out.utf8() else "").lines()[4..6]
    == ["1  pair  ?     no estimate  Rx A + Rx B", ""]
}

test "the second file takes the lowest free number, and the message names it" {
  io.save("relay.json.unsaved-1", "one")
  io.save("relay.json.unsaved-3", "three")
  expect edit_relay("pRx B\rq", add_amp) == 1 and Stdout.out.contains(`"block": "Rx B"`)
  expect Log.lines.any(line => line.contains("relay.json.unsaved-2"))
  expect written(storage.open("relay.json.unsaved-2").1.chain) == "(Rx A | Rx B)"
  expect io.read_text("relay.json") == rx_a_and_amp
  expect io.read_text("relay.json.unsaved-1") == "one"
  expect io.read_text("relay.json.unsaved-3") == "three"
}

test "only looking writes nothing, though another program has changed the file" {
  expect edit_relay("l\tq", add_amp) == 0
  expect io.list_names(".") == ["relay.json"] and io.read_text("relay.json") == rx_a_and_amp
}

table Exit | keys: Str | signal: unix.SignalKind? {
  quit     | "q"       | none
  ctrl_c   | "\x03"    | none
  hangup   | ""        | :hup
  term     | ""        | :term
  sigquit  | ""        | :quit
}

// What another program does to relay.json. `theirs` is what that leaves in it.
table Meddling  | stops_saving: Bool | theirs: Str? {
  nothing       | false              | only_rx_a
  removed       | false              | none
  replaced      | true               | rx_a_and_amp
  damaged       | true               | "not a design"
  made_a_folder | true               | none
  denied        | true               | only_rx_a
}

fn Meddling.happen(self) {
  if @theirs is some(text) { io.save("relay.json", text) } else { io.remove("relay.json") }
  if self is :made_a_folder { io.make_folders("relay.json") }
  if self is :denied { Fs.denied = ["relay.json"] }
}

test "however she leaves, her changes are in her file or one new one, and the rest are intact" {
  (exit, meddling) = (each(Exit.all), each(Meddling.all))
  (taken, free): (List<Int>, Int) = each(([], 1), ([1], 2), ([2], 1), ([1, 2, 4], 3))
  for number in taken { io.save("relay.json.unsaved-{number}", "older") }
  var expected = copy Fs.files
  if meddling.theirs is some(text) { expected["relay.json"] = copy text.bytes }
  name = if meddling.stops_saving { "relay.json.unsaved-{free}" } else { "relay.json" }
  spares = Group { needed: 1, branches: [[:block("Rx A")], [:block("Rx B")]] }
  expected[name] = Design { chain: [:group(spares)] }.to_json().into_bytes()

  if exit.signal is some(signal) { Signals.after(3s, signal) }
  exit_code = edit_relay("pRx B\r{exit.keys}", () => meddling.happen())
  expect Fs.files == expected
  expect Stdout.out.contains(`"block": "Rx B"`) == meddling.stops_saving
  expect Log.lines.any(line => line.contains(name)) == meddling.stops_saving
  expect Signals.exit_signal == exit.signal
  expect exit_code == if meddling.stops_saving { 1 } else if exit is :quit { 0 } else { 130 }
}

test "if the second file can't be written either, the message says so" {
  exit_code = edit_relay("pRx B\rq", () => { Fs.free_bytes = 0 })
  expect exit_code == 1 and Stdout.out.contains(`"block": "Rx B"`)
  expect Log.lines.any(line => line.contains("A second file couldn't be written"))
  expect io.list_names(".") == ["relay.json"] and io.read_text("relay.json") == only_rx_a
}

test "a file that spells a name with two kinds of dash is refused, with the odd one's code" {
  run_as_written()
  twice = `{"chain":[{"block":"Rx-A"},{"block":"Rx\u2013A"}]}`
  io.save("relay.json", twice)
  Env.arguments = each(["relay.json"], ["relay.json", "--report"])
  Stdin.after(1s, "q")
  expect main() == 1 and Log.lines.any(line => line.contains("U+2013"))
  expect io.list_names(".") == ["relay.json"] and io.read_text("relay.json") == twice
}

test "a copy that's moved to another supply is saved, and --report agrees with the screen" {
  run_as_written()
  Stdin.after(1s, "sRx\ro4%\rsAmp\ro8%\rwcBus A\r\t\t\x1b[Ao1%\r\x1b")
  Stdin.after(2s, "dCcBus B\r\t\t\x1b[Bo1%\rq")
  expect main() == 0 and saved_drawing() == "(Rx Amp | Rx #2 Amp #2)"

  Stdout.out.clear()
  Env.arguments = ["--report"]
  expect main() == 0
  expect (Stdout.out.utf8() else "").lines()[..2] == [
    "Odds of losing the service: 1.58% (1 in 63.4)",
    "What would end the service: 0 single failures, 9 pairs",
  ]
}

test "d on an empty drawing makes no file" {
  run_as_written()
  Stdin.after(1s, "d")
  Stdin.after(2s, "q")
  expect main() == 0 and Stdout.out.contains("Draw a block first, with s.")
  expect not io.exists("satellite.json")
}

// She opens the example, saved as relay.json, and each piece of input comes after its pause.
fn type_in_example(pieces: [(Duration, Text)]) -> u8 {
  run_as_written()
  io.save("relay.json", design.example().to_json())
  Env.arguments = ["relay.json"]
  var time = 0s
  for (pause, piece) in pieces {
    time += pause
    Stdin.after(time, piece)
  }

  main()
}

fn saved_relay() -> Design { storage.open("relay.json").1 }

test "a Right arrow that arrives in two pieces removes no circle" {
  (front, rest): (Text, Text) =
    each(("\x1b", "[C"), ("\x1b[", "C"), ("\x1b", "OC"), ("\x1b", "[1;2C"))
  pause = each(80ms, 300ms)
  expect type_in_example([(1s, "lll"), (1s, front), (pause, rest), (1s, "q")]) == 0
  expect saved_relay() == design.example() and not Stdout.out.contains("2.86%")
}

// What terminals send for keys that only move about, or that this program doesn't use.
const harmless_keys: List<Text> = [
  "[A", "[B", "[C", "[D", "OA", "OB", "OC", "OD", "[H", "OH", "[1;5C", "Od", "OS", "[[C",
]

// Esc and the rest of a key, cut after each byte whose bit is set in `cuts`.
fn pieces_of(key: Str, cuts: Int) -> List<Text> {
  var pieces: List<Text> = ["\x1b"]
  for at, char in key.char_list() {
    if (cuts >> at) & 1 == 1 { pieces.push("") }
    pieces[pieces.size - 1].push_char(char)
  }

  pieces
}

// She goes to Gyro 1 and types `first`. A second later the pieces begin, and they take `time` in
// all. From `busy_at` on, the program keeps freezing, as it does while it waits for a busy file.
fn app_after(first: Str, pieces: [Text], time: Duration, busy_at: Duration = forever) -> App {
  run_as_written()
  Stdin.after(1s, "lll{first}")
  for at, piece in pieces { Stdin.after(2s + time * at / max(pieces.size - 1, 1), piece) }
  Stdin.after(9s, "\x03")

  var state = App.new(design.example())
  _ = terminal.full_screen(time_to_stop, screen => with ScreenIo = screen.io() {
    ui.run(edit state, ui_options, (edit draft, edit provider) => with ui.View = edit provider {
      view.show(edit draft, "relay.json")
      if ui.after("busy", 2s + busy_at) { _ = tasks.sleep(2s) }
      if 2s + busy_at < ui.elapsed() < 8s and ui.every("retry", save_interval) {
        _ = tasks.sleep(2s)
      }
    })
  })

  state
}

fn expect_no_harm(state: App) {
  expect state.revision == 0 and state.answer.is_empty()
  expect state.selected_parts().size == 1
}

test "a key that only moves changes nothing, wherever it's split and whatever is open" {
  set_time_limit(120s)
  key = each(harmless_keys)
  pieces = pieces_of(key, each(0..1 << key.size))
  expect_no_harm(app_after(each("", "\t\t", "?", "s"), pieces, each(160ms, 500ms)))
}

test "nor does it if the program is too busy to read the pieces as they arrive" {
  pieces = pieces_of("[C", each(1..4))
  busy_at = 20ms * each(1..=30)
  expect_no_harm(app_after("", pieces, each(160ms, 500ms), busy_at))
}

test "a Shift-arrow in pieces does its own job, or none" {
  key: Text = each("[1;2B", "[1;2C", "[1;2D", "[c", "[d")
  state = app_after("", pieces_of(key, each(0..1 << key.size)), 500ms)
  var moved = App.new(design.example())
  for _ in 0..3 { moved.move(:right) }
  if key == "[1;2B" { moved.shift(:down) }
  expect [design.example(), moved.study.design].has(state.study.design) and state.question is none
}

test "typing that only begins like a key still acts, however soon it follows Esc" {
  (keys, drawing): (List<Text>, Text) = each(
    (["\x1b", "x"], "2(Gyro 2 | Gyro 3)"),
    (["\x1b", "[", "x"], "2(Gyro 2 | Gyro 3)"),
    (["\x1b", "[", "j", "d"], "(Gyro 2 | Gyro 2 #2)"),
  )
  expect written(app_after("\t", keys, 300ms).study.design.chain).contains(drawing)
}

test "[ selects more, however soon it follows Esc" {
  expect app_after("h\t", ["\x1b", "["], each(100ms, 1s)).selected_parts() == ["Rx A", "Clock"]
}

test "pieces that are slower than the limit are typing" {
  state = app_after("", ["\x1b", "[C"], 600ms)
  expect parts.supplies_of(state.study.design.parts, "Gyro 1").is_empty()
}

fn mode_of(path: Path) -> Int {
  (file_details.metadata(path, true) else panic("it exists")).mode & 0o777
}

test "a second file is hers alone, and her own file keeps its mode" {
  (mode, meddling) = (each(0o600, 0o644, 0o666), each(Meddling.nothing, :replaced))
  _ = edit_relay("pRx B\rq", () => {
    meddling.happen()
    file_details.chmod("relay.json", mode)
  })

  expect mode_of("relay.json") == mode
  if meddling.stops_saving { expect mode_of("relay.json.unsaved-1") == 0o600 }
}

test "a new design's file has the usual mode" {
  run_as_written()
  Stdin.after(1s, "sA\rq")
  expect main() == 0 and mode_of("satellite.json") == 0o644
}
