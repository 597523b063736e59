// These tests run the real main on a fake terminal. Time is simulated, so waiting takes no time.
import file_details
import tasks
import unix
import extra/tui
import ./diagram { Group }
import ./notation { rated, written }

with main

pub fn leave_alone() {}

// Runs the program while she types each piece at its time. Two seconds in, another program has its
// turn to `meddle`.
pub fn run_typing(pieces: [(Duration, Text)], meddle: fn() fails io.Error = leave_alone) -> u8 {
  run_as_written()  // If a key or a signal were lost, the program would rightly keep running.
  for (time, piece) in pieces { Stdin.after(time, piece) }
  (exit_code, _) = tasks.all(
    () => main(),
    () => {
      _ = tasks.sleep(2s)
      meddle()
    },
  )

  exit_code
}

// Names relay.json, with these contents, as the file to open.
pub fn start_with_relay(contents: Str) {
  io.save("relay.json", contents)
  Env.arguments = ["relay.json"]
}

const only_rx_a = `{"chain":[{"block":"Rx A"}]}`
const rx_a_and_amp = `{"chain":[{"block":"Rx A"},{"block":"Amp"}]}`

// She opens relay.json, which holds Rx A, and types once the other program has had its turn.
fn edit_relay(keys: Str, meddle: fn() fails io.Error) -> u8 {
  start_with_relay(only_rx_a)
  run_typing([(3s, keys)], meddle)
}

fn add_amp() { io.save("relay.json", rx_a_and_amp) }

fn save_theirs() { io.save("satellite.json", `{"chain":[{"block":"Theirs"}]}`) }

fn saved_drawing() -> Text { written(storage.open("satellite.json").1.chain) }

fn mode_of(path: Path) -> Int {
  (file_details.metadata(path, true) else panic("it exists")).mode & 0o777
}

fn screen_text() -> Text {
  var screen = tui.Pane.new(80, 24, 0)
  _ = screen.push(Stdout.out)
  screen.frame(0).text()
}

fn printed_lines() -> List<Text> { (Stdout.out.utf8() else "").lines().map(line => copy line) }

// ---- Starting and leaving ----

test "q quits, and the terminal is put back" {
  expect run_typing([(2s, "q")]) == 0 and Terminal.mode is :normal
  expect Stdout.out.contains("0 single failures")
}

test "Ctrl-C isn't a success" { expect run_typing([(1s, "\x03")]) == 130 }

test "the terminal is put back after SIGTERM" {
  Signals.after(1s, :term)
  _ = run_typing([])
  expect Terminal.mode is :normal and Signals.exit_signal == :term
}

test "it says so if there's no terminal" {
  Terminal.attached = false
  expect main() == 1 and Log.lines.any(line => line.contains("can't use the terminal"))
}

test "a file that can't be read is left alone" {
  run_as_written()
  io.save("satellite.json", "not a design")
  expect main() == 1 and io.read_text("satellite.json") == "not a design"
  expect Log.lines.any(line => line.contains("isn't a valid design"))
}

test "a file that spells a name with two kinds of dash is refused, with the odd one's code" {
  twice = `{"chain":[{"block":"Rx-A"},{"block":"Rx\u2013A"}]}`
  io.save("relay.json", twice)
  Env.arguments = each(["relay.json"], ["relay.json", "--report"])
  expect run_typing([(1s, "q")]) == 1 and Log.lines.any(line => line.contains("U+2013"))
  expect io.list_names(".") == ["relay.json"] and io.read_text("relay.json") == twice
}

// ---- --report ----

test "--report prints the total, the ranked failures and the parts" {
  run_as_written()
  io.save("relay.json", design.example().to_json())
  Env.arguments = ["relay.json", "--report"]
  expect main() == 0
  expect printed_lines() == [
    "Odds of losing the service: 4.16% (1 in 24.1)",
    "What would end the service: 4 single failures, 10 pairs",
    "",
    " #  Kind    Odds                Failure",
    " 1  single  1.5%   1 in 66.7    Gyro PSU",
    " 2  pair    0.64%  1 in 156     Amp + Spare amp",
    " 3  single  0.4%   1 in 250     Clock",
    " 4  pair    0.36%  1 in 278     Gyro 1 + Gyro 2",
    " 5  pair    0.36%  1 in 278     Gyro 1 + Gyro 3",
    " 6  pair    0.36%  1 in 278     Gyro 2 + Gyro 3",
    " 7  single  0.2%   1 in 500     Battery",
    " 8  pair    0.16%  1 in 625     Rx A + Rx B",
    " 9  single  0.1%   1 in 1,000   Antenna",
    "10  pair    0.06%  1 in 1,667   Bus B + Gyro 1",
    "11  pair    0.06%  1 in 1,667   Bus B + Gyro 2",
    "12  pair    0.04%  1 in 2,500   Bus A + Rx B",
    "13  pair    0.04%  1 in 2,500   Bus B + Rx A",
    "14  pair    0.01%  1 in 10,000  Bus A + Bus B",
    "",
    "Share  Odds  If it fails  Part",
    "35.1%  1.5%  100%         Gyro PSU",
    "16.9%  6%    15.2%        Gyro 1",
    "16.9%  6%    15.2%        Gyro 2",
    "15.6%  6%    14.3%        Gyro 3",
    "14.9%  8%    11.3%        Amp",
    "14.9%  8%    11.3%        Spare amp",
    "9.3%   0.4%  100%         Clock",
    "4.6%   0.2%  100%         Battery",
    "4.5%   4%    8.69%        Rx B",
    "4.4%   4%    8.59%        Rx A",
    "3.5%   1%    18.4%        Bus B",
    "2.3%   0.1%  100%         Antenna",
    "1.1%   1%    8.59%        Bus A",
  ]
}

test "--report follows supplies that power each other" {
  run_as_written()
  var spares = rated("(A | B)", [("A", 0.1), ("B", 0.1), ("P", 0.01), ("Q", 0.02)])
  for (name, supply) in [("A", "P"), ("B", "Q"), ("P", "Q"), ("Q", "P")] {
    spares.circle([name], supply)
  }

  io.save("satellite.json", spares.to_json())
  Env.arguments = ["--report"]
  expect main() == 0
  expect printed_lines() == [
    "Odds of losing the service: 3.95% (1 in 25.3)",
    "What would end the service: 2 single failures, 1 pair",
    "",
    "#  Kind    Odds            Failure",
    "1  single  2%    1 in 50   Q",
    "2  single  1%    1 in 100  P",
    "3  pair    1%    1 in 100  A + B",
    "",
    "Share  Odds  If it fails  Part",
    "49.6%  2%    100%         Q",
    "24.6%  10%   12.7%        A",
    "24.6%  10%   12.7%        B",
    "24.6%  1%    100%         P",
  ]
}

test "--report doesn't call a missing file safe" {
  run_as_written()
  Env.arguments = ["typo.json", "--report"]
  expect main() == 1 and Stdout.out.is_empty()
  expect Log.lines.any(line => line.contains("there's no file"))
}

test "a copy that's moved to another supply is saved, and --report agrees with the screen" {
  exit_code = run_typing([
    (1s, "sRx\ro4%\rsAmp\ro8%\rwcBus A\r\t\t\x1b[Ao1%\r\x1b"),
    (2s, "dCcBus B\r\t\t\x1b[Bo1%\rq"),
  ])
  expect exit_code == 0 and saved_drawing() == "(Rx Amp | Rx #2 Amp #2)"

  Stdout.out.clear()
  Env.arguments = ["--report"]
  expect main() == 0
  expect printed_lines()[..2] == [
    "Odds of losing the service: 1.58% (1 in 63.4)",
    "What would end the service: 0 single failures, 9 pairs",
  ]
}

// ---- Saving ----

test "looking without drawing makes no file" {
  expect run_typing([(1s, "l\tq")]) == 0 and not io.exists("satellite.json")
}

test "d on an empty drawing makes no file" {
  expect run_typing([(1s, "d"), (2s, "q")]) == 0
    and Stdout.out.contains("Draw a block first, with s.")
  expect not io.exists("satellite.json")
}

test "only looking writes nothing, though another program has changed the file" {
  expect edit_relay("l\tq", add_amp) == 0
  expect io.list_names(".") == ["relay.json"] and io.read_text("relay.json") == rx_a_and_amp
}

test "a drawing is saved at q or Ctrl-C, and is there the next time" {
  _ = run_typing([(1s, "sA\r" + each("q", "\x03"))])
  expect run_typing([(1s, "pB\rq")]) == 0 and saved_drawing() == "(A | B)"
}

test "a drawing is saved at a signal" {
  Signals.after(1100ms, each(:term, :hup))
  _ = run_typing([(1s, "sA\r")])
  expect saved_drawing() == "A"
}

test "a new design's file has the usual mode" {
  expect run_typing([(1s, "sA\rq")]) == 0 and mode_of("satellite.json") == 0o644
}

test "each change is saved as she works, and another program's change isn't overwritten" {
  exit_code = run_typing([(1s, "sA\r"), (3s, "sB\r"), (5s, "q")], () => {
    expect saved_drawing() == "A"
    save_theirs()
  })

  expect saved_drawing() == "Theirs" and exit_code == 1
  expect Stdout.out.contains("Not saved: another program") and Stdout.out.contains(`"block": "B"`)
}

test "a file that's removed after her last change is written again when she quits" {
  exit_code = run_typing([(1s, "sA\r"), (3s, "q")], () => io.remove("satellite.json"))
  expect exit_code == 0 and saved_drawing() == "A"
}

test "if it's replaced after her last change, her design is printed when she quits" {
  expect run_typing([(1s, "sA\r"), (3s, "q")], save_theirs) == 1
  expect saved_drawing() == "Theirs" and Stdout.out.contains(`"block": "A"`)
}

test "the warning goes once the file can be saved again" {
  exit_code = run_typing([(2500ms, "sA\r"), (6500ms, "q")], () => {
    io.save("satellite.json", "theirs")
    _ = tasks.sleep(2s)
    expect screen_text().contains("Not saved")
    io.remove("satellite.json")
    _ = tasks.sleep(2s)
    expect not screen_text().contains("Not saved")
  })

  expect exit_code == 0 and saved_drawing() == "A"
}

// ---- The second file ----

test "closing the window after Not saved keeps her design in a second file" {
  Signals.after(4s, :hup)
  _ = edit_relay("pRx B\r", add_amp)
  expect Signals.exit_signal == :hup and io.read_text("relay.json") == rx_a_and_amp

  Stdout.out.clear()
  Env.arguments = ["relay.json.unsaved-1", "--report"]
  expect main() == 0
  expect printed_lines()[4..6] == ["1  pair  ?     no estimate  Rx A + Rx B", ""]
}

test "the second file takes the lowest free number, and the message names it" {
  io.save("relay.json.unsaved-1", "one")
  io.save("relay.json.unsaved-3", "three")
  expect edit_relay("pRx B\rq", add_amp) == 1 and Stdout.out.contains(`"block": "Rx B"`)
  expect Log.lines.any(line => line.contains("relay.json.unsaved-2"))
  expect written(storage.open("relay.json.unsaved-2").1.chain) == "(Rx A | Rx B)"
  expect io.read_text("relay.json") == rx_a_and_amp
  expect io.read_text("relay.json.unsaved-1") == "one"
  expect io.read_text("relay.json.unsaved-3") == "three"
}

test "if the second file can't be written either, the message says so" {
  exit_code = edit_relay("pRx B\rq", () => { Fs.free_bytes = 0 })
  expect exit_code == 1 and Stdout.out.contains(`"block": "Rx B"`)
  expect Log.lines.any(line => line.contains("A second file couldn't be written"))
  expect io.list_names(".") == ["relay.json"] and io.read_text("relay.json") == only_rx_a
}

table Exit | keys: Str | signal: unix.SignalKind? {
  quit     | "q"       | none
  ctrl_c   | "\x03"    | none
  hangup   | ""        | :hup
  term     | ""        | :term
  sigquit  | ""        | :quit
}

// What another program does to relay.json. `theirs` is what that leaves in it.
table Meddling  | stops_saving: Bool | theirs: Str? {
  nothing       | false              | only_rx_a
  removed       | false              | none
  replaced      | true               | rx_a_and_amp
  damaged       | true               | "not a design"
  made_a_folder | true               | none
  denied        | true               | only_rx_a
}

fn Meddling.happen(self) {
  if @theirs is some(text) { io.save("relay.json", text) } else { io.remove("relay.json") }
  if self is :made_a_folder { io.make_folders("relay.json") }
  if self is :denied { Fs.denied = ["relay.json"] }
}

test "however she leaves, her changes are in her file or one new one, and the rest are intact" {
  (exit, meddling) = (each(Exit.all), each(Meddling.all))
  (taken, free): (List<Int>, Int) = each(([], 1), ([1], 2), ([2], 1), ([1, 2, 4], 3))
  for number in taken { io.save("relay.json.unsaved-{number}", "older") }
  var expected = copy Fs.files
  if meddling.theirs is some(text) { expected["relay.json"] = copy text.bytes }
  name = if meddling.stops_saving { "relay.json.unsaved-{free}" } else { "relay.json" }
  spares = Group { needed: 1, branches: [[:block("Rx A")], [:block("Rx B")]] }
  expected[name] = Design { chain: [:group(spares)] }.to_json().into_bytes()

  if exit.signal is some(signal) { Signals.after(4s, signal) }
  exit_code = edit_relay("pRx B\r{exit.keys}", () => meddling.happen())
  expect Fs.files == expected
  expect Stdout.out.contains(`"block": "Rx B"`) == meddling.stops_saving
  expect Log.lines.any(line => line.contains(name)) == meddling.stops_saving
  expect Signals.exit_signal == exit.signal
  expect exit_code == if meddling.stops_saving { 1 } else if exit is :quit { 0 } else { 130 }
}

test "a second file is hers alone, and her own file keeps its mode" {
  (mode, meddling) = (each(0o600, 0o644, 0o666), each(Meddling.nothing, :replaced))
  _ = edit_relay("pRx B\rq", () => {
    meddling.happen()
    file_details.chmod("relay.json", mode)
  })

  expect mode_of("relay.json") == mode
  if meddling.stops_saving { expect mode_of("relay.json.unsaved-1") == 0o600 }
}
