// A terminal sends a key such as Right as several bytes: Esc, `[` and `C`. If a slow link splits
// them, the terminal library passes on the rest as typing, where `C` removes circles. This drops
// that rest. Esc acts at once, since it may be a key of its own.
import extra/term_ui as ui
import extra/tui { Event, InputParser }
import ./app { App }
import ./selection { Selection }

// README.md gives this limit.
const time_to_arrive = 500ms

// Time to read any pieces that arrived while the program was busy.
const time_to_catch_up = 20ms

// The bytes that may be the front of a key, when they began, and what was selected then.
pub type KeyFront { bytes: List<u8>, began: Duration, selected: Selection, is_late: Bool = false }

// Stops waiting for the rest of a key once its time is up. Call this in every pass of the view.
pub fn keep_time(edit pending: KeyFront?) {
  edit front = pending else return
  if not front.is_late {
    front.is_late = ui.after("key from {front.began}", time_to_arrive)
  } else if ui.after("late key", time_to_catch_up) {
    pending = none
  }
}

// Returns whether this event is a later piece of some key, and not typing. It has to see every key,
// before anything acts on it.
pub fn takes(edit pending: KeyFront?, edit state: App, event: Event) -> Bool {
  earlier = pending.take()
  piece = bytes_of(event) else return false
  if piece.starts_with("\x1b") {
    pending = KeyFront { bytes: piece, began: ui.elapsed(), selected: state.selected }
    return false
  }

  var front = earlier else return false
  front.bytes.extend(piece)
  if is_whole_key(front.bytes) {
    state.select(front.selected)
    return true
  }

  // Of the bytes in the middle of a key, only `[` is a command. It acts in case it was typed, and
  // is taken back above if it wasn't.
  if event is not :key(:char('[' | 'O' | ';' | '0'..='9'), _) { return false }
  pending = front
  state.question is not none or event is not :key(:char('['), _)
}

// The bytes that an event was read from, if they could be a piece of a key.
fn bytes_of(event: Event) -> List<u8>? {
  match event {
    :key(:escape, :plain) => concat(["\x1b"])
    :key(:char(char), :alt) => concat(["\x1b{char}"])
    :key(:char(char), :plain) => concat(["{char}"])
    :unknown(bytes) => bytes
    else => none
  }
}

// Whether these bytes would have been one key, had they come together.
fn is_whole_key(bytes: [u8]) -> Bool {
  var parser = InputParser.new(bytes.size)
  parser.push(bytes)
  parser.next_without_alt() is some(:key(_, _)) and parser.last_bytes() == bytes
}
