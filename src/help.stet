// The list of every key.
import extra/term_ui as ui
import extra/tui { Style }

pub const keys: List<(Text, Text)> = [
  ("arrows, hjkl", "go from block to block"),
  ("[  ]", "also select the stage to the left, or right"),
  ("w", "widen the selection to its branch, then its group"),
  ("s  S", "draw a block in series, after or before"),
  ("p", "draw a spare in parallel with the selection"),
  ("d", "copy the selection as its own spare"),
  ("g", "put it in a group of three, where two must survive"),
  ("b", "add a branch to the group"),
  ("+  -", "change how many of the group's branches must survive"),
  ("Shift-arrows, HJKL", "move a block along its chain, or a branch up or down"),
  ("x  Delete", "erase the selection"),
  ("n", "draw another part in place of the selection"),
  ("c  C", "circle with a power supply, or remove the circles"),
  ("o", "estimate the odds of failing"),
  ("r", "rename a part, wherever it appears"),
  ("u  U", "undo, redo"),
  ("Tab  Esc", "go to the report and the parts, or back to the drawing"),
  ("Left  Right", "in those lists, scroll to each block that has stopped"),
  ("q", "quit (each change is saved as you make it)"),
]

pub fn show(edit is_open: Bool) {
  ui.dialog("help", "Keys (Esc closes this)", width: :fixed(80), () => {
    for (key, meaning) in keys {
      ui.row(() => {
        ui.label(key, style: Style { color: :cyan }, width: :fixed(19))
        ui.label(meaning)
      })
    }

    ui.label("")
    ui.label("Blocks that have the same name are one part, and fail together.")
    if [tui.Key.escape, :enter, :char('?'), :char('q')].any(key => ui.is_pressed(key)) {
      is_open = false
    }
  })
}
