// The list of keys.
import extra/term_ui as ui
import extra/tui { Style }

const keys: List<(Text, Text)> = [
  ("arrows, hjkl", "Move the cursor. With Shift, move five squares."),
  ("d, e", "Draw or erase roads as you move, until Esc."),
  ("m, X", "Place or rename a marker. Remove it, with its runs."),
  ("f", "Fix a marker's known height, or free it."),
  ("r", "Draw runs from a marker. Enter ends one at the next marker,"),
  ("", "and anywhere else it pins the route. Esc stops."),
  ("1 to 5", "Open a page: runs, suggestions, loops, blame or heights."),
  ("Tab, Shift-Tab", "Select the next or previous row. PgDn and PgUp move ten."),
  ("Enter", "Type a run's rise, add a suggestion, or go to what's blamed."),
  ("b", "Read a field book's measurements from a CSV file."),
  ("w", "Write the heights to a CSV file."),
  ("t", "Try a mistake in the selected run."),
  ("g, x", "Give that run its real length. Remove it."),
  ("s, c", "Set the map's scale. Set the accuracy of the leveling."),
  ("u, U", "Undo. Redo."),
  ("q", "Quit."),
]

pub fn show() {
  ui.panel("Keys", height: :fill, padding: (1, 0), () => {
    for (key, meaning) in keys {
      ui.row(() => {
        ui.label(key, style: Style { bold: true }, width: :fixed(16))
        ui.label(meaning)
      })
    }

    ui.label("")
    ui.text(
      "A mistake in an unchecked run slips through. In a caught run it shows, but could as well be in another. In a located run it can be traced."
    )
  })
}
