// Writes a puzzle as plain text.
import ./grid { Cell }
import ./rules { Puzzle }

pub fn printout(caption: Str, puzzle: Puzzle) -> Text { "{caption}\n\n{puzzle_text(puzzle)}" }

// Returns a line for each row, with a dot for each blank cell. The columns line up.
pub fn puzzle_text(puzzle: Puzzle) -> Text {
  labels = Map.of(puzzle.clues, clue => (clue.cell, "{clue.size}"))
  width = labels.map((_, label) => label.size).max() else 1
  var text = ""
  for row in 0..puzzle.grid.height {
    cells = List.filled_by(
      puzzle.grid.width,
      column => (labels.get(Cell { row, column }) else ".").pad_start(width),
    )
    text.add("{cells.join(" ")}\n")
  }

  text
}
