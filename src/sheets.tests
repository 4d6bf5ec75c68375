import ./board { letter }
import ./grid { Grid }
import ./maker { Recipe, make }
import ./model { obeys_rules, puzzle_drawn }
import ./rules { Clue }

fn attribute(element: Str, name: Str) -> Str {
  (_, some(rest)) = element.cut_text(" {name}=\"") else panic("no {name} in {element}")
  rest.cut('"').0
}

// Returns the cell that an element's x and y fall in.
fn cell_under(element: Str) -> Cell {
  x = attribute(element, "x").to_int() else panic("x isn't a number")
  y = attribute(element, "y").to_int() else panic("y isn't a number")
  Cell { row: y / cell_size, column: x / cell_size }
}

fn elements(svg: Str, class: Str) -> List<Str> {
  svg.lines().filter(line => line.contains(" class=\"{class}\""))
}

fn content(element: Str) -> Str { (element.cut('>').1 else "").cut('<').0 }

fn clues_in(svg: Str) -> List<Clue> {
  elements(svg, "number").map(element => Clue {
    cell: cell_under(element),
    size: content(element).to_int() else panic("a clue isn't a number"),
  })
}

test "the puzzle sheet has the caption, and each number in its cell" {
  puzzle = puzzle_drawn("2..1 .... 1..2")
  svg = puzzle_sheet(puzzle, "seed 5").text()
  expect clues_in(svg) == puzzle.clues
  expect svg.starts_with("<svg ") and svg.ends_with("</svg>\n") and svg.contains(">seed 5<")
  expect svg.count(" class=") == puzzle.clues.size  // Nothing is shaded.
}

fn cells_shaded(svg: Str, classes: [Str]) -> Set<Cell> {
  Set.of(classes.flat_map(class => elements(svg, class).map(element => cell_under(element))))
}

type SmallSide = Int where 2 <= it <= 6

test "the key, read back, has a finished map and three snapshots that lead up to it" (
  width: SmallSide,
  height: SmallSide,
  seed: u64,
) {
  made = make(Recipe { grid: Grid { width, height }, largest: 9, seed })
  svg = key_sheet(made, "").text()
  boards = svg.split_text("<g transform=\"translate").filter(part => part.contains("\"number\""))
  expect boards.size == 4 and boards.all(board => clues_in(board) == made.puzzle.clues)

  (land, water) = (cells_shaded(boards[3], ["land"]), cells_shaded(boards[3], ["water"]))
  expect obeys_rules(made.puzzle, land)
  expect water == Set.of(made.puzzle.grid.cells()).difference(land)

  var settled = Set.of(made.puzzle.clues.map(clue => clue.cell)), shown = 0
  for at, board in boards[..3] {
    expect land.has_all(cells_shaded(board, ["land", "old_land"]))
    expect water.has_all(cells_shaded(board, ["water", "old_water"]))
    expect cells_shaded(board, ["old_land", "old_water"]) == settled

    letters =
      elements(board, "reason").map(element => (cell_under(element), Text(content(element))))
    latest = made.steps[shown..shown + letters.size]
    expect letters == latest.map(step => (step.cell, Text(letter(step.reason))))
    expect cells_shaded(board, ["land", "water"]) == Set.of(latest.map(step => step.cell))
    settled.extend(latest.map(step => step.cell))
    shown += latest.size
    expect 0 <= 4 * shown - (at + 1) * made.steps.size < 4
    expect svg.contains(">After {shown} of {made.steps.size} steps<")
  }
}
