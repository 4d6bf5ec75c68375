// A slow, plain model of the spec's rules, which calls none of the program's logic, and helpers
// that let a test draw its puzzles.
import ./grid { Cell, Grid }
import ./rules { Clue, Puzzle }

// In a drawing, a digit is a clue, `o` is other land, `#` is water and `.` is unknown. A space
// separates the rows.
pub fn cells_drawn(drawing: Str, is_wanted: fn(u8) -> Bool) -> List<Cell> {
  var cells = List<Cell>()
  for row, line in drawing.words().list() {
    for column, byte in line.bytes {
      if is_wanted(byte) { cells.push(Cell { row, column }) }
    }
  }

  cells
}

pub fn land_drawn(drawing: Str) -> Set<Cell> {
  Set.of(cells_drawn(drawing, byte => byte == 'o' or byte.is_digit()))
}

pub fn puzzle_drawn(drawing: Str) -> Puzzle {
  lines = drawing.words().list()
  clues = cells_drawn(drawing, byte => byte.is_digit())
    .map(cell => Clue { cell, size: lines[cell.row][cell.column] - '0' })
  Puzzle { grid: Grid { width: lines[0].size, height: lines.size }, clues }
}

pub fn every_cell(grid: Grid) -> List<Cell> {
  List.filled_by(grid.width * grid.height, at => Cell {
    row: at / grid.width,
    column: at % grid.width,
  })
}

// Sorts cells into their connected pieces.
pub fn pieces(cells: [Cell]) -> List<List<Cell>> {
  var found = List<List<Cell>>()
  for cell in cells {
    var merged: List<Cell> = [cell], others = List<List<Cell>>()
    for piece in take found {
      if piece.any(
        other => (other.row - cell.row).abs() + (other.column - cell.column).abs() == 1
      ) {
        merged.append(piece)
      } else {
        others.push(piece)
      }
    }

    others.push(merged)
    found = others
  }

  found
}

pub fn obeys_rules(puzzle: Puzzle, land: Set<Cell>) -> Bool {
  if not puzzle.clues.all(clue => land.has(clue.cell)) { return false }
  for row in 1..puzzle.grid.height {
    for column in 1..puzzle.grid.width {
      has_land = [(0, 0), (0, 1), (1, 0), (1, 1)].any(((up, left)) => land.has(Cell {
        row: row - up,
        column: column - left,
      }))

      if not has_land { return false }
    }
  }

  for island in pieces(land.keys()) {
    sizes = puzzle.clues.filter(clue => island.has(clue.cell)).map(clue => clue.size)
    if sizes != [island.size] { return false }
  }

  pieces(every_cell(puzzle.grid).filter(cell => not land.has(cell))).size <= 1
}

// Returns the land of one of the grid's shadings, which has a bit for each cell.
pub fn shading(grid: Grid, bits: Int) -> Set<Cell> {
  Set.of(every_cell(grid).filter(cell => (bits >> (cell.row * grid.width + cell.column)) & 1 == 1))
}

// Tries every shading that has the right amount of land, and returns those that obey the rules.
pub fn all_answers(puzzle: Puzzle) -> List<Set<Cell>> {
  numbered = puzzle.clues.map(clue => clue.cell)
  var answers = List<Set<Cell>>(), land = Set.of(numbered)
  blanks = every_cell(puzzle.grid).filter(cell => not numbered.has(cell))
  try_shadings(puzzle, blanks, puzzle.clues.sum(clue => clue.size - 1), edit land, edit answers)
  answers
}

fn try_shadings(
  puzzle: Puzzle,
  blanks: [Cell],
  missing: Int,
  edit land: Set<Cell>,
  edit answers: List<Set<Cell>>,
) {
  if missing == 0 {
    if obeys_rules(puzzle, land) { answers.push(land) }
    return
  }

  for at, cell in blanks {
    land.add(cell)
    try_shadings(puzzle, blanks[at + 1..], missing - 1, edit land, edit answers)
    land.swap_remove(cell)
  }
}
