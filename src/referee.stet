// Replays a solver's steps, and accepts a puzzle only if each of them was forced. It shares no code
// with the solver, so that the solver is free to be clever.
import ./grid { Cell }
import ./rules { Answer, Clue, Puzzle, answer_from, flood }
import ./steps { Reason, Step }

// A puzzle, its answer, and the steps that lead from one to the other. Only `verify` makes one.
pub type Verified {
  pub readonly puzzle: Puzzle,
  pub readonly answer: Answer,
  pub readonly steps: List<Step>,
}

// Returns none unless each step is forced by its reason, and the steps end in a finished map.
pub fn verify(puzzle: Puzzle, steps: [Step]) -> Verified? {
  var known = Known { land: Set.of(puzzle.clues.map(clue => clue.cell)), water: Set() }
  for step in steps {
    if not puzzle.grid.has(step.cell) or known.has(step.cell) { return none }
    if not is_forced(puzzle, known, step) { return none }
    known.settle(step.cell, step.reason.makes_land)
  }

  if not puzzle.grid.cells().all(cell => known.has(cell)) { return none }
  Verified { puzzle, answer: try answer_from(puzzle, known.land), steps: copy steps }
}

// The cells that have been settled.
data Known { land: Set<Cell>, water: Set<Cell> }

fn Known.has(self, cell: Cell) -> Bool { @land.has(cell) or @water.has(cell) }

fn Known.settle(edit self, cell: Cell, is_land: Bool) {
  if is_land { @land.add(cell) } else { @water.add(cell) }
}

// Whether marking the cell the other way would at once break the rule that the step names.
fn is_forced(puzzle: Puzzle, known: Known, step: Step) -> Bool {
  var supposed = copy known
  supposed.settle(step.cell, not step.reason.makes_land)
  match step.reason {
    :separation => is_overgrown(puzzle, supposed, step.cell)
    :reach | :island_escape => is_hemmed_in(puzzle, supposed)
    :water_escape => is_water_parted(puzzle, supposed)
    :pool => is_pooled(supposed)
  }
}

// Whether the land that's joined to this cell has two numbers, or more cells than its number.
fn is_overgrown(puzzle: Puzzle, known: Known, start: Cell) -> Bool {
  piece = flood(start, cell => known.land.has(cell))
  first = puzzle.clues.find_where(clue => piece.has(clue.cell)) else return false
  piece.size > puzzle.clues[first].size
    or puzzle.clues[first + 1..].any(clue => piece.has(clue.cell))
}

fn is_pooled(known: Known) -> Bool {
  known.water.any(corner => corner.block().all(cell => known.water.has(cell)))
}

fn is_water_parted(puzzle: Puzzle, known: Known) -> Bool {
  if known.water.is_empty() { return false }
  lake = flood(known.water.key_at(0), cell => puzzle.grid.has(cell) and not known.land.has(cell))
  not known.water.all(cell => lake.has(cell))
}

// Whether some number has too little room for its island, or some land is out of every number's
// reach.
fn is_hemmed_in(puzzle: Puzzle, known: Known) -> Bool {
  pieces = puzzle.clues.map(clue => flood(clue.cell, cell => known.land.has(cell)))
  var owners = Map<Cell, Int>(), reached = Set<Cell>()
  for k, piece in pieces {
    for cell in piece { owners[cell] = k }
  }

  for k, clue in puzzle.clues {
    room = room_of(pieces[k], clue.size, cell => is_open_to(k, cell, puzzle, known, owners))
    if room.size < clue.size { return true }
    reached.add_all(room)
  }

  not known.land.all(cell => reached.has(cell))
}

// Whether island k may have this cell. `owners` has the island of each cell whose island is known.
fn is_open_to(k: Int, cell: Cell, puzzle: Puzzle, known: Known, owners: Map<Cell, Int>) -> Bool {
  puzzle.grid.has(cell)
    and not known.water.has(cell)
    and cell.neighbors().all(next => not owners.has(next) or owners[next] == k)
}

// Returns the cells that a piece of an island could stretch to before it has `size` of them.
fn room_of(piece: Set<Cell>, size: Int, is_open: fn(Cell) -> Bool) -> Set<Cell> {
  var room = piece
  for _ in piece.size..size { room = widened(room, is_open) }
  room
}

fn widened(cells: Set<Cell>, is_open: fn(Cell) -> Bool) -> Set<Cell> {
  var wider = copy cells
  for cell in cells {
    for next in cell.neighbors() {
      if not wider.has(next) and is_open(next) { wider.add(next) }
    }
  }

  wider
}
