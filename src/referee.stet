// Replays a solver's steps, and accepts a puzzle only if each of them was forced. It shares no code
// with the solver, so that the solver is free to be clever.
part proofs/referee

import ./grid { Cell }
import ./rules {
  Answer, Puzzle, answer_from, flood, has_pool, is_connected, is_land, share_edge, solves,
}
import ./steps { Reason, Step }

// A puzzle, its answer, and the steps that lead from one to the other. Only `verify` makes one.
pub type Verified {
  pub readonly puzzle: Puzzle,
  pub readonly answer: Answer,
  pub readonly steps: List<Step>,
}
  claim solves(@answer, @puzzle)

  // There's no other answer.
  claim every other: Answer {
    if solves(other, @puzzle) { is_same_map(other, @answer) }
  }

  // No step has to be taken back, and the steps leave no cell unsettled.
  claim every step in @steps { is_true_of(@answer, step.cell, step.reason.makes_land) }
  claim every cell: Cell {
    if @puzzle.grid.has(cell) {
      @puzzle.clues.any(clue => clue.cell == cell) or @steps.any(step => step.cell == cell)
    }
  }

spec fn is_same_map(a: Answer, b: Answer) -> Bool {
  every cell: Cell {
    is_land(a, cell) == is_land(b, cell) and a.water.has(cell) == b.water.has(cell)
  }
}

spec fn is_true_of(answer: Answer, cell: Cell, says_land: Bool) -> Bool {
  if says_land { is_land(answer, cell) } else { answer.water.has(cell) }
}

// Returns none unless each step is forced by its reason, and the steps end in a finished map.
pub fn verify(puzzle: Puzzle, steps: [Step]) -> Verified? {
  var known = Known { land: Set.of(puzzle.clues.map(clue => clue.cell)), water: Set() }
  for at, step in steps {
    invariant every answer: Answer {
      if solves(answer, puzzle) { agrees(answer, known) }
    }

    invariant every done in steps[..at] {
      if done.reason.makes_land { known.land.has(done.cell) } else { known.water.has(done.cell) }
    }

    invariant every cell: Cell {
      if known.has(cell) {
        puzzle.clues.any(clue => clue.cell == cell) or steps[..at].any(done => done.cell == cell)
      }
    }

    if not puzzle.grid.has(step.cell) or known.has(step.cell) { return none }
    if not is_forced(puzzle, known, step) { return none }
    known.settle(step.cell, step.reason.makes_land)
  }

  if not puzzle.grid.cells().all(cell => known.has(cell)) { return none }
  Verified { puzzle, answer: try answer_from(puzzle, known.land), steps: copy steps }
}

// The cells that have been settled.
data Known { land: Set<Cell>, water: Set<Cell> }

spec fn agrees(answer: Answer, known: Known) -> Bool {
  every cell in known.land { is_land(answer, cell) }
    and every cell in known.water { answer.water.has(cell) }
}

// No answer to the puzzle agrees with what's known.
spec fn is_impossible(puzzle: Puzzle, known: Known) -> Bool {
  every answer: Answer { not (solves(answer, puzzle) and agrees(answer, known)) }
}

fn Known.has(self, cell: Cell) -> Bool { @land.has(cell) or @water.has(cell) }

fn Known.settle(edit self, cell: Cell, is_land: Bool) {
  if is_land { @land.add(cell) } else { @water.add(cell) }
}

// Whether the step's reason is true of its cell, given what's known.
fn is_forced(puzzle: Puzzle, known: Known, step: Step) -> Bool {
  claim if result and puzzle.grid.has(step.cell) {
    every answer: Answer {
      if solves(answer, puzzle) and agrees(answer, known) {
        is_true_of(answer, step.cell, step.reason.makes_land)
      }
    }
  }

  var supposed = copy known
  supposed.settle(step.cell, not step.reason.makes_land)
  match step.reason {
    :separation => is_overgrown(puzzle, supposed, step.cell)
    :reach => is_out_of_reach(puzzle, known, step.cell)
    :island_escape => is_hemmed_in(puzzle, supposed)
    :water_escape => is_water_parted(puzzle, supposed)
    :pool => is_pooled(supposed)
  }
}

// Whether the land that's joined to this cell has two numbers, or more cells than its number.
fn is_overgrown(puzzle: Puzzle, known: Known, start: Cell) -> Bool {
  claim if result and known.land.has(start) { is_impossible(puzzle, known) }

  piece = flood(start, cell => known.land.has(cell))
  first = puzzle.clues.find_where(clue => piece.has(clue.cell)) else return false
  prove every answer: Answer {
    if solves(answer, puzzle) and agrees(answer, known) and known.land.has(start) {
      piece.size <= puzzle.clues[first].size
        and every k in first + 1..puzzle.clues.size { not piece.has(puzzle.clues[k].cell) }
    }
  } by {
    piece_is_in_its_island(answer, puzzle, first, piece.keys())
  }

  piece.size > puzzle.clues[first].size
    or puzzle.clues[first + 1..].any(clue => piece.has(clue.cell))
}

fn is_pooled(known: Known) -> Bool {
  claim if result {
    every answer: Answer {
      if agrees(answer, known) { has_pool(answer.water) }
    }
  }

  known.water.any(corner => corner.block().all(cell => known.water.has(cell)))
}

fn is_water_parted(puzzle: Puzzle, known: Known) -> Bool {
  claim if result { is_impossible(puzzle, known) }

  if known.water.is_empty() { return false }
  lake = flood(known.water.key_at(0), cell => puzzle.grid.has(cell) and not known.land.has(cell))
  prove every answer: Answer {
    if solves(answer, puzzle) and agrees(answer, known) {
      every cell in answer.water { lake.has(cell) }
    }
  } by {
    connected_is_undivided(answer.water, cell => lake.has(cell))
  }

  not known.water.all(cell => lake.has(cell))
}

// Whether no number's island can stretch to this cell. If a number's land is right beside it, then
// distance isn't what's in the way.
fn is_out_of_reach(puzzle: Puzzle, known: Known, cell: Cell) -> Bool {
  claim if result {
    every answer: Answer {
      if solves(answer, puzzle) and agrees(answer, known) { not is_land(answer, cell) }
    }
  }

  owners = known_owners(puzzle, known)
  if cell.neighbors().any(next => owners.has(next)) { return false }
  for k in 0..puzzle.clues.size {
    if room_of(k, puzzle, known, owners).has(cell) { return false }
  }

  true
}

// Whether some number has too little room for its island, or some land is out of every number's
// reach.
fn is_hemmed_in(puzzle: Puzzle, known: Known) -> Bool {
  claim if result { is_impossible(puzzle, known) }

  owners = known_owners(puzzle, known)
  var reached = Set<Cell>()
  for k, clue in puzzle.clues {
    invariant every answer: Answer {
      if solves(answer, puzzle) and agrees(answer, known) {
        every island in answer.islands[..k] {
          every cell in island { reached.has(cell) }
        }
      }
    }

    room = room_of(k, puzzle, known, owners)
    prove every answer: Answer {
      if solves(answer, puzzle) and agrees(answer, known) { room.size >= clue.size }
    } by {
      pigeonhole(answer.islands[k], cell => cell, room.keys())
    }

    if room.size < clue.size { return true }
    reached.add_all(room)
  }

  not known.land.all(cell => reached.has(cell))
}

// Returns the land that's known to be joined to clue k.
fn piece_of(k: Int, puzzle: Puzzle, known: Known) -> Set<Cell> {
  require 0 <= k < puzzle.clues.size
  claim result.has(puzzle.clues[k].cell)
  claim every answer: Answer {
    if solves(answer, puzzle) and agrees(answer, known) {
      every cell in result { answer.islands[k].has(cell) }
    }
  } by {
    piece_is_in_its_island(answer, puzzle, k, result.keys())
  }

  flood(puzzle.clues[k].cell, cell => known.land.has(cell))
}

spec fn owns(answer: Answer, owners: Map<Cell, Int>) -> Bool {
  every cell, k in owners { 0 <= k < answer.islands.size and answer.islands[k].has(cell) }
}

// Returns the position of the clue that each cell is known to be joined to.
fn known_owners(puzzle: Puzzle, known: Known) -> Map<Cell, Int> {
  claim every answer: Answer {
    if solves(answer, puzzle) and agrees(answer, known) { owns(answer, result) }
  }

  var owners = Map<Cell, Int>()
  for k in 0..puzzle.clues.size {
    for cell in piece_of(k, puzzle, known) { owners[cell] = k }
  }

  owners
}

// Returns the cells that clue k's island could stretch to before it's full. Each time around, the
// room gains at least one more of the island's cells, until it has them all.
fn room_of(k: Int, puzzle: Puzzle, known: Known, owners: Map<Cell, Int>) -> Set<Cell> {
  require 0 <= k < puzzle.clues.size
  claim every answer: Answer {
    if solves(answer, puzzle) and agrees(answer, known) and owns(answer, owners) {
      every cell in answer.islands[k] { result.has(cell) }
    }
  }

  var room = piece_of(k, puzzle, known), size = room.size
  prove every answer: Answer {
    if solves(answer, puzzle) and agrees(answer, known) { overlap(answer.islands[k], room) >= size }
  } by {
    subset_overlaps_fully(answer.islands[k], room)
  }

  while size < puzzle.clues[k].size {
    invariant room.has(puzzle.clues[k].cell)

    // Whatever the answer is, the room has at least `size` of its island's cells.
    invariant every answer: Answer {
      if solves(answer, puzzle) and agrees(answer, known) and owns(answer, owners) {
        overlap(answer.islands[k], room) >= size
      }
    }

    wider = widened(room, cell => is_open_to(k, cell, puzzle, known, owners))
    prove every answer: Answer {
      if solves(answer, puzzle) and agrees(answer, known) and owns(answer, owners) {
        overlap(answer.islands[k], wider) > size
      }
    } by {
      island_is_open(answer, puzzle, known, owners, k)
      widening_gains(answer.islands[k], room, wider)
    }

    room = wider
    size += 1
  }

  room
}

// Whether island k may have this cell. `owners` has the island of each cell whose island is known.
fn is_open_to(k: Int, cell: Cell, puzzle: Puzzle, known: Known, owners: Map<Cell, Int>) -> Bool {
  puzzle.grid.has(cell)
    and not known.water.has(cell)
    and cell.neighbors().all(next => not owners.has(next) or owners[next] == k)
}

fn widened(cells: Set<Cell>, is_open: fn(Cell) -> Bool) -> Set<Cell> {
  claim every cell in cells { result.has(cell) }
  claim every cell in cells {
    every next: Cell {
      if share_edge(cell, next) and is_open(next) { result.has(next) }
    }
  }

  var wider = copy cells
  for cell in cells {
    for next in cell.neighbors() {
      if not wider.has(next) and is_open(next) { wider.add(next) }
    }
  }

  wider
}
