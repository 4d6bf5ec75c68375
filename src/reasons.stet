// What each reason in the key's legend means. These definitions look only at the numbers and the
// cells that are settled so far, and never at an answer, so a step that meets one isn't a guess.
import ./grid { Cell }
import ./rules { Clue, Puzzle, is_connected, share_edge }
import ./steps { Step }

// The cells that have been settled. A number's cell is land from the start.
pub data Known { land: Set<Cell>, water: Set<Cell> }

pub fn Known.at_start(puzzle: Puzzle) -> Known {
  Known { land: Set.of(puzzle.clues.map(clue => clue.cell)), water: Set() }
}

pub fn Known.has(self, cell: Cell) -> Bool { @land.has(cell) or @water.has(cell) }

pub fn Known.settle(edit self, cell: Cell, is_land: Bool) {
  if is_land { @land.add(cell) } else { @water.add(cell) }
}

// Whether just this much is known after these steps.
pub spec fn is_known_after(known: Known, puzzle: Puzzle, steps: [Step]) -> Bool {
  every cell: Cell {
    known.land.has(cell)
      == (puzzle.clues.any(clue => clue.cell == cell)
        or steps.any(step => step.cell == cell and step.reason.makes_land))
  }
    and every cell: Cell {
      known.water.has(cell) == steps.any(step => step.cell == cell and not step.reason.makes_land)
    }
}

pub spec fn reason_holds(step: Step, puzzle: Puzzle, known: Known) -> Bool {
  match step.reason {
    :separation => would_overgrow(step.cell, puzzle, known)
    :reach => is_beyond_reach(step.cell, puzzle, known)
    :water_escape => would_cut_water(step.cell, puzzle, known)
    :island_escape =>
      would_stunt(step.cell, puzzle, known) or would_strand(step.cell, puzzle, known)
    :pool => would_pool(step.cell, known)
    :coast => is_on_coast(step.cell, puzzle, known)
    :far_pool => would_pool_far_off(step.cell, puzzle, known)
  }
}

// "As land, it would join two numbers or make an island too large."
pub spec fn would_overgrow(cell: Cell, puzzle: Puzzle, known: Known) -> Bool {
  any piece: List<Cell> {
    is_piece_with(cell, piece, known) and is_too_much(piece, puzzle)
  }
}

pub spec fn is_piece_with(cell: Cell, piece: [Cell], known: Known) -> Bool {
  piece.has(cell)
    and is_connected(piece)
    and piece.all_distinct(each => each)
    and every other in piece { other == cell or known.land.has(other) }
}

pub spec fn is_too_much(piece: [Cell], puzzle: Puzzle) -> Bool {
  any k, clue in puzzle.clues {
    piece.has(clue.cell) and (piece.size > clue.size or has_other_number(piece, k, puzzle))
  }
}

pub spec fn has_other_number(cells: [Cell], k: Int, puzzle: Puzzle) -> Bool {
  any l, clue in puzzle.clues { l != k and cells.has(clue.cell) }
}

// Whether clue k's island could grow into these cells, whether or not it would then be full.
pub spec fn could_grow_to(island: [Cell], k: Int, puzzle: Puzzle, known: Known) -> Bool {
  0 <= k < puzzle.clues.size
    and 0 < island.size <= puzzle.clues[k].size
    and island[0] == puzzle.clues[k].cell
    and is_connected(island)
    and island.all_distinct(cell => cell)
    and every cell in island { puzzle.grid.has(cell) and not known.water.has(cell) }
    and takes_in_land(island, known)
    and not has_other_number(island, k, puzzle)
}

// Land that touches an island is part of it.
pub spec fn takes_in_land(island: [Cell], known: Known) -> Bool {
  every cell in island {
    every next in known.land {
      if share_edge(cell, next) { island.has(next) }
    }
  }
}

// "No number's island can stretch this far."
pub spec fn is_beyond_reach(cell: Cell, puzzle: Puzzle, known: Known) -> Bool {
  every k in 0..puzzle.clues.size {
    every island: List<Cell> {
      if could_grow_to(island, k, puzzle, known) { not island.has(cell) }
    }
  }
}

// "As land, it would cut the water in two."
pub spec fn would_cut_water(cell: Cell, puzzle: Puzzle, known: Known) -> Bool {
  every lake: List<Cell> {
    if could_be_lake(lake, puzzle, known) { lake.has(cell) }
  }
}

// Whether these cells would join up all of the known water.
pub spec fn could_be_lake(lake: [Cell], puzzle: Puzzle, known: Known) -> Bool {
  is_connected(lake)
    and every cell in lake { puzzle.grid.has(cell) and not known.land.has(cell) }
    and every cell in known.water { lake.has(cell) }
}

// "As water, it would leave an island too small, ..."
pub spec fn would_stunt(cell: Cell, puzzle: Puzzle, known: Known) -> Bool {
  any k, clue in puzzle.clues {
    every island: List<Cell> {
      if could_grow_to(island, k, puzzle, known) and not island.has(cell) {
        island.size < clue.size
      }
    }
  }
}

// "... or without a number."
pub spec fn would_strand(cell: Cell, puzzle: Puzzle, known: Known) -> Bool {
  any stray in known.land {
    every k in 0..puzzle.clues.size {
      every island: List<Cell> {
        if could_grow_to(island, k, puzzle, known) and not island.has(cell) {
          not island.has(stray)
        }
      }
    }
  }
}

// "As water, it would complete a two-by-two block."
pub spec fn would_pool(cell: Cell, known: Known) -> Bool {
  any block: [Cell; 4] {
    is_block(block)
      and block.has(cell)
      and every other in block { other == cell or known.water.has(other) }
  }
}

// Whether these are a two-by-two block's cells, in reading order.
pub spec fn is_block(cells: [Cell; 4]) -> Bool {
  every at, cell in cells {
    cell.row == cells[0].row + at / 2 and cell.column == cells[0].column + at % 2
  }
}

// "An island lacks 3 cells at most, and every way to finish it borders this cell."
pub spec fn is_on_coast(cell: Cell, puzzle: Puzzle, known: Known) -> Bool {
  any k, clue in puzzle.clues {
    is_nearly_finished(clue, known) and every way: List<Cell> {
      if is_way(way, k, puzzle, known) { borders(way, cell) }
    }
  }
}

pub spec fn is_nearly_finished(clue: Clue, known: Known) -> Bool {
  any piece: List<Cell> {
    is_piece_with(clue.cell, piece, known) and piece.size + 3 >= clue.size
  }
}

// Whether these cells are a way to finish clue k's island.
pub spec fn is_way(cells: [Cell], k: Int, puzzle: Puzzle, known: Known) -> Bool {
  could_grow_to(cells, k, puzzle, known) and cells.size == puzzle.clues[k].size
}

pub spec fn borders(island: [Cell], cell: Cell) -> Bool {
  not island.has(cell) and any land in island { share_edge(land, cell) }
}

// "As water, it would leave a two-by-two block that no island can reach."
pub spec fn would_pool_far_off(cell: Cell, puzzle: Puzzle, known: Known) -> Bool {
  any block: [Cell; 4] {
    is_block(block) and every far in block {
      puzzle.grid.has(far) and is_cut_off_by(cell, far, puzzle, known)
    }
  }
}

// Whether no island can get to `far` without this cell.
pub spec fn is_cut_off_by(cell: Cell, far: Cell, puzzle: Puzzle, known: Known) -> Bool {
  every k in 0..puzzle.clues.size {
    every island: List<Cell> {
      if could_grow_to(island, k, puzzle, known) and not island.has(cell) { not island.has(far) }
    }
  }
}
