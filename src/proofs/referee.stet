// The lemmas behind the referee's claims.
part of referee

// If no edge between two of some connected cells crosses a border, they're all on one side of it.
proof fn connected_is_undivided(cells: [Cell], is_inside: fn(Cell) -> Bool) {
  require is_connected(cells)
  require every a in cells {
    every b in cells {
      if share_edge(a, b) { is_inside(a) == is_inside(b) }
    }
  }

  claim every cell in cells { is_inside(cell) == is_inside(cells[0]) }

  if cells.size > 1 { connected_is_undivided(cells[..cells.size - 1], is_inside) }
}

// Connected land that has a clue is part of that clue's island.
proof fn piece_is_in_its_island(answer: Answer, puzzle: Puzzle, k: Int, piece: [Cell]) {
  require solves(answer, puzzle), 0 <= k < puzzle.clues.size
  require is_connected(piece), piece.all_distinct(cell => cell), piece.has(puzzle.clues[k].cell)
  require every cell in piece { is_land(answer, cell) }
  claim every cell in piece { answer.islands[k].has(cell) }
  claim piece.size <= puzzle.clues[k].size

  island = answer.islands[k]
  connected_is_undivided(piece, cell => island.has(cell))
  pigeonhole(piece, cell => cell, island)
}

// Each island of an answer is one that its number could still grow to.
proof fn islands_could_grow(answer: Answer, puzzle: Puzzle, known: Known) {
  require solves(answer, puzzle), agrees(answer, known)
  claim every k, island in answer.islands { could_grow_to(island, k, puzzle, known) }
}

proof fn overgrown_is_not_land(answer: Answer, puzzle: Puzzle, known: Known, cell: Cell) {
  require solves(answer, puzzle), agrees(answer, known), would_overgrow(cell, puzzle, known)
  claim not is_land(answer, cell)

  prove every piece: List<Cell> {
    if is_land(answer, cell) and is_piece_with(cell, piece, known) {
      not is_too_much(piece, puzzle)
    }
  } by {
    prove every k, clue in puzzle.clues {
      if piece.has(clue.cell) {
        piece.size <= clue.size and not has_other_number(piece, k, puzzle)
      }
    } by {
      piece_is_in_its_island(answer, puzzle, k, piece)
    }
  }
}

// If a reason's words are true, every answer bears out its step.
proof fn reason_is_sound(answer: Answer, puzzle: Puzzle, known: Known, step: Step) {
  require solves(answer, puzzle), agrees(answer, known)
  require puzzle.grid.has(step.cell), reason_holds(step, puzzle, known)
  claim is_true_of(answer, step.cell, step.reason.makes_land)

  match step.reason {
    :separation => overgrown_is_not_land(answer, puzzle, known, step.cell)
    :reach | :island_escape | :coast | :far_pool => islands_could_grow(answer, puzzle, known)
    :water_escape | :pool => {}
  }
}

proof fn island_is_open(
  island: List<Cell>,
  k: Int,
  puzzle: Puzzle,
  known: Known,
  owners: Map<Cell, Int>,
) {
  require could_grow_to(island, k, puzzle, known), are_owners(owners, puzzle, known)
  claim every cell in island { is_open_to(k, cell, puzzle, known, owners) }
}

// How many of the island's cells are in the room.
spec fn overlap(island: [Cell], room: Set<Cell>) -> Int { island.count(cell => room.has(cell)) }

proof fn subset_overlaps_fully(island: [Cell], room: Set<Cell>) {
  require every cell in room { island.has(cell) }
  claim overlap(island, room) >= room.size

  pigeonhole(room.keys(), cell => cell, island.filter(cell => room.has(cell)))
}

// Widening a room along a connected island takes in another of its cells, if any is left.
proof fn widening_gains(island: [Cell], room: Set<Cell>, wider: Set<Cell>) {
  require island.size > 0, is_connected(island), room.has(island[0])
  require every cell in room { wider.has(cell) }
  require every a in island {
    every b in island {
      if room.has(a) and share_edge(a, b) { wider.has(b) }
    }
  }

  claim overlap(island, wider) >= min(overlap(island, room) + 1, island.size)

  // If it takes in none, no edge of the island leaves the room, so the whole island is inside.
  if not island.any(cell => wider.has(cell) and not room.has(cell)) {
    connected_is_undivided(island, cell => room.has(cell))
  }
}

// An island that starts in some cells, and has more than they do, goes on into those around them.
proof fn larger_island_crosses(island: [Cell], cells: Set<Cell>, wider: Set<Cell>) {
  require island.size > cells.size, island.all_distinct(cell => cell)
  require is_connected(island), cells.has(island[0])
  require every a in island {
    every b in island {
      if cells.has(a) and share_edge(a, b) { wider.has(b) }
    }
  }

  claim any cell in island { wider.has(cell) and not cells.has(cell) }

  if not island.any(cell => wider.has(cell) and not cells.has(cell)) {
    connected_is_undivided(island, cell => cells.has(cell))
    pigeonhole(island, cell => cell, cells.keys())
  }
}
