// The rules of the puzzle: what counts as an answer.
import ./grid { Cell, Grid }

// A number, and the cell that it's written in.
pub data Clue { cell: Cell, size: Int }

pub data Puzzle { grid: Grid, clues: List<Clue> }

// A finished map, with an island for each clue, in the clues' order. Each island starts with its
// clue's cell. The islands and the water are listed as they could be grown: see `is_connected`.
pub data Answer { islands: List<List<Cell>>, water: List<Cell> }

pub spec fn share_edge(a: Cell, b: Cell) -> Bool {
  (a.row == b.row and (a.column == b.column + 1 or b.column == a.column + 1))
    or (a.column == b.column and (a.row == b.row + 1 or b.row == a.row + 1))
}

// Cells are connected exactly when they can be listed so that each one after the first shares an
// edge with an earlier one. Such a list can start from any of them.
pub spec fn is_connected(cells: [Cell]) -> Bool {
  every i in 1..cells.size {
    any j in 0..i { share_edge(cells[i], cells[j]) }
  }
}

pub spec fn is_island_of(clue: Clue, island: [Cell]) -> Bool {
  island.size > 0
    and island[0] == clue.cell
    and island.size == clue.size
    and island.all_distinct(cell => cell)
    and is_connected(island)
}

pub spec fn are_apart(first: [Cell], second: [Cell]) -> Bool {
  every a in first {
    every b in second { a != b and not share_edge(a, b) }
  }
}

pub spec fn has_pool(water: [Cell]) -> Bool {
  any corner in water {
    water.any(cell => cell.row == corner.row and cell.column == corner.column + 1)
      and water.any(cell => cell.row == corner.row + 1 and cell.column == corner.column)
      and water.any(cell => cell.row == corner.row + 1 and cell.column == corner.column + 1)
  }
}

pub spec fn is_land(answer: Answer, cell: Cell) -> Bool {
  any island in answer.islands { island.has(cell) }
}

// Each cell of the grid is either land or water, and nothing lies outside it.
pub spec fn fills(answer: Answer, grid: Grid) -> Bool {
  every cell: Cell {
    if 0 <= cell.row < grid.height and 0 <= cell.column < grid.width {
      is_land(answer, cell) != answer.water.has(cell)
    } else {
      not is_land(answer, cell) and not answer.water.has(cell)
    }
  }
}

pub spec fn solves(answer: Answer, puzzle: Puzzle) -> Bool {
  answer.islands.size == puzzle.clues.size
    and every k, island in answer.islands { is_island_of(puzzle.clues[k], island) }
    and every k, first in answer.islands {
      every l, second in answer.islands { k == l or are_apart(first, second) }
    }
    and fills(answer, puzzle.grid)
    and is_connected(answer.water)
    and not has_pool(answer.water)
}

// Whether the cells are all different, and each after the first shares an edge with an earlier one.
fn is_one_piece(cells: [Cell]) -> Bool {
  claim if result { cells.all_distinct(cell => cell) and is_connected(cells) }

  var earlier = Set<Cell>()
  for at, cell in cells {
    invariant every other: Cell { earlier.has(other) == cells[..at].has(other) }
    invariant cells[..at].all_distinct(each => each) and is_connected(cells[..at])

    if earlier.has(cell) { return false }
    if at > 0 and not cell.neighbors().any(next => earlier.has(next)) { return false }
    earlier.add(cell)
  }

  true
}

// Returns the position of the island that each land cell is in, or none if two islands overlap.
fn owners_of(islands: [List<Cell>]) -> Map<Cell, Int>? {
  claim if result is some(owners) {
    every cell, k in owners { 0 <= k < islands.size and islands[k].has(cell) }
  }

  claim if result is some(owners) {
    every k, island in islands {
      every cell in island { owners.get(cell) == k }
    }
  }

  var owners = Map<Cell, Int>()
  for k, island in islands {
    for cell in island {
      if owners.has(cell) { return none }
      owners[cell] = k
    }
  }

  owners
}

pub fn is_answer(answer: Answer, puzzle: Puzzle) -> Bool {
  claim if result { solves(answer, puzzle) }

  if answer.islands.size != puzzle.clues.size { return false }
  for k, island in answer.islands {
    clue = puzzle.clues[k]
    if island.first() != clue.cell or island.size != clue.size { return false }
    if not is_one_piece(island) { return false }
  }

  owners = owners_of(answer.islands) else return false
  water = Set.of(answer.water)
  owners.all((cell, k) => cell.neighbors().all(next => not owners.has(next) or owners[next] == k))
    and owners.all((cell, _) => puzzle.grid.has(cell))
    and answer.water.all(cell => puzzle.grid.has(cell))
    and puzzle.grid.cells().all(cell => owners.has(cell) != water.has(cell))
    and is_one_piece(answer.water)
    and not answer.water.any(corner => corner.block().all(cell => water.has(cell)))
}

// Lists `start` and all that's joined to it through open cells, nearest first.
pub fn flood(start: Cell, open: Set<Cell>) -> Set<Cell> {
  claim terminates
  claim result.has(start) and is_connected(result.keys())
  claim every cell in result { cell == start or open.has(cell) }
  claim every cell in result {
    every next: Cell {
      if share_edge(cell, next) and open.has(next) { result.has(next) }
    }
  }

  var found = Set<Cell>(), done = 0
  found.add(start)
  while done < found.size {
    decreases open.size + 1 - done
    invariant every cell in found { cell == start or open.has(cell) }
    invariant every at in 0..done {
      every next: Cell {
        if share_edge(found.keys()[at], next) and open.has(next) { found.has(next) }
      }
    }

    proof pigeonhole(found.keys(), cell => cell, open.keys() + [start])
    add_neighbors(edit found, found.key_at(done), open)
    done += 1
  }

  found
}

fn add_neighbors(edit found: Set<Cell>, cell: Cell, open: Set<Cell>) {
  proved require found.has(cell) and is_connected(found.keys())
  claim is_connected(found.keys()) and (old found).keys().is_prefix_of(found.keys())
  claim every other: Cell {
    found.has(other) == ((old found).has(other) or (share_edge(cell, other) and open.has(other)))
  }

  for next in cell.neighbors() {
    if open.has(next) {
      proof stays_connected(found.keys(), cell, next)
      found.add(next)
    }
  }
}

proof fn stays_connected(cells: [Cell], member: Cell, next: Cell) {
  require is_connected(cells), cells.has(member), share_edge(member, next)
  claim is_connected(cells + [next])
}

// Returns the map in which just these cells are land, or none if it breaks a rule.
pub fn answer_from(puzzle: Puzzle, land: Set<Cell>) -> Answer? {
  claim if result is some(answer) { solves(answer, puzzle) }

  islands = puzzle.clues.map(clue => flood(clue.cell, land).into_list())
  rest = puzzle.grid.cells().filter(cell => not land.has(cell))
  var water = List<Cell>()
  if rest.first() is some(start) { water = flood(start, Set.of(rest)).into_list() }
  answer = Answer { islands, water }
  if is_answer(answer, puzzle) { answer } else { none }
}
