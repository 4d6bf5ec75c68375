// Replays a solver's steps, and accepts a puzzle only if each of them was forced. It shares no code
// with the solver, so that the solver is free to be clever.
part proofs/referee

import ./grid { Cell }
import ./reasons {
  Known, borders, could_be_lake, could_grow_to, has_other_number, is_beyond_reach, is_cut_off_by,
  is_known_after, is_on_coast, is_piece_with, is_too_much, is_way, reason_holds, takes_in_land,
  would_cut_water, would_overgrow, would_pool, would_pool_far_off, would_strand, would_stunt,
}
import ./rules { Answer, Puzzle, answer_from, flood, is_connected, is_land, share_edge, solves }
import ./steps { Step }

// A puzzle, its answer, and the steps that lead from one to the other. Only `verify` makes one.
pub type Verified {
  pub readonly puzzle: Puzzle,
  pub readonly answer: Answer,
  pub readonly steps: List<Step>,
}
  claim solves(@answer, @puzzle)

  // There's no other answer.
  claim every other: Answer {
    if solves(other, @puzzle) { is_same_map(other, @answer) }
  }

  // No step has to be taken back, and the steps leave no cell unsettled.
  claim every step in @steps { is_true_of(@answer, step.cell, step.reason.makes_land) }
  claim every cell: Cell {
    if @puzzle.grid.has(cell) {
      @puzzle.clues.any(clue => clue.cell == cell) or @steps.any(step => step.cell == cell)
    }
  }

  // No step is a guess: the words of its reason are true, given just the steps before it.
  claim every at, step in @steps { follows(step, @puzzle, @steps[..at]) }

spec fn follows(step: Step, puzzle: Puzzle, earlier: [Step]) -> Bool {
  any known: Known {
    is_known_after(known, puzzle, earlier) and reason_holds(step, puzzle, known)
  }
}

spec fn is_same_map(a: Answer, b: Answer) -> Bool {
  every cell: Cell {
    is_land(a, cell) == is_land(b, cell) and a.water.has(cell) == b.water.has(cell)
  }
}

spec fn is_true_of(answer: Answer, cell: Cell, says_land: Bool) -> Bool {
  if says_land { is_land(answer, cell) } else { answer.water.has(cell) }
}

// Returns none unless each step is forced by its reason, and the steps end in a finished map.
pub fn verify(puzzle: Puzzle, steps: [Step]) -> Verified? {
  claim if result is some(verified) { verified.puzzle == puzzle and verified.steps == steps }

  var known = Known.at_start(puzzle)
  for at, step in steps {
    invariant every answer: Answer {
      if solves(answer, puzzle) { agrees(answer, known) }
    }

    invariant is_known_after(known, puzzle, steps[..at])
    invariant every done in 0..at { follows(steps[done], puzzle, steps[..done]) }

    if not puzzle.grid.has(step.cell) or known.has(step.cell) { return none }
    if not is_forced(puzzle, known, step) { return none }
    known.settle(step.cell, step.reason.makes_land)
  }

  if not puzzle.grid.cells().all(cell => known.has(cell)) { return none }
  Verified { puzzle, answer: try answer_from(puzzle, known.land), steps: copy steps }
}

// Whether the numbers and these steps already break a rule, however the other cells are settled. It
// takes the steps on trust.
pub fn is_dead_end(puzzle: Puzzle, steps: [Step]) -> Bool {
  var known = Known.at_start(puzzle)
  for step in steps { known.settle(step.cell, step.reason.makes_land) }
  puzzle.clues.any(clue => is_overgrown(puzzle, known, clue.cell))
    or known.water.any(cell => is_pooled(known, cell))
    or has_parted_water(puzzle, known)
    or lacks_room(puzzle, known)
}

spec fn agrees(answer: Answer, known: Known) -> Bool {
  every cell in known.land { is_land(answer, cell) }
    and every cell in known.water { answer.water.has(cell) }
}

spec fn has_numbers(known: Known, puzzle: Puzzle) -> Bool {
  every clue in puzzle.clues { known.land.has(clue.cell) }
}

// Whether the step's reason is true of its cell, given what's known.
fn is_forced(puzzle: Puzzle, known: Known, step: Step) -> Bool {
  proved require has_numbers(known, puzzle)
  claim if result { reason_holds(step, puzzle, known) }
  claim if result and puzzle.grid.has(step.cell) {
    every answer: Answer {
      if solves(answer, puzzle) and agrees(answer, known) {
        is_true_of(answer, step.cell, step.reason.makes_land)
      }
    }
  }

  holds = match step.reason {
    :separation => is_overgrown(puzzle, known, step.cell)
    :reach => is_out_of_reach(puzzle, known, step.cell)
    :water_escape => is_water_parted(puzzle, known, step.cell)
    :island_escape => is_hemmed_in(puzzle, known, step.cell)
    :pool => is_pooled(known, step.cell)
    :coast => is_coast(puzzle, known, step.cell)
    :far_pool => is_pooled_far_off(puzzle, known, step.cell)
  }

  prove every answer: Answer {
    if holds and puzzle.grid.has(step.cell) and solves(answer, puzzle) and agrees(answer, known) {
      is_true_of(answer, step.cell, step.reason.makes_land)
    }
  } by {
    reason_is_sound(answer, puzzle, known, step)
  }

  holds
}

// Whether, as land, the cell would be in a piece with two numbers, or more cells than its number.
fn is_overgrown(puzzle: Puzzle, known: Known, cell: Cell) -> Bool {
  claim if result { would_overgrow(cell, puzzle, known) }

  piece = flood(cell, known.land)
  prove is_piece_with(cell, piece.keys(), known)
  first = puzzle.clues.find_where(clue => piece.has(clue.cell)) else return false
  piece.size > puzzle.clues[first].size
    or puzzle.clues[first + 1..].any(clue => piece.has(clue.cell))
}

fn is_pooled(known: Known, cell: Cell) -> Bool {
  claim if result { would_pool(cell, known) }

  corners = cell.moved(-1, -1).block()
  corners.any(corner => corner.block().all(other => other == cell or known.water.has(other)))
}

// Whether, as land, the cell would leave some water cut off from the rest.
fn is_water_parted(puzzle: Puzzle, known: Known, cell: Cell) -> Bool {
  claim if result { would_cut_water(cell, puzzle, known) }

  has_parted_water(puzzle, supposing_land(known, cell))
}

fn supposing_land(known: Known, cell: Cell) -> Known {
  var supposed = copy known
  supposed.land.add(cell)
  supposed
}

// Whether some water is already cut off from the rest.
fn has_parted_water(puzzle: Puzzle, known: Known) -> Bool {
  claim if result {
    every lake: List<Cell> { not could_be_lake(lake, puzzle, known) }
  }

  if known.water.is_empty() { return false }
  rest = puzzle.grid.cells().filter(cell => not known.land.has(cell))
  flooded = flood(known.water.key_at(0), Set.of(rest))
  prove every lake: List<Cell> {
    if could_be_lake(lake, puzzle, known) {
      every water in lake { flooded.has(water) }
    }
  } by {
    connected_is_undivided(lake, water => flooded.has(water))
  }

  not known.water.all(water => flooded.has(water))
}

// Whether no number's island can stretch to this cell. If a number's land is right beside it, then
// distance isn't what's in the way.
fn is_out_of_reach(puzzle: Puzzle, known: Known, cell: Cell) -> Bool {
  proved require has_numbers(known, puzzle)
  claim if result { is_beyond_reach(cell, puzzle, known) }

  owners = known_owners(puzzle, known)
  if cell.neighbors().any(next => owners.has(next)) { return false }
  for k in 0..puzzle.clues.size {
    if room_of(k, puzzle, known, owners).has(cell) { return false }
  }

  true
}

// Whether, as water, the cell would leave some number too little room for its island, or some land
// out of every number's reach.
fn is_hemmed_in(puzzle: Puzzle, known: Known, cell: Cell) -> Bool {
  proved require has_numbers(known, puzzle)
  claim if result {
    would_stunt(cell, puzzle, known) or would_strand(cell, puzzle, known)
  }

  lacks_room(puzzle, supposing_water(known, cell))
}

fn supposing_water(known: Known, cell: Cell) -> Known {
  // An island that does without the cell can grow just as before.
  claim every puzzle: Puzzle {
    every k in 0..puzzle.clues.size {
      every island: List<Cell> {
        if could_grow_to(island, k, puzzle, known) and not island.has(cell) {
          could_grow_to(island, k, puzzle, result)
        }
      }
    }
  }

  var supposed = copy known
  supposed.water.add(cell)
  supposed
}

// Whether some number already has too little room, or some land is out of every number's reach.
fn lacks_room(puzzle: Puzzle, known: Known) -> Bool {
  proved require has_numbers(known, puzzle)

  reached = all_rooms(puzzle, known, stop_if_cramped: true) else return true
  not known.land.all(land => reached.has(land))
}

// Returns the cells that are in any number's room. Each room is slow to work out, so with
// `stop_if_cramped` it returns none at the first that's too small for its number.
fn all_rooms(puzzle: Puzzle, known: Known, stop_if_cramped: Bool = false) -> Set<Cell>? {
  proved require has_numbers(known, puzzle)
  claim if result is some(reached) {
    every k in 0..puzzle.clues.size { encloses(reached, k, puzzle, known) }
  }

  claim if result is none {
    stop_if_cramped and any k, clue in puzzle.clues {
      every island: List<Cell> {
        if could_grow_to(island, k, puzzle, known) { island.size < clue.size }
      }
    }
  }

  owners = known_owners(puzzle, known)
  var reached = Set<Cell>()
  for k, clue in puzzle.clues {
    invariant every done in 0..k { encloses(reached, done, puzzle, known) }

    room = room_of(k, puzzle, known, owners)
    prove every island: List<Cell> {
      if could_grow_to(island, k, puzzle, known) { island.size <= room.size }
    } by {
      pigeonhole(island, land => land, room.keys())
    }

    if stop_if_cramped and room.size < clue.size { return none }
    reached.add_all(room)
  }

  reached
}

// Whether clue k's island stays within these cells, however it grows.
spec fn encloses(cells: Set<Cell>, k: Int, puzzle: Puzzle, known: Known) -> Bool {
  every island: List<Cell> {
    if could_grow_to(island, k, puzzle, known) {
      every land in island { cells.has(land) }
    }
  }
}

// Whether, as water, the cell would leave some two-by-two block outside every number's room.
fn is_pooled_far_off(puzzle: Puzzle, known: Known, cell: Cell) -> Bool {
  proved require has_numbers(known, puzzle)
  claim if result { would_pool_far_off(cell, puzzle, known) }

  reached = all_rooms(puzzle, supposing_water(known, cell)) else panic("it wasn't asked to stop")
  prove every far: Cell { reached.has(far) or is_cut_off_by(cell, far, puzzle, known) }
  puzzle.grid.cells().any(corner => {
    corner.block().all(far => puzzle.grid.has(far) and not reached.has(far))
  })
}

// Whether some number lacks three cells at most, and every way to finish its island borders this
// cell.
fn is_coast(puzzle: Puzzle, known: Known, cell: Cell) -> Bool {
  proved require has_numbers(known, puzzle)
  claim if result { is_on_coast(cell, puzzle, known) }

  owners = known_owners(puzzle, known)
  for k, clue in puzzle.clues {
    piece = piece_of(k, puzzle, known)
    if piece.size + 3 >= clue.size and always_borders(cell, piece, k, puzzle, known, owners) {
      return true
    }
  }

  false
}

// Whether every way to finish island k that includes `start` borders the cell.
fn always_borders(
  cell: Cell,
  start: Set<Cell>,
  k: Int,
  puzzle: Puzzle,
  known: Known,
  owners: Map<Cell, Int>,
) -> Bool {
  require 0 <= k < puzzle.clues.size
  proved require are_owners(owners, puzzle, known) and start.has(puzzle.clues[k].cell)
  decreases max(puzzle.clues[k].size - start.size, 0)
  claim if result {
    every way: List<Cell> {
      if is_way(way, k, puzzle, known) and includes(way, start) { borders(way, cell) }
    }
  }

  if start.size >= puzzle.clues[k].size {
    prove every way: List<Cell> {
      if is_way(way, k, puzzle, known) and includes(way, start) {
        every land in way { start.has(land) }
      }
    } by {
      subset_overlaps_fully(way, start)
    }

    leaves_out_land = start.any(land => {
      land.neighbors().any(next => known.land.has(next) and not start.has(next))
    })

    return leaves_out_land
      or (not start.has(cell) and cell.neighbors().any(next => start.has(next)))
  }

  var wider = copy start
  shore = widen(edit wider, start.keys(), next => is_open_to(k, next, puzzle, known, owners))
  prove every way: List<Cell> {
    if is_way(way, k, puzzle, known) and includes(way, start) { shore.any(next => way.has(next)) }
  } by {
    island_is_open(way, k, puzzle, known, owners)
    larger_island_crosses(way, start, wider)
  }

  for at, next in shore {
    invariant every way: List<Cell> {
      if is_way(way, k, puzzle, known) and includes(way, start) {
        every tried in shore[..at] {
          if way.has(tried) { borders(way, cell) }
        }
      }
    }

    var grown = copy start
    grown.add(next)
    prove every way: List<Cell> {
      if includes(way, start) and way.has(next) { includes(way, grown) }
    }

    if not always_borders(cell, grown, k, puzzle, known, owners) { return false }
  }

  true
}

spec fn includes(island: [Cell], cells: Set<Cell>) -> Bool {
  every cell in cells { island.has(cell) }
}

// Whatever takes in the land that it touches has both of these cells, or neither.
spec fn are_joined(a: Cell, b: Cell, known: Known) -> Bool {
  every island: List<Cell> {
    if takes_in_land(island, known) { island.has(a) == island.has(b) }
  }
}

// Returns the land that's known to be joined to clue k.
fn piece_of(k: Int, puzzle: Puzzle, known: Known) -> Set<Cell> {
  require 0 <= k < puzzle.clues.size
  proved require has_numbers(known, puzzle)
  claim result.has(puzzle.clues[k].cell)
  claim every cell in result {
    known.land.has(cell) and are_joined(cell, puzzle.clues[k].cell, known)
  }

  piece = flood(puzzle.clues[k].cell, known.land)
  prove every island: List<Cell> {
    if takes_in_land(island, known) {
      every cell in piece { island.has(cell) == island.has(puzzle.clues[k].cell) }
    }
  } by {
    connected_is_undivided(piece.keys(), cell => island.has(cell))
  }

  piece
}

spec fn are_owners(owners: Map<Cell, Int>, puzzle: Puzzle, known: Known) -> Bool {
  every cell, k in owners {
    0 <= k < puzzle.clues.size
      and known.land.has(cell)
      and are_joined(cell, puzzle.clues[k].cell, known)
  }
}

// Returns the position of the clue that each cell is known to be joined to.
fn known_owners(puzzle: Puzzle, known: Known) -> Map<Cell, Int> {
  proved require has_numbers(known, puzzle)
  claim are_owners(result, puzzle, known)

  var owners = Map<Cell, Int>()
  for k in 0..puzzle.clues.size {
    for cell in piece_of(k, puzzle, known) { owners[cell] = k }
  }

  owners
}

// Returns the cells that clue k's island could stretch to before it's full. Each time around, the
// room gains at least one more of the island's cells, until it has them all.
fn room_of(k: Int, puzzle: Puzzle, known: Known, owners: Map<Cell, Int>) -> Set<Cell> {
  require 0 <= k < puzzle.clues.size
  proved require has_numbers(known, puzzle) and are_owners(owners, puzzle, known)
  claim every island: List<Cell> {
    if could_grow_to(island, k, puzzle, known) {
      every cell in island { result.has(cell) }
    }
  }

  var room = piece_of(k, puzzle, known), size = room.size, rim = room.keys()
  prove every island: List<Cell> {
    if could_grow_to(island, k, puzzle, known) { overlap(island, room) >= size }
  } by {
    subset_overlaps_fully(island, room)
  }

  while size < puzzle.clues[k].size {
    // However the island grows, the room has at least `size` of its cells, or all of them.
    invariant every island: List<Cell> {
      if could_grow_to(island, k, puzzle, known) { overlap(island, room) >= min(size, island.size) }
    }

    // Only the cells that were added last can lead anywhere new.
    invariant every cell in room {
      rim.has(cell) or every next: Cell {
        if share_edge(cell, next) and is_open_to(k, next, puzzle, known, owners) { room.has(next) }
      }
    }

    spec before = room
    rim = widen(edit room, rim, cell => is_open_to(k, cell, puzzle, known, owners))
    prove every island: List<Cell> {
      if could_grow_to(island, k, puzzle, known) {
        overlap(island, room) >= min(size + 1, island.size)
      }
    } by {
      island_is_open(island, k, puzzle, known, owners)
      widening_gains(island, before, room)
    }

    size += 1
  }

  room
}

// Whether island k may have this cell. `owners` has the island of each cell whose island is known.
fn is_open_to(k: Int, cell: Cell, puzzle: Puzzle, known: Known, owners: Map<Cell, Int>) -> Bool {
  puzzle.grid.has(cell)
    and not known.water.has(cell)
    and cell.neighbors().all(next => not owners.has(next) or owners[next] == k)
}

// Adds the open cells that are beside the rim, and returns those that are new.
fn widen(edit cells: Set<Cell>, rim: [Cell], is_open: fn(Cell) -> Bool) -> List<Cell> {
  claim every cell: Cell {
    cells.has(cell) == ((old cells).has(cell) or result.has(cell))
  }

  claim every cell in result { not (old cells).has(cell) }
  claim every cell in rim {
    every next: Cell {
      if share_edge(cell, next) and is_open(next) { cells.has(next) }
    }
  }

  var added = List<Cell>()
  for cell in rim {
    for next in cell.neighbors() {
      if cells.has(next) or not is_open(next) { continue }
      cells.add(next)
      added.push(next)
    }
  }

  added
}
