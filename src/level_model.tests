// A slow, plain model of the reasons and the levels, from README.md and NOTES.md. It calls none of
// the program's logic, and works everything out afresh for each cell.
import ./grid { Cell }
import ./levels { Grade, Level }
import ./model { every_cell, pieces }
import ./rules { Clue, Puzzle }

// A puzzle that's partly solved.
pub data Position { puzzle: Puzzle, land: List<Cell>, water: List<Cell> = [] }

pub fn Position.start(puzzle: Puzzle) -> Position {
  Position { puzzle, land: puzzle.clues.map(clue => clue.cell) }
}

pub fn Position.unsettled(self) -> List<Cell> {
  every_cell(@puzzle.grid).filter(cell => not @land.has(cell) and not @water.has(cell))
}

pub fn Position.supposing(self, cell: Cell, is_land: Bool) -> Position {
  var next = copy self
  if is_land { next.land.push(cell) } else { next.water.push(cell) }
  next
}

fn touches(cells: [Cell], cell: Cell) -> Bool {
  cells.any(other => (other.row - cell.row).abs() + (other.column - cell.column).abs() == 1)
}

fn Position.land_of(self, clue: Clue) -> List<Cell> {
  pieces(@land).first_where(piece => piece.has(clue.cell)) else panic("a number is on land")
}

// Each number's room, in the numbers' order.
fn Position.rooms(self) -> List<List<Cell>> {
  islands = @puzzle.clues.map(clue => @land_of(clue))
  List.filled_by(islands.size, k => {
    others = (islands[..k] + islands[k + 1..]).join([])
    open =
      every_cell(@puzzle.grid).filter(cell => not @water.has(cell) and not touches(others, cell))
    var room = copy islands[k]
    for _ in islands[k].size..@puzzle.clues[k].size {
      room.append(open.filter(cell => not room.has(cell) and touches(room, cell)))
    }

    room
  })
}

fn Position.has_block(self, is_in_it: fn(Cell) -> Bool) -> Bool {
  every_cell(@puzzle.grid).any(last => {
    last.row > 0 and last.column > 0 and [(0, 0), (0, 1), (1, 0), (1, 1)].all(((up, left)) => {
      is_in_it(Cell { row: last.row - up, column: last.column - left })
    })
  })
}

fn Position.has_overgrown_island(self) -> Bool {
  pieces(@land).any(piece => {
    numbers = @puzzle.clues.filter(clue => piece.has(clue.cell))
    numbers.size > 1 or numbers.any(clue => piece.size > clue.size)
  })
}

fn Position.has_parted_water(self) -> Bool {
  pieces(@water + @unsettled()).count(piece => piece.any(cell => @water.has(cell))) > 1
}

// The cells that are the only way out for some unfinished land.
fn Position.only_exits(self) -> List<Cell> {
  pieces(@land).filter_map(piece => {
    if @puzzle.clues.any(clue => piece.has(clue.cell) and piece.size == clue.size) { return none }
    exits = @unsettled().filter(cell => touches(piece, cell))
    if exits.size == 1 { exits[0] } else { none }
  })
}

// As water, it would leave a number too little room, or cut one off from land that no other
// reaches.
fn Position.is_bridge(self, cell: Cell) -> Bool {
  (before, after) = (@rooms(), @supposing(cell, false).rooms())
  for k, clue in @puzzle.clues {
    if after[k].size < clue.size { return true }
    own = @land.filter(land => before[k].has(land) and before.count(room => room.has(land)) == 1)
    if not own.all(land => after[k].has(land)) { return true }
  }

  false
}

// Lists the ways to finish a number's island, some of them more than once.
fn Position.ways(self, clue: Clue) -> List<List<Cell>> {
  dry = @land + @unsettled()
  var ways: List<List<Cell>> = [@land_of(clue)]
  for _ in @land_of(clue).size..clue.size {
    ways = ways.flat_map(way => {
      dry.filter(cell => not way.has(cell) and touches(way, cell)).map(cell => way + [cell])
    })
  }

  ways.filter(way => {
    @puzzle.clues.count(each => way.has(each.cell)) == 1
      and @land.all(cell => way.has(cell) or not touches(way, cell))
  })
}

fn Position.coasts(self) -> List<Cell> {
  @puzzle.clues.filter(clue => clue.size - @land_of(clue).size <= 3).flat_map(clue => {
    ways = @ways(clue)
    @unsettled().filter(cell => ways.all(way => touches(way, cell) and not way.has(cell)))
  })
}

fn Position.has_block_out_of_reach(self) -> Bool {
  reached = @rooms().join([])
  @has_block(cell => not reached.has(cell))
}

// The cells that a level's reasons give just now, and whether each is land.
fn Position.given(self, level: Level) -> List<(Cell, Bool)> {
  (reached, exits) = (@rooms().join([]), @only_exits())
  coasts = if level is :hard { @coasts() } else { [] }
  @unsettled().filter_map(cell => {
    (as_land, as_water) = (@supposing(cell, true), @supposing(cell, false))
    if as_land.has_overgrown_island() or as_land.has_parted_water() or not reached.has(cell) {
      return (cell, false)
    }

    if exits.has(cell) or as_water.has_block(each => as_water.water.has(each)) {
      return (cell, true)
    }

    if level is not :easy and @is_bridge(cell) { return (cell, true) }
    if coasts.has(cell) { return (cell, false) }
    if level is :hard and as_water.has_block_out_of_reach() { return (cell, true) }
    none
  })
}

// Returns false if there was nothing to settle.
fn Position.settle_together(edit self, level: Level) -> Bool {
  given = @given(level)
  for (cell, is_land) in given { self = @supposing(cell, is_land) }
  not given.is_empty()
}

pub fn Position.when_stuck(self, level: Level) -> Position {
  var position = copy self
  while position.settle_together(level) {}
  position
}

// Returns none if no level finishes the puzzle.
pub fn model_grade(puzzle: Puzzle) -> Grade? {
  start = Position.start(puzzle)
  level = try Level.all.first_where(each => start.when_stuck(each).unsettled().is_empty())
  if level is :easy { return Grade { level, stalls: 0 } }
  below = Level.all[Int(level) - 1]
  var position = start.when_stuck(below), stalls = 0
  while position.settle_together(level) {
    stalls += 1
    position = position.when_stuck(below)
  }

  Grade { level, stalls }
}
