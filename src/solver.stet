// Settles cells by deduction, from the numbers alone. It never tries a guess.
part hard_reasons

import ./chart { Chart }
import ./grid { Cell }
import ./levels { Grade, Level }
import ./rules { Puzzle }
import ./steps { Reason, Step }
import ./straits { straits_of }

// The solver has finished if no cell is unsettled. An *insight* is a time when it could only go on
// by working out how far the islands can stretch. The grade is that of the steps that it took.
pub data Attempt { steps: List<Step>, unsettled: List<Cell>, insights: Int, grade: Grade }

// Uses this level's reasons, and each level's only where those below it are stuck. If the puzzle
// has no answer, the steps may break any rule.
pub fn solve(puzzle: Puzzle, level: Level) -> Attempt {
  claim terminates

  var solver = Solver.new(puzzle), steps = List<Step>(), insights = 0, grade = Grade {}
  loop {
    decreases solver.unknowns()

    if solver.easiest_deduction(level) is some(Deduction { reason, spots, is_insight, stall }) {
      insights += Int(is_insight)
      if stall is some(needed) { grade.note_stall(needed) }
      solver.settle(spots, reason, edit steps)
      continue
    }

    if level is not :hard { break }

    // Both are found before either is settled, so that they count as one stall.
    var survey = Survey.of(solver)
    (coasts, far_pools) = (survey.coasts(solver), survey.far_pools(solver))
    if coasts.is_empty() and far_pools.is_empty() { break }
    insights += 1
    grade.note_stall(:hard)
    solver.settle(coasts, :coast, edit steps)
    solver.settle(far_pools, :far_pool, edit steps)
  }

  unsettled = solver.chart.spots_marked(:unknown).map(spot => solver.chart.cell_at(spot))
  Attempt { steps, unsettled, insights, grade }
}

// `stall` is the level that it takes, if that's above easy.
type Deduction { reason: Reason, spots: List<Int>, is_insight: Bool = false, stall: Level? = none }

// Land that's known to be connected. It's a *stray* until it's joined to a number.
type Piece { spots: List<Int>, number: Int? }

const no_piece = -1

// A piece that has been merged into another is left in `pieces`, with no spots.
type Solver {
  chart: Chart,
  pieces: List<Piece>,
  piece_at: List<Int>,

  // The first three rules only look where something has changed since they last did.
  shores_to_check: List<Int>,      // pieces that have grown
  pools_to_check: List<Int> = [],  // spots of new water
  exits_to_check: List<Int>,       // pieces that have grown, or lost an exit
}

fn Solver.new(puzzle: Puzzle) -> Solver {
  var chart = Chart.filled(puzzle.grid, :unknown), pieces = List<Piece>()
  var piece_at = List.filled(chart.marks.size, no_piece)
  for clue in puzzle.clues {
    spot = chart.spot_of(clue.cell)
    chart.marks[spot] = :land
    piece_at[spot] = pieces.size
    pieces.push(Piece { spots: [spot], number: clue.size })
  }

  ids = List.filled_by(pieces.size, id => id)
  Solver { chart, pieces, piece_at, shores_to_check: ids, exits_to_check: ids }
}

spec fn Solver.unknowns(self) -> Int { @chart.marks.count(mark => mark is :unknown) }

fn Solver.settle(edit self, spots: [Int], reason: Reason, edit steps: List<Step>) {
  claim @unknowns() <= (old self).unknowns()
  claim if spots.is_empty() { @chart == old @chart }
  claim if spots.size > 0 and (old self).chart.has_marked(spots, :unknown) {
    @unknowns() < (old self).unknowns()
  }

  spec before = @unknowns()
  spec are_unknown = @chart.has_marked(spots, :unknown)
  for at, spot in spots {
    invariant @unknowns() <= before
    invariant if are_unknown {
      @unknowns() < before or (at == 0 and @chart.has_marked(spots, :unknown))
    }

    if @chart.marks[spot] is not :unknown { continue }  // It was found twice.
    @mark(spot, reason.makes_land)
    steps.push(Step { cell: @chart.cell_at(spot), reason })
  }
}

fn Solver.mark(edit self, spot: Int, is_land: Bool) {
  claim if (old self).chart.has_marked([spot], :unknown) { @unknowns() < (old self).unknowns() }

  @chart.marks[spot] = if is_land { :land } else { :water }
  if not is_land {
    @pools_to_check.push(spot)
    for next in @chart.neighbors(spot) {
      if @piece_at[next] != no_piece { @exits_to_check.push(@piece_at[next]) }
    }

    return
  }

  var merged = Piece { spots: [spot], number: none }
  for id in @pieces_beside(spot) {
    if id == no_piece { continue }
    piece = replace(edit @pieces[id], Piece { spots: [], number: none })
    merged.spots.extend(piece.spots)
    merged.number = merged.number else piece.number
  }

  for each in merged.spots { @piece_at[each] = @pieces.size }
  @shores_to_check.push(@pieces.size)
  @exits_to_check.push(@pieces.size)
  @pieces.push(merged)
}

// Names each piece that touches the spot once, and has `no_piece` for the other sides.
fn Solver.pieces_beside(self, spot: Int) -> [Int; 4] {
  var ids = [no_piece; 4]
  for side, next in @chart.neighbors(spot) {
    if not ids.has(@piece_at[next]) { ids[side] = @piece_at[next] }
  }

  ids
}

// Tries the rules in the order that a person would, and returns all that the first useful one
// finds.
fn Solver.easiest_deduction(edit self, level: Level) -> Deduction? {
  claim @chart == old @chart
  claim if result is some(found) {
    found.spots.size > 0 and @chart.has_marked(found.spots, :unknown)
  }

  separating = @separating_spots()
  if not separating.is_empty() { return Deduction { reason: :separation, spots: separating } }
  pooling = @pooling_spots()
  if not pooling.is_empty() { return Deduction { reason: :pool, spots: pooling } }
  exits = @exits_to_check.filter_map(id => @only_exit(@pieces[id]))
  @exits_to_check.clear()
  if not exits.is_empty() { return Deduction { reason: :island_escape, spots: exits } }
  straits = straits_of(@chart)
  if not straits.is_empty() { return Deduction { reason: :water_escape, spots: straits } }
  var survey = Survey.of(self)
  distant = @chart.spots_marked(:unknown).filter(spot => survey.reached_by[spot] == no_piece)
  if not distant.is_empty() {
    return Deduction { reason: :reach, spots: distant, is_insight: true }
  }

  if level is :easy { return none }
  bridges = survey.bridges(self)
  if not bridges.is_empty() {
    return Deduction { reason: :island_escape, spots: bridges, is_insight: true, stall: :medium }
  }

  none
}

fn Solver.separating_spots(edit self) -> List<Int> {
  claim @chart == old @chart and @chart.has_marked(result, :unknown)

  var found = List<Int>()
  for id in @shores_to_check {
    for spot in @pieces[id].spots {
      for next in @chart.neighbors(spot) {
        if @chart.marks[next] is :unknown and @must_separate(next) { found.push(next) }
      }
    }
  }

  @shores_to_check.clear()
  found
}

fn Solver.must_separate(self, spot: Int) -> Bool {
  var size = 1, number: Int? = none
  for id in @pieces_beside(spot) {
    if id == no_piece { continue }
    size += @pieces[id].spots.size
    if @pieces[id].number is some(found) {
      if number is not none { return true }
      number = found
    }
  }

  number is some(limit) and size > limit
}

fn Solver.pooling_spots(edit self) -> List<Int> {
  claim @chart == old @chart and @chart.has_marked(result, :unknown)

  var found = List<Int>()
  for water in @pools_to_check {
    for corner in @chart.corners_around(water) {
      block = @chart.block(corner)
      if block.count(spot => @chart.marks[spot] is :water) < 3 { continue }
      if block.first_where(spot => @chart.marks[spot] is :unknown) is some(last) {
        found.push(last)
      }
    }
  }

  @pools_to_check.clear()
  found
}

// Returns the one cell that an unfinished piece can grow into, if it has just one.
fn Solver.only_exit(self, piece: Piece) -> Int? {
  claim if result is some(exit) { @chart.has_marked([exit], :unknown) }

  if piece.number == piece.spots.size { return none }
  var exit: Int? = none
  for spot in piece.spots {
    for next in @chart.neighbors(spot) {
      if @chart.marks[next] is not :unknown or exit == next { continue }
      if exit is not none { return none }
      exit = next
    }
  }

  exit
}

const several_pieces = -2

// Where each number's island could still grow. `touched_by` has the numbered piece that's beside
// each spot, and `reached_by` has the one that can stretch to it. `seen` is for `room` to work in.
type Survey { touched_by: List<Int>, reached_by: List<Int>, seen: List<Bool> }

fn note_piece(edit noted: Int, id: Int) {
  noted = if noted == no_piece or noted == id { id } else { several_pieces }
}

fn Survey.of(solver: Solver) -> Survey {
  nobody = List.filled(solver.chart.marks.size, no_piece)
  var survey = Survey {
    touched_by: nobody,
    reached_by: nobody,
    seen: List.filled(nobody.size, false),
  }

  for id, piece in solver.pieces {
    if piece.number is none { continue }
    for spot in piece.spots {
      for next in solver.chart.neighbors(spot) { note_piece(edit survey.touched_by[next], id) }
    }
  }

  for id, piece in solver.pieces {
    if piece.number is none or piece.number == piece.spots.size { continue }
    for spot in survey.room(solver, id, none) { note_piece(edit survey.reached_by[spot], id) }
  }

  survey
}

// Whether a numbered piece could take this spot, if it could get to it.
fn Survey.is_open(self, solver: Solver, id: Int, spot: Int) -> Bool {
  solver.chart.marks[spot] is :land | :unknown
    and (@touched_by[spot] == no_piece or @touched_by[spot] == id)
}

// Lists a numbered piece's spots, and then those that it could stretch to, nearest first.
fn Survey.room(edit self, solver: Solver, id: Int, blocked: Int?) -> List<Int> {
  number = solver.pieces[id].number else panic("a stray has no room of its own")
  var room = List<Int>(), done = 0
  room.reserve(8 * number)  // Growing it a little at a time takes longer than filling it.
  room.extend(solver.pieces[id].spots)
  for spot in room { @seen[spot] = true }
  for _ in solver.pieces[id].spots.size..number {
    layer_end = room.size
    while done < layer_end {
      for next in solver.chart.neighbors(room[done]) {
        if @seen[next] or blocked == next or not @is_open(solver, id, next) { continue }
        @seen[next] = true
        room.push(next)
      }

      done += 1
    }
  }

  for spot in room { @seen[spot] = false }
  room
}

// Finds the cells that an island can't do without: either it would have too little room, or it
// couldn't get to some land that no other island can reach.
fn Survey.bridges(edit self, solver: Solver) -> List<Int> {
  claim solver.chart.has_marked(result, :unknown)

  var bridges = List<Int>()
  for id, piece in solver.pieces {
    number = piece.number else continue
    if number == piece.spots.size { continue }
    room = @room(solver, id, none)
    strays = room[piece.spots.size..].filter(
      spot => solver.chart.marks[spot] is :land and @reached_by[spot] == id
    )

    // Blocking a spot can only cut off those that come after it.
    for at, spot in room {
      if at >= number and not strays.any(stray => room[at..].has(stray)) { break }
      if solver.chart.marks[spot] is not :unknown { continue }
      left = @room(solver, id, spot)
      if left.size < number or not strays.all(stray => left.has(stray)) { bridges.push(spot) }
    }
  }

  bridges
}
