// Settles cells by deduction, from the numbers alone. It never tries a guess.
part hard_reasons

import ./chart { Chart }
import ./grid { Cell }
import ./levels { Grade, Level }
import ./rules { Puzzle }
import ./steps { Reason, Step }
import ./straits { straits_of }

// The solver has finished if no cell is unsettled. An *insight* is a time when it could only go on
// by working out how far the islands can stretch. The grade is that of the steps that it took.
pub data Attempt { steps: List<Step>, unsettled: List<Cell>, insights: Int, grade: Grade }

// Uses this level's reasons, and each level's only where those below it are stuck. If the puzzle
// has no answer, the steps may break any rule.
pub fn solve(puzzle: Puzzle, level: Level) -> Attempt {
  claim terminates

  var solver = Solver.new(puzzle), steps = List<Step>(), insights = 0, grade = Grade {}
  loop {
    decreases solver.unknowns()

    deduction = solver.easiest_deduction(level) else break
    insights += Int(deduction.is_insight)
    if deduction.stall is some(needed) { grade.note_stall(needed) }
    solver.settle(deduction.findings, edit steps)
  }

  unsettled = solver.chart.spots_marked(:unknown).map(spot => solver.chart.cell_at(spot))
  Attempt { steps, unsettled, insights, grade }
}

// A spot that can be settled, and why.
type Finding { spot: Int, reason: Reason }

fn because(reason: Reason, spots: [Int]) -> List<Finding> {
  spots.map(spot => Finding { spot, reason })
}

// Its findings are settled together. `stall` is the level that it takes, if that's above easy.
type Deduction { findings: List<Finding>, is_insight: Bool = false, stall: Level? = none }

// Land that's known to be connected. It's a *stray* until it's joined to a number.
type Piece { spots: List<Int>, number: Int? }

const no_piece = -1

// A piece that has been merged into another is left in `pieces`, with no spots.
type Solver {
  chart: Chart,
  pieces: List<Piece>,
  piece_at: List<Int>,

  // The first three reasons only look where something has changed since they last did.
  shores_to_check: List<Int>,      // pieces that have grown
  pools_to_check: List<Int> = [],  // spots of new water
  exits_to_check: List<Int>,       // pieces that have grown, or lost an exit
}

fn Solver.new(puzzle: Puzzle) -> Solver {
  var chart = Chart.filled(puzzle.grid, :unknown), pieces = List<Piece>()
  var piece_at = List.filled(chart.marks.size, no_piece)
  for clue in puzzle.clues {
    spot = chart.spot_of(clue.cell)
    chart.marks[spot] = :land
    piece_at[spot] = pieces.size
    pieces.push(Piece { spots: [spot], number: clue.size })
  }

  ids = List.filled_by(pieces.size, id => id)
  Solver { chart, pieces, piece_at, shores_to_check: ids, exits_to_check: ids }
}

spec fn Solver.unknowns(self) -> Int { @chart.marks.count(mark => mark is :unknown) }

spec fn Solver.are_unsettled(self, findings: [Finding]) -> Bool {
  every finding in findings { @chart.has_marked([finding.spot], :unknown) }
}

fn Solver.settle(edit self, findings: [Finding], edit steps: List<Step>) {
  claim @unknowns() <= (old self).unknowns()
  claim if findings.is_empty() { @chart == old @chart }
  claim if findings.size > 0 and (old self).are_unsettled(findings) {
    @unknowns() < (old self).unknowns()
  }

  spec before = @unknowns()
  spec were_unsettled = @are_unsettled(findings)
  for at, Finding { spot, reason } in findings {
    invariant @unknowns() <= before
    invariant if were_unsettled {
      @unknowns() < before or (at == 0 and @are_unsettled(findings))
    }

    if @chart.marks[spot] is not :unknown { continue }  // It was found twice.
    @mark(spot, reason.makes_land)
    steps.push(Step { cell: @chart.cell_at(spot), reason })
  }
}

fn Solver.mark(edit self, spot: Int, is_land: Bool) {
  claim if (old self).chart.has_marked([spot], :unknown) { @unknowns() < (old self).unknowns() }

  @chart.marks[spot] = if is_land { :land } else { :water }
  if not is_land {
    @pools_to_check.push(spot)
    for next in @chart.neighbors(spot) {
      if @piece_at[next] != no_piece { @exits_to_check.push(@piece_at[next]) }
    }

    return
  }

  var merged = Piece { spots: [spot], number: none }
  for id in @pieces_beside(spot) {
    if id == no_piece { continue }
    piece = replace(edit @pieces[id], Piece { spots: [], number: none })
    merged.spots.extend(piece.spots)
    merged.number = merged.number else piece.number
  }

  for each in merged.spots { @piece_at[each] = @pieces.size }
  @shores_to_check.push(@pieces.size)
  @exits_to_check.push(@pieces.size)
  @pieces.push(merged)
}

// Names each piece that touches the spot once, and has `no_piece` for the other sides.
fn Solver.pieces_beside(self, spot: Int) -> [Int; 4] {
  var ids = [no_piece; 4]
  for side, next in @chart.neighbors(spot) {
    if not ids.has(@piece_at[next]) { ids[side] = @piece_at[next] }
  }

  ids
}

// Tries the reasons in the order that a person would, and returns all that the first useful one
// finds. It returns none only if this level is stuck.
fn Solver.easiest_deduction(edit self, level: Level) -> Deduction? {
  claim @chart == old @chart
  claim if result is some(found) { found.findings.size > 0 and @are_unsettled(found.findings) }

  separations = @separations()
  if not separations.is_empty() { return Deduction { findings: separations } }
  pools = @pools()
  if not pools.is_empty() { return Deduction { findings: pools } }
  exits = @only_exits()
  if not exits.is_empty() { return Deduction { findings: exits } }
  straits = because(:water_escape, straits_of(@chart))
  if not straits.is_empty() { return Deduction { findings: straits } }

  var survey = Survey.of(self)
  var distant = @chart.spots_marked(:unknown)
  distant.retain(spot => survey.reached_by[spot] == no_piece)
  if not distant.is_empty() {
    return Deduction { findings: because(:reach, distant), is_insight: true }
  }

  if level is :easy { return none }
  bridges = because(:island_escape, survey.bridges(self))
  if not bridges.is_empty() {
    return Deduction { findings: bridges, is_insight: true, stall: :medium }
  }

  if level is :medium { return none }

  // The two hard reasons make one deduction, so that they count as one stall.
  findings = because(:coast, survey.coasts(self)) + because(:far_pool, survey.far_pools(self))
  if findings.is_empty() { none } else { Deduction { findings, is_insight: true, stall: :hard } }
}

fn Solver.separations(edit self) -> List<Finding> {
  claim @chart == old @chart and @are_unsettled(result)

  var found = List<Finding>()
  for id in @shores_to_check {
    for spot in @pieces[id].spots {
      for next in @chart.neighbors(spot) {
        if @chart.marks[next] is :unknown and @must_separate(next) {
          found.push(Finding { spot: next, reason: :separation })
        }
      }
    }
  }

  @shores_to_check.clear()
  found
}

fn Solver.must_separate(self, spot: Int) -> Bool {
  var size = 1, number: Int? = none
  for id in @pieces_beside(spot) {
    if id == no_piece { continue }
    size += @pieces[id].spots.size
    if @pieces[id].number is some(found) {
      if number is not none { return true }
      number = found
    }
  }

  number is some(limit) and size > limit
}

fn Solver.pools(edit self) -> List<Finding> {
  claim @chart == old @chart and @are_unsettled(result)

  var found = List<Finding>()
  for water in @pools_to_check {
    for corner in @chart.corners_around(water) {
      block = @chart.block(corner)
      if block.count(spot => @chart.marks[spot] is :water) < 3 { continue }
      if block.first_where(spot => @chart.marks[spot] is :unknown) is some(last) {
        found.push(Finding { spot: last, reason: :pool })
      }
    }
  }

  @pools_to_check.clear()
  found
}

fn Solver.only_exits(edit self) -> List<Finding> {
  claim @chart == old @chart and @are_unsettled(result)

  found = @exits_to_check.filter_map(id => {
    Finding { spot: try @only_exit(@pieces[id]), reason: :island_escape }
  })

  @exits_to_check.clear()
  found
}

// Returns the one cell that an unfinished piece can grow into, if it has just one.
fn Solver.only_exit(self, piece: Piece) -> Int? {
  claim if result is some(exit) { @chart.has_marked([exit], :unknown) }

  if piece.number == piece.spots.size { return none }
  var exit: Int? = none
  for spot in piece.spots {
    for next in @chart.neighbors(spot) {
      if @chart.marks[next] is not :unknown or exit == next { continue }
      if exit is not none { return none }
      exit = next
    }
  }

  exit
}

const several_pieces = -2

// Where each number's island could still grow. `touched_by` has the numbered piece that's beside
// each spot, and `reached_by` has the one that can stretch to it. `seen` is for `room` to work in.
type Survey { touched_by: List<Int>, reached_by: List<Int>, seen: List<Bool> }

fn note_piece(edit noted: Int, id: Int) {
  noted = if noted == no_piece or noted == id { id } else { several_pieces }
}

fn Survey.of(solver: Solver) -> Survey {
  nobody = List.filled(solver.chart.marks.size, no_piece)
  var survey = Survey {
    touched_by: nobody,
    reached_by: nobody,
    seen: List.filled(nobody.size, false),
  }

  for id, piece in solver.pieces {
    if piece.number is none { continue }
    for spot in piece.spots {
      for next in solver.chart.neighbors(spot) { note_piece(edit survey.touched_by[next], id) }
    }
  }

  for id, piece in solver.pieces {
    if piece.number is none or piece.number == piece.spots.size { continue }
    for spot in survey.room(solver, id, none) { note_piece(edit survey.reached_by[spot], id) }
  }

  survey
}

// Whether a numbered piece could take this spot, if it could get to it.
fn Survey.is_open(self, solver: Solver, id: Int, spot: Int) -> Bool {
  solver.chart.marks[spot] is :land | :unknown
    and (@touched_by[spot] == no_piece or @touched_by[spot] == id)
}

// Lists a numbered piece's spots, and then those that it could stretch to, nearest first.
fn Survey.room(edit self, solver: Solver, id: Int, blocked: Int?) -> List<Int> {
  number = solver.pieces[id].number else panic("a stray has no room of its own")
  var room = List<Int>(), done = 0
  room.reserve(8 * number)  // Growing it a little at a time takes longer than filling it.
  room.extend(solver.pieces[id].spots)
  for spot in room { @seen[spot] = true }
  for _ in solver.pieces[id].spots.size..number {
    layer_end = room.size
    while done < layer_end {
      for next in solver.chart.neighbors(room[done]) {
        if @seen[next] or blocked == next or not @is_open(solver, id, next) { continue }
        @seen[next] = true
        room.push(next)
      }

      done += 1
    }
  }

  for spot in room { @seen[spot] = false }
  room
}

// Finds the cells that an island can't do without: either it would have too little room, or it
// couldn't get to some land that no other island can reach.
fn Survey.bridges(edit self, solver: Solver) -> List<Int> {
  claim solver.chart.has_marked(result, :unknown)

  var bridges = List<Int>()
  for id, piece in solver.pieces {
    number = piece.number else continue
    if number == piece.spots.size { continue }
    room = @room(solver, id, none)
    strays = room[piece.spots.size..].filter(
      spot => solver.chart.marks[spot] is :land and @reached_by[spot] == id
    )

    // Blocking a spot can only cut off those that come after it.
    for at, spot in room {
      if at >= number and not strays.any(stray => room[at..].has(stray)) { break }
      if solver.chart.marks[spot] is not :unknown { continue }
      left = @room(solver, id, spot)
      if left.size < number or not strays.all(stray => left.has(stray)) { bridges.push(spot) }
    }
  }

  bridges
}
