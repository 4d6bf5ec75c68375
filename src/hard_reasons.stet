// The solver's reasons for hard puzzles.
part of solver

// Coast only looks at an island that lacks this many cells, or fewer.
const most_lacking = 3

// Finds the cells that some nearly finished island lies beside, however it's finished.
fn Survey.coasts(self, solver: Solver) -> List<Int> {
  claim solver.chart.has_marked(result, :unknown)

  var coasts = List<Int>()
  for id, piece in solver.pieces {
    lacking = (piece.number else continue) - piece.spots.size
    if not 1 <= lacking <= most_lacking { continue }
    shore = piece.spots
      .flat_map(spot => solver.chart.neighbors(spot))
      .filter(spot => solver.chart.marks[spot] is :unknown)

    // With no way to finish the island, there's no answer, and every cell is on its coast.
    var coast = solver.chart.spots_marked(:unknown), added = List<Int>()
    @narrow_coast(edit coast, solver, id, shore, edit added, lacking)
    coasts.append(coast)
  }

  coasts
}

// Tries each way to add `lacking` more spots to piece `id`, after those in `added`, and keeps only
// the part of the coast that's beside it. `shore` has the unknown spots beside the piece itself.
fn Survey.narrow_coast(
  self,
  edit coast: List<Int>,
  solver: Solver,
  id: Int,
  shore: [Int],
  edit added: List<Int>,
  lacking: Int,
) {
  decreases max(lacking, 0)
  claim every spot in coast { (old coast).has(spot) }

  beside = added
    .flat_map(spot => solver.chart.neighbors(spot))
    .filter(spot => solver.piece_at[spot] != id and not added.has(spot))
  if lacking <= 0 {
    if beside.any(spot => solver.chart.marks[spot] is :land) { return }
    coast.retain(spot => beside.has(spot) or (@touched_by[spot] == id and not added.has(spot)))
    return
  }

  for spot in shore + beside {
    if coast.is_empty() { return }
    if added.has(spot) or not @is_open(solver, id, spot) { continue }
    added.push(spot)
    @narrow_coast(edit coast, solver, id, shore, edit added, lacking - 1)
    _ = added.pop()
  }
}

// Finds the cells without which some two-by-two block would be outside every number's room.
fn Survey.far_pools(edit self, solver: Solver) -> List<Int> {
  claim solver.chart.has_marked(result, :unknown)

  var rooms = List.filled(solver.pieces.size, List<Int>())
  var claimants = List.filled(solver.chart.marks.size, List<Int>())
  for id, piece in solver.pieces {
    if piece.number is none { continue }
    rooms[id] = @room(solver, id, none)
    for spot in rooms[id] { claimants[spot].push(id) }
  }

  // How many rooms each spot is in. Only the rooms that have a spot change when it's blocked.
  var cover = claimants.map(ids => ids.size), found = List<Int>()
  for spot in solver.chart.spots_marked(:unknown) {
    before = claimants[spot].flat_map(id => rooms[id])
    after = claimants[spot].flat_map(id => @room(solver, id, spot))
    recount(edit cover, before, after)
    if before.any(lost => cover[lost] == 0 and is_in_bare_block(lost, solver.chart, cover)) {
      found.push(spot)
    }

    recount(edit cover, after, before)
  }

  found
}

fn recount(edit cover: [Int], removed: [Int], added: [Int]) {
  for spot in removed { cover[spot] -= 1 }
  for spot in added { cover[spot] += 1 }
}

fn is_in_bare_block(spot: Int, chart: Chart, cover: [Int]) -> Bool {
  chart.corners_around(spot).any(corner => {
    chart.block(corner).all(each => cover[each] == 0 and chart.marks[each] is not :outside)
  })
}
