// Grows islands in a lake, and keeps a number on each.
import random { Rng }
import ./chart { Chart }
import ./grid { Cell, Grid }
import ./patience { GaveUp, Patience, most_tries, usual_patience }
import ./rules { Clue, Puzzle }

// The most cells that an island may have.
pub type Largest = Int where it >= 2

// A finished map that obeys the rules, unless a change to it has failed with GaveUp. `numbers` has
// each spot's number, or 0.
pub type Lake { chart: Chart, numbers: List<Int>, largest: Largest, most_tries: Int }
  claim every number in @numbers { number <= @largest }
  claim every method { @limits() == (old self).limits() }

// The grid and the largest size that a lake was grown for.
pub spec fn Lake.limits(self) -> (Grid, Int) { (@chart.grid, @largest) }

pub fn Lake.grow(
  grid: Grid,
  largest: Largest,
  edit rng: Rng,
  patience: Patience = usual_patience,
) -> Lake {
  claim if succeeds { result.limits() == (grid, largest) }

  chart = Chart.filled(grid, :water)
  var lake = Lake {
    numbers: List.filled(chart.marks.size, 0),
    chart,
    largest,
    most_tries: most_tries(grid, patience),
  }

  lake.break_pools(edit rng)
  lake
}

pub fn Lake.puzzle(self) -> Puzzle {
  claim result.grid == @chart.grid and every clue in result.clues { clue.size <= @largest }

  var clues = List<Clue>()
  for spot, size in @numbers {
    if size > 0 { clues.push(Clue { cell: @chart.cell_at(spot), size }) }
  }

  Puzzle { grid: @chart.grid, clues }
}

// What can be done to an island.
pub type Change =
  | move_number  // Write its number in any of its cells.
  | stretch      // Add a cell, if it has room for one.
  | trim         // Sink one of its tips.
  | regrow       // Sink all of it.

// Changes an island near this cell, and grows land again wherever that leaves a pool.
pub fn Lake.change(edit self, change: Change, near: Cell, edit rng: Rng) {
  island = @island_near(@chart.spot_of(near), edit rng)
  match change {
    :move_number => @numbers.swap(@numbered_spot(island), island[rng.below(island.size)])
    :stretch => @stretch(island, edit rng)
    :trim => @trim(island, edit rng)
    :regrow => @sink(island)
  }

  @break_pools(edit rng)
}

fn Lake.stretch(edit self, island: [Int], edit rng: Rng) {
  numbered = @numbered_spot(island)
  if @numbers[numbered] >= @largest { return }
  shore = @shuffled_shore(island, edit rng)
  spot = shore.first_where(each => @can_raise(each, island)) else return
  @chart.marks[spot] = :land
  @numbers[numbered] += 1
}

// A tip touches just one cell of land, so its island stays whole, and it has water beside it.
fn Lake.trim(edit self, island: [Int], edit rng: Rng) {
  tips = island.filter(spot => {
    @numbers[spot] == 0 and @chart.neighbors(spot).count(next => island.has(next)) == 1
  })

  @sink([rng.choice(tips) else return])
  @numbers[@numbered_spot(island)] -= 1
}

fn Lake.break_pools(edit self, edit rng: Rng) {
  for _ in 0..@most_tries {
    var corners = @chart.spots_marked(:water).filter(spot => @is_pool(spot))
    if corners.is_empty() { return }
    rng.shuffle(edit corners)
    for corner in corners {
      // If none of a pool's cells can be raised, the islands around it are in the way.
      if @is_pool(corner) and not @break_pool(corner, edit rng) {
        @sink(@island_near(corner + rng.below(2) + rng.below(2) * @chart.stride(), edit rng))
      }
    }
  }

  fail GaveUp {}
}

fn Lake.is_pool(self, corner: Int) -> Bool {
  @chart.block(corner).all(spot => @chart.marks[spot] is :water)
}

// Raises a cell of the pool, or returns false if the rules allow none. A 1 gives too much away, so
// it's the last resort.
fn Lake.break_pool(edit self, corner: Int, edit rng: Rng) -> Bool {
  var spots = @chart.block(corner)
  rng.shuffle(edit spots)
  for spot in spots {
    if @can_raise(spot, []) {
      if @grow_island(spot, edit rng) > 1 { return true }
      @sink([spot])
    }
  }

  for spot in spots {
    shore = @chart.neighbors(spot).first_where(next => @chart.marks[next] is :land) else continue
    island = @island_at(shore)
    if island.size < @largest and @can_raise(spot, island) {
      @chart.marks[spot] = :land
      @write_number(island + [spot], edit rng)
      return true
    }
  }

  spot = spots.first_where(each => @can_raise(each, [])) else return false
  @chart.marks[spot] = :land
  @write_number([spot], edit rng)
  true
}

// A larger island is seldom solvable as it first grows, so it has to get there a cell at a time.
const largest_new_island = 9

// Grows a new island toward a random size, and returns the size that it had room for.
fn Lake.grow_island(edit self, start: Int, edit rng: Rng) -> Int {
  goal = rng.between(2, min(@largest, largest_new_island))
  var island: List<Int> = [start]
  @chart.marks[start] = :land
  while island.size < goal {
    shore = @shuffled_shore(island, edit rng)
    next = shore.first_where(spot => @is_in_pool(spot) and @can_raise(spot, island)) else break
    @chart.marks[next] = :land
    island.push(next)
  }

  @write_number(island, edit rng)
  island.size
}

fn Lake.shuffled_shore(self, island: [Int], edit rng: Rng) -> List<Int> {
  var shore = island.flat_map(spot => @chart.neighbors(spot))
  shore.retain(spot => @chart.marks[spot] is :water)
  rng.shuffle(edit shore)
  shore
}

fn Lake.is_in_pool(self, spot: Int) -> Bool {
  @chart.corners_around(spot).any(corner => @is_pool(corner))
}

// Whether a cell of water can join this island, without touching another or parting the water.
fn Lake.can_raise(self, spot: Int, island: [Int]) -> Bool {
  @chart.neighbors(spot).all(next => @chart.marks[next] is not :land or island.has(next))
    and @water_flows_around(spot)
}

fn Lake.water_flows_around(self, spot: Int) -> Bool {
  claim terminates

  sides = @chart.neighbors(spot).filter(next => @chart.marks[next] is :water)
  start = sides.first() else return false
  var seen = List.filled(@chart.marks.size, false), queue: List<Int> = [start], done = 0
  seen[spot] = true
  seen[start] = true
  while not sides.all(side => seen[side]) {
    decreases seen.count(is_seen => not is_seen) + queue.size - done

    if done == queue.size { return false }
    for next in @chart.neighbors(queue[done]) {
      if @chart.marks[next] is :water and not seen[next] {
        seen[next] = true
        queue.push(next)
      }
    }

    done += 1
  }

  true
}

fn Lake.write_number(edit self, island: [Int], edit rng: Rng) {
  proved require island.size <= @largest

  for spot in island { @numbers[spot] = 0 }
  @numbers[island[rng.below(island.size)]] = island.size
}

fn Lake.numbered_spot(self, island: [Int]) -> Int {
  island.first_where(spot => @numbers[spot] > 0) else panic("every island has a number")
}

fn Lake.sink(edit self, island: [Int]) {
  for spot in island {
    @chart.marks[spot] = :water
    @numbers[spot] = 0
  }
}

// Wanders from a spot until it comes to land, so nearer islands are likelier to be chosen.
fn Lake.island_near(self, start: Int, edit rng: Rng) -> List<Int> {
  var spot = start
  for _ in 0..@most_tries {
    next = @chart.neighbors(spot)[rng.below(4)]
    if @chart.marks[next] is not :outside { spot = next }
    if @chart.marks[spot] is :land { return @island_at(spot) }
  }

  fail GaveUp {}
}

fn Lake.island_at(self, start: Int) -> List<Int> {
  claim terminates

  var island: List<Int> = [start], done = 0
  while done < island.size {
    decreases @chart.marks.size + 1 - done

    proof pigeonhole_in_range(island[1..], spot => spot, 0, @chart.marks.size)
    for next in @chart.neighbors(island[done]) {
      if @chart.marks[next] is :land { island.push_unique(next) }
    }

    done += 1
  }

  island
}
