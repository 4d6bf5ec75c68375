// A grid of marks that's laid out for speed, for the search's inner loops.
import ./grid { Cell, Grid }

pub type Mark = unknown | land | water | outside

// A *spot* is a cell's position in `marks`. A border of :outside surrounds the grid, so that each
// of its cells has all eight of its neighbors.
pub data Chart { grid: Grid, marks: List<Mark> }

pub fn Chart.filled(grid: Grid, mark: Mark) -> Chart {
  var chart = Chart { grid, marks: List.filled((grid.width + 2) * (grid.height + 2), Mark.outside) }
  for row in 0..grid.height {
    for column in 0..grid.width { chart.marks[chart.spot_of(Cell { row, column })] = mark }
  }

  chart
}

// How far a spot is from the one below it.
pub fn Chart.stride(self) -> Int { @grid.width + 2 }

pub fn Chart.spot_of(self, cell: Cell) -> Int { (cell.row + 1) * @stride() + cell.column + 1 }

pub fn Chart.cell_at(self, spot: Int) -> Cell {
  Cell { row: spot / @stride() - 1, column: spot % @stride() - 1 }
}

pub fn Chart.neighbors(self, spot: Int) -> [Int; 4] {
  [spot - @stride(), spot - 1, spot + 1, spot + @stride()]
}

// Returns the two-by-two block that has this spot at its top left.
pub fn Chart.block(self, spot: Int) -> [Int; 4] {
  [spot, spot + 1, spot + @stride(), spot + @stride() + 1]
}

// Returns the top left corners of the four blocks that this spot is in.
pub fn Chart.corners_around(self, spot: Int) -> [Int; 4] { @block(spot - @stride() - 1) }

pub spec fn Chart.has_marked(self, spots: [Int], mark: Mark) -> Bool {
  every spot in spots { 0 <= spot < @marks.size and @marks[spot] == mark }
}

pub fn Chart.spots_marked(self, mark: Mark) -> List<Int> {
  claim @has_marked(result, mark)

  var spots = List<Int>()
  for spot, each in @marks {
    if each == mark { spots.push(spot) }
  }

  spots
}
