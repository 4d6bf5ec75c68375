// Cells, and the rectangle that they lie in.

// Rows and columns count from 0, at the top left.
pub data Cell { row: Int, column: Int }

// Returns the four cells that share an edge with this one. They may be outside the grid.
pub fn Cell.neighbors(self) -> [Cell; 4] {
  [@moved(-1, 0), @moved(0, -1), @moved(0, 1), @moved(1, 0)]
}

// Returns the two-by-two block that has this cell at its top left.
pub fn Cell.block(self) -> [Cell; 4] { [self, @moved(0, 1), @moved(1, 0), @moved(1, 1)] }

pub fn Cell.moved(self, down: Int, right: Int) -> Cell {
  Cell { row: @row + down, column: @column + right }
}

// The most cells that the command accepts. This many can take a quarter of an hour, and the time
// grows faster than their square.
pub const most_cells = 2500

// A narrower grid has no two-by-two block, and so needs no islands.
pub type Side = Int where 2 <= it <= most_cells / 2

pub data Grid { width: Side, height: Side }

pub fn Grid.has(self, cell: Cell) -> Bool { 0 <= cell.row < @height and 0 <= cell.column < @width }

// Lists the cells in reading order.
pub fn Grid.cells(self) -> List<Cell> {
  claim every cell: Cell { result.has(cell) == @has(cell) }

  var cells = List<Cell>()
  for row in 0..@height {
    for column in 0..@width { cells.push(Cell { row, column }) }
  }

  cells
}
