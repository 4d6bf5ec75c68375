// Draws a grid, with its numbers and whatever has been settled, as part of an SVG picture.
import markup
import ./grid { Cell }
import ./rules { Puzzle }

pub const cell_size = 36
pub const ink = "#1d2b36"

// The board's top left corner is at the origin.
pub fn blank_board(puzzle: Puzzle) -> Html { "{grid_lines(puzzle)}{numbers(puzzle)}" }

fn grid_lines(puzzle: Puzzle) -> Html {
  (width, height) = (puzzle.grid.width * cell_size, puzzle.grid.height * cell_size)
  var lines = ""
  for row in 1..puzzle.grid.height { lines.add("M0 {row * cell_size}h{width}") }
  for column in 1..puzzle.grid.width { lines.add("M{column * cell_size} 0v{height}") }
  """
    <path d="{lines}" stroke="{ink}" stroke-opacity="0.35"/>
    <rect width="{width}" height="{height}" fill="none" stroke="{ink}" stroke-width="2.5"/>

    """
}

fn numbers(puzzle: Puzzle) -> Html {
  var labels = List<Html>()
  for clue in puzzle.clues {
    (x, y) = (left_of(clue.cell) + cell_size / 2, top_of(clue.cell) + cell_size / 2 + 7)
    labels.push("<text class=\"number\" x=\"{x}\" y=\"{y}\">{clue.size}</text>\n")
  }

  "<g font-size=\"20\" font-weight=\"bold\" text-anchor=\"middle\">\n{labels}</g>\n"
}

fn left_of(cell: Cell) -> Int { cell.column * cell_size }
fn top_of(cell: Cell) -> Int { cell.row * cell_size }
