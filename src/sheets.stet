// Lays out the SVG sheets.
import markup
import ./board { blank_board, cell_size, ink }
import ./rules { Puzzle }

const margin = 40
const header_height = 110
const line_height = 22

const instructions = [
  "Shade the water. The cells that you leave are islands.",
  "Each island has one number, which is how many cells it has.",
  "Different islands never share an edge.",
  "The water is all connected, and has no two-by-two block.",
]

// This leaves room for the longest line of text, however narrow the grid is.
const least_text_width = 500

// The sheet to hand out, which gives nothing away.
pub fn puzzle_sheet(puzzle: Puzzle, caption: Str) -> Html {
  board_width = puzzle.grid.width * cell_size
  width = max(board_width, least_text_width) + 2 * margin
  var parts: List<Html> = [placed((width - board_width) / 2, header_height, blank_board(puzzle))]
  var y = header_height + puzzle.grid.height * cell_size + line_height
  for line in instructions {
    y += line_height
    parts.push(centered(width / 2, y, 14, line))
  }

  sheet(width, y + margin, "Islands in One Lake", caption, parts)
}

fn sheet(width: Int, height: Int, title: Str, caption: Str, parts: [Html]) -> Html {
  """
    <svg xmlns="http://www.w3.org/2000/svg" viewBox="0 0 {width} {height}" width="{width}" height="{height}" font-family="Helvetica, Arial, sans-serif" fill="{ink}">
    <title>{title}: {caption}</title>
    <rect width="{width}" height="{height}" fill="#ffffff"/>
    <g font-weight="bold">{centered(width / 2, 54, 26, title)}</g>
    {centered(width / 2, 80, 14, caption)}{parts}</svg>

    """
}

fn placed(x: Int, y: Int, part: Html) -> Html {
  "<g transform=\"translate({x} {y})\">\n{part}</g>\n"
}

fn centered(x: Int, y: Int, size: Int, words: Str) -> Html {
  "<text x=\"{x}\" y=\"{y}\" font-size=\"{size}\" text-anchor=\"middle\">{words}</text>\n"
}
