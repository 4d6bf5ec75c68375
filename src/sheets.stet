// Lays out the SVG sheets.
import markup
import ./board { blank_board, cell_size, finished_board, ink, lettered, snapshot_board }
import ./grid { Cell }
import ./referee { Verified }
import ./rules { Puzzle }
import ./steps { Reason, Step }

const margin = 40
const header_height = 110
const line_height = 22

const instructions = [
  "Shade the water. The cells that you leave are islands.",
  "Each island has one number, which is how many cells it has.",
  "Different islands never share an edge.",
  "The water is all connected, and has no two-by-two block.",
]

// This leaves room for the longest line of text, however narrow the grid is. Only a caption that
// ends in a level can need more.
const least_text_width = 500
const caption_letter_width = 7

// The sheet to hand out, which gives nothing away.
pub fn puzzle_sheet(puzzle: Puzzle, caption: Str) -> Html {
  board_width = puzzle.grid.width * cell_size
  text_width = max(least_text_width, caption.size * caption_letter_width)
  width = max(board_width, text_width) + 2 * margin
  var parts: List<Html> = [placed((width - board_width) / 2, header_height, blank_board(puzzle))]
  var y = header_height + puzzle.grid.height * cell_size + line_height
  for line in instructions {
    y += line_height
    parts.push(centered(width / 2, y, 14, line))
  }

  sheet(width, y + margin, "Islands in One Lake", caption, parts)
}

table explanation(reason: Reason) -> Str {
  :separation    => "Separation: as land, it would join two numbers or make an island too large."
  :reach         => "Reach: no number's island can stretch this far."
  :water_escape  => "Water's escape: as land, it would cut the water in two."
  :island_escape => "Island's escape: as water, it would leave an island too small, or without a number."
  :pool          => "Pool: as water, it would complete a two-by-two block."
  :coast         => "Coast: an island lacks 3 cells at most, and every way to finish it borders this cell."
  :far_pool      => "Far pool: as water, it would leave a two-by-two block that no island can reach."
}

type Panel { heading: Text, board: Html }

// Whether the panel is a snapshot that has this step among its latest, which get their letters.
spec fn Panel.letters(self, verified: Verified, at: Int) -> Bool {
  any start in 0..=at {
    any end in at + 1..=verified.steps.size {
      @board == snapshot_board(verified.puzzle, verified.steps[..start], verified.steps[start..end])
    }
  }
}

// Three snapshots, each a quarter of the steps further on, and then the finished map. The third
// runs on to the last hard step, if that comes later.
fn key_panels(verified: Verified) -> List<Panel> {
  // No coast or far pool step is left out.
  claim every at, step in verified.steps {
    if step.reason is :coast | :far_pool {
      any panel in result { panel.letters(verified, at) }
    }
  }

  first = verified.steps.size.ceil_div(4)
  second = verified.steps.size.ceil_div(2)
  var third = (3 * verified.steps.size).ceil_div(4)
  if verified.steps.find_last_where(step => step.reason.is_hard) is some(last) {
    third = max(third, last + 1)
  }

  [
    snapshot(verified, 0, first),
    snapshot(verified, first, second),
    snapshot(verified, second, third),
    Panel { heading: "The finished map", board: finished_board(verified.puzzle, verified.answer) },
  ]
}

fn snapshot(verified: Verified, start: Int, end: Int) -> Panel {
  claim every at in start..end { result.letters(verified, at) }

  Panel {
    heading: "After {end} of {verified.steps.size} steps",
    board: snapshot_board(verified.puzzle, verified.steps[..start], verified.steps[start..end]),
  }
}

const heading_height = 30
const legend_width = 600

// The answer key: four panels, two by two, above a legend of the reasons.
pub fn key_sheet(verified: Verified, caption: Str) -> Html {
  board_width = verified.puzzle.grid.width * cell_size
  panel_width = max(board_width, legend_width / 2)
  panel_height = heading_height + verified.puzzle.grid.height * cell_size + line_height
  width = 2 * panel_width + 3 * margin
  var parts = List<Html>()
  for at, panel in key_panels(verified) {
    middle = margin + (at % 2) * (panel_width + margin) + panel_width / 2
    top = header_height + (at / 2) * panel_height
    parts.push(centered(middle, top + 18, 17, panel.heading))
    parts.push(placed(middle - board_width / 2, top + heading_height, panel.board))
  }

  legend_top = header_height + 2 * panel_height + line_height
  parts.push(
    centered(
      width / 2,
      legend_top,
      14,
      "In each snapshot, the newly settled cells are darker, and their letters say why.",
    )
  )
  var y = legend_top + 14
  is_hard = verified.steps.any(step => step.reason.is_hard)
  for reason in Reason.all.filter(each => is_hard or not each.is_hard) {
    parts.push(placed((width - legend_width) / 2, y, legend_line(reason)))
    y += cell_size
  }

  sheet(width, y + margin, "Islands in One Lake: the key", caption, parts)
}

fn legend_line(reason: Reason) -> Html {
  sample = lettered(Step { cell: Cell { row: 0, column: 0 }, reason })
  """
    <g transform="scale(0.8)">{sample}</g><text x="{cell_size + 4}" y="19" font-size="14">{explanation(reason)}</text>

    """
}

fn sheet(width: Int, height: Int, title: Str, caption: Str, parts: [Html]) -> Html {
  """
    <svg xmlns="http://www.w3.org/2000/svg" viewBox="0 0 {width} {height}" width="{width}" height="{height}" font-family="Helvetica, Arial, sans-serif" fill="{ink}">
    <title>{title}: {caption}</title>
    <rect width="{width}" height="{height}" fill="#ffffff"/>
    <g font-weight="bold">{centered(width / 2, 54, 26, title)}</g>
    {centered(width / 2, 80, 14, caption)}{parts}</svg>

    """
}

fn placed(x: Int, y: Int, part: Html) -> Html {
  "<g transform=\"translate({x} {y})\">\n{part}</g>\n"
}

fn centered(x: Int, y: Int, size: Int, words: Str) -> Html {
  "<text x=\"{x}\" y=\"{y}\" font-size=\"{size}\" text-anchor=\"middle\">{words}</text>\n"
}
