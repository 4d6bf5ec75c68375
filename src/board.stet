// Draws a grid, with its numbers and whatever has been settled, as part of an SVG picture.
import markup
import ./grid { Cell }
import ./rules { Answer, Puzzle }
import ./steps { Reason, Step }

pub const cell_size = 36
pub const ink = "#1d2b36"

// The board's top left corner is at the origin.
pub fn blank_board(puzzle: Puzzle) -> Html { "{grid_lines(puzzle)}{numbers(puzzle)}" }

// A shade's name is its class in the picture.
table Shade | color: Str {
  water     | "#64a7d8"
  land      | "#eecb7d"
  old_water | "#bcd9ee"
  old_land  | "#f6e6bf"
}

// The letter that stands for a reason.
pub table letter(reason: Reason) -> Str {
  :separation    => "s"
  :reach         => "r"
  :water_escape  => "w"
  :island_escape => "i"
  :pool          => "p"
  :coast         => "c"
  :far_pool      => "f"
}

// Shows a solve in progress. The earlier steps are pale, and the latest show their reasons.
pub fn snapshot_board(puzzle: Puzzle, earlier: [Step], latest: [Step]) -> Html {
  var parts = puzzle.clues.map(clue => shaded(clue.cell, :old_land))
  for step in earlier {
    parts.push(shaded(step.cell, if step.reason.makes_land { :old_land } else { :old_water }))
  }

  for step in latest { parts.push(lettered(step)) }
  "{parts}{blank_board(puzzle)}"
}

pub fn finished_board(puzzle: Puzzle, answer: Answer) -> Html {
  land = answer.islands.flat_map(island => island).map(cell => shaded(cell, :land))
  water = answer.water.map(cell => shaded(cell, :water))
  "{land}{water}{outline(answer)}{blank_board(puzzle)}"
}

// Draws a step's cell, with the letter of its reason.
pub fn lettered(step: Step) -> Html {
  (x, y) = (left_of(step.cell) + cell_size / 2, top_of(step.cell) + cell_size / 2 + 5)
  square = shaded(step.cell, if step.reason.makes_land { :land } else { :water })
  """
    {square}<text class="reason" x="{x}" y="{y}" font-size="16" font-style="italic" text-anchor="middle">{letter(step.reason)}</text>

    """
}

fn shaded(cell: Cell, shade: Shade) -> Html {
  """
    <rect class="{shade.name}" x="{left_of(cell)}" y="{top_of(cell)}" width="{cell_size}" height="{cell_size}" fill="{shade.color}"/>

    """
}

// The islands' outline keeps them clear when the key is printed in gray.
fn outline(answer: Answer) -> Html {
  water = Set.of(answer.water)
  var lines = ""
  for cell in answer.islands.flat_map(island => island) {
    for next in cell.neighbors().filter(each => water.has(each)) {
      (x, y) = (max(left_of(cell), left_of(next)), max(top_of(cell), top_of(next)))
      lines.add("M{x} {y}{if next.row == cell.row { "v" } else { "h" }}{cell_size}")
    }
  }

  "<path d=\"{lines}\" stroke=\"{ink}\" stroke-width=\"2\" stroke-linecap=\"round\"/>\n"
}

fn grid_lines(puzzle: Puzzle) -> Html {
  (width, height) = (puzzle.grid.width * cell_size, puzzle.grid.height * cell_size)
  var lines = ""
  for row in 1..puzzle.grid.height { lines.add("M0 {row * cell_size}h{width}") }
  for column in 1..puzzle.grid.width { lines.add("M{column * cell_size} 0v{height}") }
  """
    <path d="{lines}" stroke="{ink}" stroke-opacity="0.35"/>
    <rect width="{width}" height="{height}" fill="none" stroke="{ink}" stroke-width="2.5"/>

    """
}

fn numbers(puzzle: Puzzle) -> Html {
  var labels = List<Html>()
  for clue in puzzle.clues {
    (x, y) = (left_of(clue.cell) + cell_size / 2, top_of(clue.cell) + cell_size / 2 + 7)
    if clue.size < 1000 {
      labels.push("<text class=\"number\" x=\"{x}\" y=\"{y}\">{clue.size}</text>\n")
    } else {
      // Four digits would spill out of the cell at the usual size.
      labels.push(
        "<text class=\"number\" x=\"{x}\" y=\"{y - 2}\" font-size=\"14\">{clue.size}</text>\n"
      )
    }
  }

  "<g font-size=\"20\" font-weight=\"bold\" text-anchor=\"middle\">\n{labels}</g>\n"
}

fn left_of(cell: Cell) -> Int { cell.column * cell_size }
fn top_of(cell: Cell) -> Int { cell.row * cell_size }
