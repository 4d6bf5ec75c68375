import ./grader { graded_caption }
import ./model { puzzle_drawn }
import ./samples { SideUpTo12, recipe_for }
import ./text { puzzle_text }

fn read_text(text: [u8]) -> Puzzle {
  var reading = Reading.new()
  reading.add(text)
  reading.finish()
}

test "a caption, extra spaces, carriage returns and blank lines at the end are ignored" {
  text = each(
    "2 . .\n. . 1\n",
    "2 . .\n. . 1",
    "  2   . . \r\n. .  1\r\n \r\n\n",
    "3 x 2, easy, 0 stalls\n\n2 . .\n. . 1\n",
    "No. 9\r\n \r\n2 . .\r\n. . 1\r\n",
    "\n\n2 . .\n. . 01\n",
  )
  expect read_text(text) == puzzle_drawn("2.. ..1")
}

test "only dots, and numbers from 1 to 2,500, are cells" {
  word = each("0", "2501", "99999999999999999999", "-1", "+1", "1.", ".1", "..", "x", "1,000", "٣")
  expect read_text("{word} .\n. .\n") fails Malformed { problem: :bad_word, line: 1 }
  expect read_text("caption\n\n. .\n. {word}") fails Malformed { problem: :bad_word, line: 4 }
  expect read_text("2500 .\n. .\n").clues[0].size == 2500
}

test "the first line at fault is named" {
  expect read_text("1 . .\n. . .\n. .\n. . 2\n") fails Malformed { problem: :ragged, line: 3 }
  expect read_text("1 .\n. . .\nx\n") fails Malformed { problem: :ragged, line: 2 }
  expect read_text("1 .\n. .\n\n\n. .\n") fails Malformed { problem: :gap, line: 3 }
  expect read_text("\n1 .\n. .\n") fails Malformed { problem: :gap, line: 1 }
  expect read_text("1\n.\n") fails Malformed { problem: :narrow, line: 1 }
}

test "a first line of just dots, digits and spaces is a row, even if it's a faulty one" {
  (first, problem, line) = each(
    ("9 9\r", Problem.gap, 2),
    ("7.1.2027", :bad_word, 1),
    ("0 .", :bad_word, 1),
    ("...", :bad_word, 1),
    ("2027", :narrow, 1),
  )
  expect read_text("{first}\n\n2 . .\n. . 1\n") fails Malformed { problem, line }
  expect read_text("{first} club\n\n2 . .\n. . 1\n") == puzzle_drawn("2.. ..1")
}

test "a first row with any other character, even an unseen one, is a caption above a blank line" {
  first = each("1 . l", "1\u{a0}. .", "\u{feff}\u{feff}1 . .")
  expect read_text("{first}\n\n2 . .\n. . 1\n") == puzzle_drawn("2.. ..1")
  expect read_text("{first}\n2 . .\n. . 1\n") fails Malformed { problem: :bad_word, line: 1 }
}

test "a grid needs two rows" {
  text = each("", "\n\n\n", "1 . .", "1 . .\n", "caption\n\n1 . .\n")
  expect read_text(text) fails Malformed { problem: :short, line: none }
}

test "a file that ends within a byte-order mark, or just after it, has too few rows" {
  expect read_text("\u{feff}".bytes[..each(1..=3)]) fails Malformed { problem: :short, line: none }
}

fn dots(width: Int, height: Int) -> Text { "{". ".repeat(width)}\n".repeat(height) }

test "a grid may have 2,500 cells, and no more" {
  for (width, height) in [(50, 50), (2, 1250), (1250, 2)] {
    expect read_text(dots(width, height)).grid == Grid { width, height }
  }

  for (width, height, line) in [(41, 61, 61), (2, 1251, 1251), (1251, 2, 2), (9000, 2, 1)] {
    expect read_text(dots(width, height)) fails Malformed { problem: :too_large, line }
  }
}

type ChunkSize = Int where 2 <= it <= 12

test "whatever is printed reads back, wherever the bytes are split" (
  width: SideUpTo12,
  height: SideUpTo12,
  entries: List<CellCount>,
  caption: Text,
  chunk_size: ChunkSize,
) {
  grid = Grid { width, height }
  clues = grid.cells().filter_map(cell => {
    size = try entries.get(cell.row * width + cell.column)
    if size > 0 { Clue { cell, size } } else { none }
  })

  puzzle = Puzzle { grid, clues }
  var reading = Reading.new()
  printout = "Club: {caption.replace("\n", " ")}\n\n{puzzle_text(puzzle)}"
  for chunk in printout.bytes.chunks(chunk_size) { reading.add(chunk) }
  expect reading.finish() == puzzle and read_text(puzzle_text(puzzle)) == puzzle
}

// The grid is read if it fits the caption. Otherwise line 1 is named, with the grid's real size.
fn expect_under(caption: Str, grid: Grid, fits: Bool) {
  puzzle = read_text("{caption}\n\n{dots(grid.width, grid.height)}") catch fault {
    expect not fits and fault.line == 1 and "{fault}".contains(" {grid.width} x {grid.height},")
    return
  }

  expect fits and puzzle.grid == grid
}

test "a caption that the program wrote is read only above a grid of its size" (
  width: SideUpTo12,
  height: SideUpTo12,
) {
  grid = Grid { width, height }
  puzzle = Puzzle { grid, clues: [] }
  for caption in [graded_caption(puzzle), recipe_for(width, height, 1).caption(puzzle)] {
    expect_under(caption, Grid { width: height, height: width }, fits: width == height)
    for side in 2..=13 {
      expect_under(caption, Grid { width: side, height }, fits: side == width)
      expect_under(caption, Grid { width, height: side }, fits: side == height)
    }
  }
}

// The rule for a caption's size, from README.md and NOTES.md. The numbers stay as text, so they may
// be of any length.
fn model_fits(caption: Str, grid: Grid) -> Bool {
  (front, some(_)) = caption.cut(',') else return true
  [width, "x", height] = front.words().list() else return true
  if not (width + height).bytes.all(byte => byte.is_digit()) { return true }
  width == grid.width.zero_pad(width.size) and height == grid.height.zero_pad(height.size)
}

test "whatever is typed over a caption, any size that it then begins with is checked" {
  caption = each("12 x 3, 2 x 2, easy", "  12  x  3 ,")
  piece = each("", " ", "0", "2", "99999999999999999999", "x", "X", ",", ".", "-", "é")
  for start in 0..=caption.size {
    for end in start..=min(start + 3, caption.size) {
      typed = "{caption[..start]}{piece}{caption[end..]}"
      for (width, height) in [(12, 3), (2, 3), (12, 2), (2, 2)] {
        grid = Grid { width, height }
        expect_under(typed, grid, fits: model_fits(typed, grid))
      }
    }
  }
}

test "any other fault in the grid is reported before its size" {
  (rows, fault) = each(
    ("1 .\n. .\n. x\n", Malformed { problem: :bad_word, line: 5 }),
    ("1 .\n. .\n.", Malformed { problem: :ragged, line: 5 }),
    ("1 .\n. .\n\n. .\n", Malformed { problem: :gap, line: 5 }),
    ("1\n.\n", Malformed { problem: :narrow, line: 3 }),
    ("1 .\n", Malformed { problem: :short }),
  )
  expect read_text("9 x 2, easy\n\n{rows}") fails fault
}

// Builds a text from these pieces, one for each pick.
fn text_from(pieces: [Str], picks: [u8]) -> Text {
  picks.map(pick => pieces[pick % pieces.size]).join("")
}

test "no line of dots and digits is skipped, wherever it is and wherever a blank line falls" (
  picks: List<u8>,
) {
  odd_line = text_from([". ", "1 ", ".", "0", "27", " "], picks)
  for odd_at in 0..=3 {
    for blank_at in 0..=4 {
      var lines: List<Text> = ["1 .", ". .", ". 2"]
      lines.insert(odd_at, odd_line)
      lines.insert(blank_at, "")
      puzzle = read_text(lines.join("\n")) catch Malformed(_) { continue }
      expect puzzle.grid.height == lines.count(line => not line.is_blank())
    }
  }
}

test "a damaged file is read or refused" (damage: List<(u8, u8)>) {
  caption = each("caption", "3 x 3, easy")
  var bytes = copy "{caption}\n\n 2  . 250\r\n.  .  1\n. 10 .\n\n".bytes
  for (at, pick) in damage {
    bytes[at % bytes.size] = if pick < 240 { " .019\n".bytes[pick % 6] } else { pick }
  }

  puzzle = read_text(bytes) catch Malformed(_) { return }
  expect puzzle.clues.all(clue => puzzle.grid.has(clue.cell) and 1 <= clue.size <= 2500)
}

type Outcome = accepted(Puzzle) | refused(Malformed)

fn outcome_of(text: Str, chunk_size: Int) -> Outcome {
  var reading = Reading.new()
  {
    for chunk in text.bytes.chunks(chunk_size) { reading.add(chunk) }
    Outcome.accepted(reading.finish())
  } catch fault {
    :refused(fault)
  }
}

// The ways that an editor may save a file without changing how it looks.
type Saving { has_mark: Bool, space: u8, has_returns: Bool }

fn Saving.applied_to(self, text: Str) -> Text {
  mark = if @has_mark { "\u{feff}" } else { "" }
  spaced = text.replace(" ", text_from([" ", "\t", " \t", "\t\t "], [@space]))
  mark + spaced.replace("\n", if @has_returns { "\r\n" } else { "\n" })
}

test "files that look the same are read or refused alike, wherever the bytes are split" (
  saving: Saving,
  picks: List<u8>,
) {
  top = each("", " \n", "\n \n", "1 .\n \n", "Our own\n \n", "2 x 2,\n\n", " 2 x 3 , easy\n \n")
  text = "{top}1 .\n. .\n{text_from([" . 2 \n", " \n", ". ", "x"], picks)}"
  for chunk_size in [1, 2, 3, 1000] {
    expect outcome_of(saving.applied_to(text), chunk_size) == outcome_of(text, 1000)
  }
}

test "only one whole byte-order mark, at the very start, is ignored" {
  (text, line) = each(
    ("\u{feff}\u{feff}1 .\n. .\n", 1),
    (" \u{feff}1 .\n. .\n", 1),
    ("\r\u{feff}1 .\n. .\n", 1),
    ("1 .\u{feff}\n. .\n", 1),
    ("1 .\n\u{feff}. .\n", 2),
    ("\n\n\u{feff}1 .\n. .\n", 3),
  )
  for chunk_size in [1, 3, 4, 1000] {
    expect outcome_of(text, chunk_size) == :refused(Malformed { problem: :bad_word, line })
  }

  for size in 1..=2 {
    expect read_text(concat(["\u{feff}".bytes[..size], "1 .\n. .\n"])) fails Malformed {
      problem: :bad_word,
      line: 1,
    }
  }
}
