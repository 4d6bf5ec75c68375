// Reads a puzzle that's written as the program prints one. It takes the bytes as they come, and
// keeps no more than a grid's worth, so a file of any size is safe.
must only panic explicitly

import ./caption { Caption }
import ./cleaner { Cleaner }
import ./digits { CellCount, with_digit }
import ./grid { Cell, Grid, Side, most_cells }
import ./rules { Clue, Puzzle }

pub type Problem = bad_word | ragged | gap | narrow | short | too_large | wrong_size(actual: Grid)

pub Problem is Shown {
  fn text(self) -> LogLine {
    match self {
      :bad_word => "expected dots and numbers from 1 to 2,500, with spaces between"
      :ragged => "this row isn't as long as the first"
      :gap => "there's a blank line before the end of the grid"
      :narrow => "a row needs at least 2 cells"
      :short => "a grid needs at least 2 rows"
      :too_large => "a grid can have at most 2,500 cells"
      :wrong_size(Grid { width, height }) =>
        "the grid is {width} x {height}, but the caption gives another size"
    }
  }
}

// Lines count from 1. There's none if no one line is at fault.
pub data Malformed { problem: Problem, line: Int? = none }

pub Malformed is Shown {
  fn text(self) -> LogLine {
    if @line is some(line) { "line {line}: {@problem}" } else { "{@problem}" }
  }
}

type Word = not_begun | dot | number(CellCount)

// A line keeps its problem until it's known to be a row, since it may turn out to be a caption.
type Line {
  entries: List<CellCount> = [],  // with 0 for a dot
  word: Word = :not_begun,
  problem: Problem? = none,
}

fn Line.add(edit self, byte: u8) {
  if @problem is not none { return }
  if byte == ' ' { return @end_word() }
  if @word.followed_by(byte) is some(word) { @word = word } else { @problem = :bad_word }
}

fn Word.followed_by(self, byte: u8) -> Word? {
  match self {
    :not_begun if byte == '.' => :dot
    :not_begun => :number(try with_digit(0, byte))
    :number(start) => :number(try with_digit(start, byte))
    :dot => none
  }
}

fn Line.end_word(edit self) {
  match replace(edit @word, :not_begun) {
    :not_begun => {}
    :dot => @entries.push(0)
    :number(0) => @problem = :bad_word
    :number(size) => @entries.push(size)
  }

  if @entries.size > most_cells { @problem = :too_large }
}

fn Line.is_blank(self) -> Bool { @entries.is_empty() and @problem is none }

// Line 1 is a caption if it has prose or is blank, and line 2 is blank. Otherwise it's a row.
type Stage =
  | first_line(Caption)
  | second_line(Caption, as_row: Line)  // Line 1 is kept both ways, until this one ends.
  | rows(Caption?)

pub type Reading {
  cleaner: Cleaner = Cleaner.new(),
  stage: Stage = :first_line(Caption.new()),
  line: Line = Line {},
  line_number: Int = 1,
  rows: List<List<CellCount>> = [],
  first_blank: Int? = none,
}

pub fn Reading.new() -> Reading { Reading {} }

pub fn Reading.add(edit self, chunk: [u8]) {
  text = @cleaner.clean(chunk)
  if edit @stage is :first_line(caption) { caption.add(text.cut('\n').0) }
  for byte in text {
    if byte == '\n' { @end_line() } else { @line.add(byte) }
  }
}

fn Reading.end_line(edit self) {
  var line = replace(edit @line, Line {})
  line.end_word()
  match @stage {
    :first_line(caption) if caption.has_prose or line.is_blank() =>
      @stage = :second_line(caption, line)
    :first_line(_) => {
      @add_row(line, 1)
      @stage = :rows(none)
    }
    :second_line(caption, _) if line.is_blank() => @stage = :rows(caption)
    :second_line(_, first) => {
      @add_row(first, 1)
      @add_row(line, 2)
      @stage = :rows(none)
    }
    :rows(_) => @add_row(line, @line_number)
  }

  @line_number += 1
}

fn Reading.add_row(edit self, row: Line, line: Int) {
  if row.is_blank() {
    @first_blank = @first_blank else line
    return
  }

  if @first_blank is some(blank) { fail Malformed { problem: :gap, line: blank } }
  if row.problem is some(problem) { fail Malformed { problem, line } }
  width = row.entries.size
  if @rows.first() is some(first) and first.size != width {
    fail Malformed { problem: :ragged, line }
  }

  if width < 2 { fail Malformed { problem: :narrow, line } }
  if @rows.size >= most_cells / width { fail Malformed { problem: :too_large, line } }
  @rows.push(row.entries)
}

pub fn Reading.finish(take self) -> Puzzle {
  var reading = self
  reading.end_line()
  rows = reading.rows
  if rows.size < 2 { fail Malformed { problem: :short } }
  grid = Grid { width: side_of(rows[0].size), height: side_of(rows.size) }
  if reading.stage is :rows(some(caption)) and not caption.allows(grid) {
    fail Malformed { problem: :wrong_size(grid), line: 1 }
  }

  var clues = List<Clue>()
  for row, entries in rows {
    for column, size in entries {
      if size > 0 { clues.push(Clue { cell: Cell { row, column }, size }) }
    }
  }

  Puzzle { grid, clues }
}

fn side_of(cells: Int) -> Side {
  Side.of(cells) else panic("each row was checked as it was added")
}
