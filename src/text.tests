import ./grid { Grid }
import ./model { puzzle_drawn }
import ./rules { Clue }
import ./samples { SideUpTo12 }

expect puzzle_text(puzzle_drawn("2.. ..1")) == "2 . .\n. . 1\n"

test "a two-digit number widens every column" {
  var puzzle = puzzle_drawn("2.. ...")
  puzzle.clues.push(Clue { cell: Cell { row: 1, column: 2 }, size: 12 })
  expect puzzle_text(puzzle) == " 2  .  .\n .  . 12\n"
}

test "the text, read back, has the puzzle's rows and columns, and each number in its cell" (
  width: SideUpTo12,
  height: SideUpTo12,
  sizes: List<u16>,
) {
  grid = Grid { width, height }
  clues = grid.cells().filter_map(cell => {
    size = try sizes.get(cell.row * width + cell.column)
    if size > 0 { Clue { cell, size } } else { none }
  })

  lines = puzzle_text(Puzzle { grid, clues }).lines()
  expect lines.size == height
  var found = List<Clue>()
  for row, line in lines {
    expect line.words().count() == width and line.size == lines[0].size
    for column, word in line.words().list() {
      if word == "." { continue }
      found.push(Clue {
        cell: Cell { row, column },
        size: word.to_int() else panic("not a number"),
      })
    }
  }

  expect found == clues
}
