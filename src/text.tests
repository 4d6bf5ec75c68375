import ./model { puzzle_drawn }
import ./rules { Clue }

expect puzzle_text(puzzle_drawn("2.. ..1")) == "2 . .\n. . 1\n"

test "a two-digit number widens every column" {
  var puzzle = puzzle_drawn("2.. ...")
  puzzle.clues.push(Clue { cell: Cell { row: 1, column: 2 }, size: 12 })
  expect puzzle_text(puzzle) == " 2  .  .\n .  . 12\n"
}
