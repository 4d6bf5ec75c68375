import random
import ./grid { Grid }
import ./lake { Lake }
import ./level_model { Position, model_grade }
import ./model { all_answers, puzzle_drawn }
import ./rules { Clue }
import ./samples { SideUpTo12 }

test "a puzzle whose settled cells break a rule has no answer" {
  drawing = each(
    "... ...",                     // It's all one pool.
    "1.. ... ...",                 // There's a pool.
    "22.... ...... ......",        // Two numbers touch.
    "1. .1",                       // The water is in two parts.
    "3.1..... ..1..... 1......9",  // An island has too little room.
    "5. ..",                       // The numbers add up to more than the grid.
  )
  expect reason_out(puzzle_drawn(drawing)) fails :no_answer
}

test "a puzzle that reasoning can't finish says what's left" {
  expect reason_out(puzzle_drawn("2. ..")) fails :stuck(2, Cell { row: 0, column: 1 })
  expect "{Unsolved.stuck(1200, Cell { row: 0, column: 4 })}"
    == "1200 cells stay unsettled, and the first is at row 1, column 5"
}

fn scattered(grid: Grid, largest: Int, edit rng: random.Rng) -> Puzzle {
  clues = grid.cells().filter_map(cell => {
    if rng.below(6) == 0 { Clue { cell, size: rng.between(1, largest) } } else { none }
  })

  Puzzle { grid, clues }
}

test "on numbers that are scattered at random, trying every shading bears out the verdict" {
  var rng = random.new(1), verdicts = Map<Text, Int>()
  for _ in 0..1500 {
    puzzle = scattered(Grid { width: rng.between(2, 4), height: rng.between(2, 4) }, 5, edit rng)
    answers = all_answers(puzzle)
    verified = reason_out(puzzle) catch e {
      match e {
        :no_answer => expect answers.is_empty()
        :stuck(count, first) => {
          left = Position.start(puzzle).when_stuck(:hard).unsettled()
          expect (count, first) == (left.size, left[0])
        }
      }

      verdicts.increment(if e is :no_answer { "none" } else { "stuck" })
      continue
    }

    expect answers == [Set.of(verified.answer.islands.join([]))]
    expect model_grade(puzzle) == grade_of(puzzle)
    verdicts.increment("solved")
  }

  expect verdicts.size == 3 and verdicts.all((_, count) => count >= 20)
}

test "a puzzle that has an answer is never said to have none" (
  width: SideUpTo12,
  height: SideUpTo12,
  seed: u32,
) {
  var rng = random.new(seed)
  puzzle = Lake.grow(Grid { width, height }, 9, edit rng).puzzle()
  _ = reason_out(puzzle) catch e { expect e is :stuck(_, _) }
}

// One wrong number lets the solver get far before anything gives way.
test "a puzzle with a misprint is solved or refused, and nothing panics" (
  width: SideUpTo12,
  height: SideUpTo12,
  seed: u32,
) {
  var rng = random.new(seed)
  var puzzle = Lake.grow(Grid { width, height }, 5, edit rng).puzzle()
  puzzle.clues[rng.below(puzzle.clues.size)].size = rng.between(1, 20)
  verified = reason_out(puzzle) catch Unsolved(_) { return }
  expect verified.puzzle == puzzle
}
