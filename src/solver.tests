import random
import ./grid { Grid }
import ./lake { Lake }
import ./model { all_answers, puzzle_drawn }

// Draws the solver's marks, as the model's drawings are.
fn solved(drawing: Str) -> Text {
  var rows = drawing.words().map(row => copy row.bytes)
  for step in solve(puzzle_drawn(drawing)).steps {
    rows[step.cell.row][step.cell.column] = if step.reason.makes_land { 'o' } else { '#' }
  }

  rows.map(row => row.utf8_lossy()).join(" ")
}

fn reason_at(drawing: Str, row: Int, column: Int) -> Reason? {
  solve(puzzle_drawn(drawing)).steps.first_where(step => step.cell == Cell { row, column })?.reason
}

test "water separates two numbers, and surrounds a finished island" {
  expect reason_at("2.2 ... ...", 0, 1) == :separation
  expect reason_at("... .1. ...", 0, 1) == :separation
}

test "an island leaves by its only exit" { expect reason_at("2.2 ... ...", 1, 0) == :island_escape }

test "the last cell of a would-be pool is land" {
  expect reason_at("..1. 1... ...3 .1.. ....", 2, 2) == :pool
}

test "a puzzle with two answers is left unfinished" {
  expect all_answers(puzzle_drawn("2. ..")).size == 2
  expect solved("2. ..").starts_with("2. .")
}

type TinySide = Int where 2 <= it <= 4

test "each step holds in every answer, and each cell is settled once or left" (
  width: TinySide,
  height: TinySide,
  seed: u32,
) {
  var rng = random.new(seed)
  puzzle = Lake.grow(Grid { width, height }, 5, edit rng).puzzle()
  attempt = solve(puzzle)
  answers = all_answers(puzzle)
  expect answers.size > 0
  for land in answers {
    expect attempt.steps.all(step => land.has(step.cell) == step.reason.makes_land)
  }

  cells =
    attempt.steps.map(step => step.cell) + attempt.unsettled + puzzle.clues.map(clue => clue.cell)
  expect cells.size == width * height and Set.of(cells) == Set.of(puzzle.grid.cells())
}
