import random
import ./grid { Grid }
import ./lake { Lake }
import ./level_model { Position, model_grade }
import ./maker { make }
import ./model { all_answers, cells_drawn, puzzle_drawn }
import ./samples { SideUpTo4, SideUpTo6, recipe_for }

// Draws the solver's marks, as the model's drawings are.
fn marks_when_stuck(drawing: Str) -> Text {
  var rows = drawing.words().map(row => copy row.bytes)
  for step in solve(puzzle_drawn(drawing), :medium).steps {
    rows[step.cell.row][step.cell.column] = if step.reason.makes_land { 'o' } else { '#' }
  }

  rows.map(row => row.utf8_lossy()).join(" ")
}

fn reason_at(drawing: Str, row: Int, column: Int) -> Reason? {
  solve(puzzle_drawn(drawing), :medium).steps
    .first_where(step => step.cell == Cell { row, column })?.reason
}

test "water separates two numbers, and surrounds a finished island" {
  expect reason_at("2.2 ... ...", 0, 1) == :separation
  expect reason_at("... .1. ...", 0, 1) == :separation
}

test "an island leaves by its only exit" { expect reason_at("2.2 ... ...", 1, 0) == :island_escape }

test "the last cell of a would-be pool is land" {
  expect reason_at("..1. 1... ...3 .1.. ....", 2, 2) == :pool
}

test "water takes the only route to the rest of the water" {
  expect reason_at("2.2 ... ...", 2, 1) == :water_escape
  expect reason_at("1.. ... ..3", 1, 1) == :water_escape
}

test "a cell that no island can stretch to is water" {
  expect reason_at("3.. ... ...", 2, 2) == :reach
  expect reason_at("3.. ... ...", 1, 1) == :pool
}

fn solver_drawn(drawing: Str) -> Solver {
  var solver = Solver.new(puzzle_drawn(drawing))
  for cell in cells_drawn(drawing, byte => byte is '#' | 'o') {
    solver.mark(solver.chart.spot_of(cell), drawing.words().list()[cell.row][cell.column] == 'o')
  }

  solver
}

fn bridges_in(drawing: Str) -> List<(Int, Int)> {
  solver = solver_drawn(drawing)
  var survey = Survey.of(solver)
  survey.bridges(solver)
    .map(spot => solver.chart.cell_at(spot))
    .map(cell => (cell.row, cell.column))
}

test "an island with two exits takes the cells that it has too little room without" {
  expect bridges_in(".4.... ###...") == [(0, 2), (0, 3)]
  expect bridges_in(".2.... ###...") == []
}

test "an island takes the only route that's short enough to land that nobody else can reach" {
  expect bridges_in("..... 4.o.. .....") == [(1, 1)]
  expect bridges_in("..... 5.o.. .....") == []
  expect bridges_in("..... 3.o.3 .....") == []
}

fn coasts_in(drawing: Str) -> List<(Int, Int)> {
  solver = solver_drawn(drawing)
  Survey.of(solver)
    .coasts(solver)
    .map(spot => solver.chart.cell_at(spot))
    .map(cell => (cell.row, cell.column))
}

test "a cell is on the coast if every way to finish an island lies beside it" {
  expect coasts_in("2.. ...") == [(1, 1)]
  expect coasts_in(".2. ...") == []
  expect coasts_in("4....... ########") == [(0, 4)]
  expect coasts_in("5....... ########") == []  // It lacks four cells.
  expect coasts_in("5o...... ########") == [(0, 5)]
}

test "a way takes in the land that it touches, and keeps clear of other numbers" {
  expect coasts_in(".2.o .... ....") == [(0, 2), (1, 0)]
  expect coasts_in(".2.9 .... ....") == [(1, 0)]
  expect coasts_in("3.o. .#.. ##..") == [(0, 3), (1, 0), (1, 2)]
}

fn far_pools_in(drawing: Str) -> List<(Int, Int)> {
  solver = solver_drawn(drawing)
  var survey = Survey.of(solver)
  survey.far_pools(solver)
    .map(spot => solver.chart.cell_at(spot))
    .map(cell => (cell.row, cell.column))
}

test "a cell is land if a block needs it, or needs an island to pass through it" {
  expect far_pools_in("3... ....") == [(0, 1), (0, 2)]
  expect far_pools_in("4.... .....") == [(0, 1), (0, 2), (0, 3)]
  expect far_pools_in("4... ....") == []
  expect far_pools_in("3... ...2") == []
}

test "a puzzle with two answers is left unfinished" {
  expect all_answers(puzzle_drawn("2. ..")).size == 2
  expect marks_when_stuck("2. ..") == "2. .#"
}

test "each step holds in every answer, and each cell is settled once or left" (
  width: SideUpTo4,
  height: SideUpTo4,
  level: Level,
  seed: u32,
) {
  var rng = random.new(seed)
  puzzle = Lake.grow(Grid { width, height }, 5, edit rng).puzzle()
  attempt = solve(puzzle, level)
  answers = all_answers(puzzle)
  expect answers.size > 0
  for land in answers {
    expect attempt.steps.all(step => land.has(step.cell) == step.reason.makes_land)
  }

  cells =
    attempt.steps.map(step => step.cell) + attempt.unsettled + puzzle.clues.map(clue => clue.cell)
  expect cells.size == width * height and Set.of(cells) == Set.of(puzzle.grid.cells())
}

const easy_puzzle = ".5.... .....4 ...... .2.2.. 3..... ......"
const medium_puzzle = "....... ..4.... ....... ....2.. ......3 6....4. ......."
const hard_puzzle = "..5... ...... .3.3.. ...... ...... ...2.."

const harder_puzzle = ".......... .5....3... ...2...3.. .......... .2........ "
  + "..5...3... .......3.. ..3......5 5....2.... ...2......"

test "a puzzle's grade is the lowest level that finishes it" {
  for (drawing, words) in [
    (easy_puzzle, "easy, 0 stalls"),
    (medium_puzzle, "medium, 1 stall"),
    (hard_puzzle, "hard, 1 stall"),
    (harder_puzzle, "hard, 5 stalls"),
  ] {
    puzzle = puzzle_drawn(drawing)
    attempt = solve(puzzle, :hard)
    expect attempt.grade.words() == words and model_grade(puzzle) == attempt.grade
    for level in Level.all {
      expect solve(puzzle, level).unsettled.is_empty() == (Int(level) >= Int(attempt.grade.level))
    }
  }
}

test "each level gets stuck just where the model does" (
  width: SideUpTo6,
  height: SideUpTo6,
  level: Level,
  seed: u32,
) {
  var rng = random.new(seed)
  puzzle = Lake.grow(Grid { width, height }, 9, edit rng).puzzle()
  expect solve(puzzle, level).unsettled == Position.start(puzzle).when_stuck(level).unsettled()
}

test "the level and the stalls are the model's" {
  var grades = Set<Grade>()
  for seed in 0..20 {
    puzzle = make(recipe_for(6, 6, u64(seed))).puzzle
    grade = solve(puzzle, :medium).grade
    expect model_grade(puzzle) == grade
    grades.add(grade)
  }

  expect grades.size >= 3
}
