import ./grader { reason_out }
import ./level_model { model_grade }
import ./model { all_answers, obeys_rules }
import ./samples { SideUpTo4, SideUpTo7, recipe_for }

fn land_of(made: Verified) -> Set<Cell> { Set.of(made.answer.islands.flat_map(island => island)) }

test "trying every shading finds the key's answer, and no other" (
  width: SideUpTo4,
  height: SideUpTo4,
  largest: Largest,
  seed: u64,
) {
  made = make(recipe_for(width, height, seed, largest: largest))
  expect all_answers(made.puzzle) == [land_of(made)]
}

test "a puzzle follows its recipe and the rules" (
  width: SideUpTo7,
  height: SideUpTo7,
  largest: Largest,
  seed: u64,
) {
  grid = Grid { width, height }
  made = make(recipe_for(width, height, seed, largest: largest))
  expect made.puzzle.grid == grid and made.puzzle.clues.all(clue => clue.size <= largest)
  expect obeys_rules(made.puzzle, land_of(made))
}

test "the seed decides the puzzle" {
  recipe = recipe_for(7, 7, 1)
  expect make(recipe).puzzle == make(recipe).puzzle
  expect make(recipe).puzzle != make(Recipe { ..recipe, seed: 2 }).puzzle
}

test "with little patience, the search gives up or finds its usual puzzle" {
  var given_up = 0
  for seed in 0..20 {
    recipe = recipe_for(5, 5, u64(seed))
    hurried = make(recipe, patience: 3) catch GaveUp(_) {
      given_up += 1
      continue
    }

    expect hurried.puzzle == make(recipe).puzzle
  }

  expect 0 < given_up < 20
}

test "a draft that's still unsolved when the tries run out is given up" {
  var rng = random.new(1)
  var draft = Draft.of(Lake.grow(Grid { width: 10, height: 10 }, 9, edit rng))
  expect make_solvable(edit draft, edit rng, tries: 1) fails GaveUp {}
  expect "{GaveUp {}}".ends_with("try another seed")
}

// The grids are those that needed the most tries for each cell: to be solved, and to lose their
// pools.
test "a twentieth of the usual patience is enough" {
  (width, height, largest) = each((5, 5, 9), (2, 30, 2))
  for seed in 0..30 {
    recipe = recipe_for(width, height, u64(seed), largest: largest)
    expect make(recipe, patience: usual_patience / 20) succeeds
  }
}

test "polishing gives a puzzle large islands, few 1s and some harder deductions" {
  var large = 0, ones = 0, insights = 0
  for seed in 0..5 {
    puzzle = make(recipe_for(10, 10, u64(seed))).puzzle
    large += puzzle.clues.count(clue => clue.size >= 6)
    ones += puzzle.clues.count(clue => clue.size == 1)
    insights += solve(puzzle, :medium).insights
  }

  expect large >= 5 and ones <= 10 and insights >= 25
}

// Being solved from the numbers alone, it takes the same steps, and so has the same key.
test "a puzzle is at just the level asked for, by the model and when it's graded" {
  (level, (side, least)) = (each(Level.all), each((5, 1), (7, 1), (8, 2)))
  for seed in 0..3 {
    recipe = recipe_for(side, side, u64(seed), level)
    made = make(recipe)
    grade = model_grade(made.puzzle) else panic("the model can't finish it")
    expect grade.level == level and (level is :easy or grade.stalls >= least)
    expect recipe.caption(made.puzzle).ends_with("seed {seed}, {grade.words()}")
    expect made.steps.any(step => step.reason.is_hard) == (level is :hard)
    expect reason_out(made.puzzle).steps == made.steps
  }
}

test "a small puzzle of any level has one answer, or is given up" (
  width: SideUpTo4,
  height: SideUpTo4,
  largest: Largest,
  level: Level,
  seed: u64,
) {
  recipe = recipe_for(width, height, seed, level, largest)
  made = make(recipe, patience: 50) catch GaveUp(_) { return }
  expect all_answers(made.puzzle) == [land_of(made)] and model_grade(made.puzzle)?.level == level
}

test "a level that can't be had is given up, and no other takes its place" {
  (side, largest, level) = each((2, 9, Level.hard), (6, 2, :medium))
  recipe = recipe_for(side, side, 1, level, largest)
  expect make(recipe) fails GaveUp {}
}

test "a tenth of the usual patience is enough for a level" {
  level = each(Level.all)
  for seed in 0..4 {
    recipe = recipe_for(10, 10, u64(seed), level)
    expect make(recipe, patience: usual_patience / 10) succeeds
  }
}
