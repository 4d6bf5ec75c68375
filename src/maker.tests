import ./model { all_answers, obeys_rules }

fn land_of(made: Verified) -> Set<Cell> { Set.of(made.answer.islands.flat_map(island => island)) }

type TinySide = Int where 2 <= it <= 4
type SmallSide = Int where 2 <= it <= 7

test "trying every shading finds the key's answer, and no other" (
  width: TinySide,
  height: TinySide,
  largest: Largest,
  seed: u64,
) {
  made = make(Recipe { grid: Grid { width, height }, largest, seed })
  expect all_answers(made.puzzle) == [land_of(made)]
}

test "a puzzle follows its recipe and the rules" (
  width: SmallSide,
  height: SmallSide,
  largest: Largest,
  seed: u64,
) {
  grid = Grid { width, height }
  made = make(Recipe { grid, largest, seed })
  expect made.puzzle.grid == grid and made.puzzle.clues.all(clue => clue.size <= largest)
  expect obeys_rules(made.puzzle, land_of(made))
}

test "the seed decides the puzzle" {
  recipe = Recipe { grid: Grid { width: 7, height: 7 }, largest: 9, seed: 1 }
  expect make(recipe).puzzle == make(recipe).puzzle
  expect make(recipe).puzzle != make(Recipe { ..recipe, seed: 2 }).puzzle
}

test "with little patience, the search gives up or finds its usual puzzle" {
  var given_up = 0
  for seed in 0..20 {
    recipe = Recipe { grid: Grid { width: 5, height: 5 }, largest: 9, seed: u64(seed) }
    hurried = make(recipe, patience: 3) catch GaveUp(_) {
      given_up += 1
      continue
    }

    expect hurried.puzzle == make(recipe).puzzle
  }

  expect 0 < given_up < 20
}

test "a draft that's still unsolved when the tries run out is given up" {
  var rng = random.new(1)
  var draft = Draft.of(Lake.grow(Grid { width: 10, height: 10 }, 9, edit rng))
  expect make_solvable(edit draft, edit rng, tries: 1) fails GaveUp {}
  expect "{GaveUp {}}".ends_with("try another seed")
}

// The grids are those that needed the most tries for each cell: to be solved, and to lose their
// pools.
test "a twentieth of the usual patience is enough" {
  (width, height, largest) = each((5, 5, 9), (2, 30, 2))
  for seed in 0..30 {
    recipe = Recipe { grid: Grid { width, height }, largest, seed: u64(seed) }
    expect make(recipe, patience: usual_patience / 20) succeeds
  }
}

test "polishing gives a puzzle large islands, few 1s and some harder deductions" {
  var large = 0, ones = 0, insights = 0
  for seed in 0..5 {
    puzzle =
      make(Recipe { grid: Grid { width: 10, height: 10 }, largest: 9, seed: u64(seed) }).puzzle
    large += puzzle.clues.count(clue => clue.size >= 6)
    ones += puzzle.clues.count(clue => clue.size == 1)
    insights += solve(puzzle, :medium).insights
  }

  expect large >= 5 and ones <= 10 and insights >= 25
}
