import ./model { all_answers, obeys_rules }

fn land_of(made: Verified) -> Set<Cell> { Set.of(made.answer.islands.flat_map(island => island)) }

type TinySide = Int where 2 <= it <= 4
type SmallSide = Int where 2 <= it <= 7

test "trying every shading finds the key's answer, and no other" (
  width: TinySide,
  height: TinySide,
  largest: Largest,
  seed: u64,
) {
  made = make(Recipe { grid: Grid { width, height }, largest, seed })
  expect all_answers(made.puzzle) == [land_of(made)]
}

test "a puzzle follows its recipe and the rules" (
  width: SmallSide,
  height: SmallSide,
  largest: Largest,
  seed: u64,
) {
  grid = Grid { width, height }
  made = make(Recipe { grid, largest, seed })
  expect made.puzzle.grid == grid and made.puzzle.clues.all(clue => clue.size <= largest)
  expect obeys_rules(made.puzzle, land_of(made))
}

test "the seed decides the puzzle" {
  recipe = Recipe { grid: Grid { width: 7, height: 7 }, largest: 9, seed: 1 }
  expect make(recipe).puzzle == make(recipe).puzzle
  expect make(recipe).puzzle != make(Recipe { ..recipe, seed: 2 }).puzzle
}
