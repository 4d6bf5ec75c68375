// Searches for a puzzle that the solver can finish.
import random { Rng }
import ./grid { Cell, Grid }
import ./lake { Change, Lake, Largest }
import ./referee { Verified, verify }
import ./rules { Puzzle }
import ./solver { Attempt, solve }

// All that decides which puzzle is made.
pub data Recipe { grid: Grid, largest: Largest, seed: u64 }

pub fn Recipe.caption(self) -> Text {
  "{@grid.width} x {@grid.height}, islands up to {@largest}, seed {@seed}"
}

// It uses no clock, file or outside source of chance, so a recipe always gives the same puzzle.
pub fn make(recipe: Recipe) -> Verified uses nothing {
  claim result.puzzle.grid == recipe.grid
  claim every clue in result.puzzle.clues { clue.size <= recipe.largest }

  var rng = random.new(recipe.seed)
  var draft = Draft.of(Lake.grow(recipe.grid, recipe.largest, edit rng))
  make_solvable(edit draft, edit rng)
  polish(edit draft, edit rng)
  verify(draft.lake.puzzle(), draft.attempt.steps) else panic("the solver took an unforced step")
}

// A lake, and how far the solver gets with its numbers.
type Draft { lake: Lake, attempt: Attempt }

fn Draft.of(take lake: Lake) -> Draft { Draft { attempt: solve(lake.puzzle()), lake } }

// Moving a number is the commonest change, but some maps can't be solved wherever their numbers go.
const changes = [Change.move_number, :move_number, :stretch, :trim, :regrow]

fn changed(lake: Lake, near: Cell, edit rng: Rng) -> Lake {
  claim result.limits() == lake.limits()

  var next = copy lake
  next.change(changes[rng.below(changes.size)], near, edit rng)
  next
}

// Returns how much worse a change may make things and still be kept. It's usually little, and now
// and then enough to back out of a dead end.
fn slack(edit rng: Rng) -> Int {
  var amount = 0
  while rng.below(3) > 0 { amount += 1 }
  amount
}

// Changes islands where the solver is stuck, until it isn't.
fn make_solvable(edit draft: Draft, edit rng: Rng) {
  claim draft.lake.limits() == (old draft).lake.limits()

  while rng.choice(draft.attempt.unsettled) is some(stuck) {
    next = Draft.of(changed(draft.lake, stuck, edit rng))
    if next.attempt.unsettled.size <= draft.attempt.unsettled.size + slack(edit rng) {
      draft = next
    }
  }
}

const polishes_per_cell = 40
const insight_appeal = 3

// Small islands are the easiest to make solvable, so without this they'd be nearly all there is.
table size_appeal(size: Int) -> Int {
  1    => -12
  2    => -3
  3    => 0
  4    => 1
  else => 3 * (size - 4)
}

fn sizes_appeal(puzzle: Puzzle) -> Int { puzzle.clues.sum(clue => size_appeal(clue.size)) }

// Makes a solvable puzzle more interesting, by changes that leave it solvable.
fn polish(edit draft: Draft, edit rng: Rng) {
  claim draft.lake.limits() == (old draft).lake.limits()

  cells = draft.lake.puzzle().grid.cells()
  for _ in 0..polishes_per_cell * cells.size {
    lake = changed(draft.lake, cells[rng.below(cells.size)], edit rng)
    (before, after) = (draft.lake.puzzle(), lake.puzzle())

    // Solving takes nearly all the time, so a change that spoils the sizes is dropped unsolved.
    margin = sizes_appeal(after) - sizes_appeal(before) + slack(edit rng)
    if after == before or margin < 0 { continue }
    next = Draft.of(lake)
    new_insights = next.attempt.insights - draft.attempt.insights
    if next.attempt.unsettled.is_empty() and margin + insight_appeal * new_insights >= 0 {
      draft = next
    }
  }
}
