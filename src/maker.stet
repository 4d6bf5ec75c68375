// Searches for a puzzle that the solver can finish.
import random { Rng }
import ./grader { grade_of }
import ./grid { Cell, Grid }
import ./lake { Change, Lake, Largest }
import ./levels { Level }
import ./patience { GaveUp, Patience, most_stall_tries, most_tries, usual_patience }
import ./referee { Verified, verify }
import ./rules { Puzzle }
import ./solver { Attempt, solve }

// All that decides which puzzle is made.
pub data Recipe { grid: Grid, largest: Largest, seed: u64, level: Level? = none }

pub fn Recipe.caption(self, made: Puzzle) -> Text {
  grade = if @level is none { "" } else { ", {grade_of(made).words()}" }
  "{@grid.width} x {@grid.height}, islands up to {@largest}, seed {@seed}{grade}"
}

// The name holds the whole recipe, so one puzzle's sheets never replace another's.
pub fn Recipe.name(self) -> Text {
  level = if @level is some(asked) { "-{asked.name}" } else { "" }
  "{@grid.width}x{@grid.height}-{@largest}-{@seed}{level}"
}

// It uses no clock, file or outside source of chance, so a recipe always gives the same puzzle.
pub fn make(recipe: Recipe, patience: Patience = usual_patience) -> Verified uses nothing {
  claim terminates
  claim if succeeds { result.puzzle.grid == recipe.grid }
  claim if succeeds {
    every clue in result.puzzle.clues { clue.size <= recipe.largest }
  }

  // It has just the level asked for, and a stall for every full 30 cells, though five is enough.
  claim if succeeds and recipe.level is some(level) {
    grade = grade_of(result.puzzle)
    grade.level == level
      and (level is :easy or grade.stalls >= min(recipe.grid.width * recipe.grid.height / 30, 5))
  }

  var rng = random.new(recipe.seed)
  var draft = Draft.of(Lake.grow(recipe.grid, recipe.largest, edit rng, patience), recipe.level)
  make_solvable(edit draft, edit rng, most_tries(recipe.grid, patience))
  add_stalls(edit draft, edit rng, most_stall_tries(recipe.grid, patience))
  polish(edit draft, edit rng)
  puzzle = draft.lake.puzzle()
  if recipe.level is some(level) {
    grade = grade_of(puzzle)
    if grade.level != level or grade.stalls_lacking(level, recipe.grid) > 0 {
      panic("the search lost its level")
    }
  }

  verify(puzzle, draft.attempt.steps) else panic("the solver took an unforced step")
}

// A lake, the level that was asked for, and how far that level's reasons get with its numbers.
type Draft { lake: Lake, level: Level?, attempt: Attempt, stalls_lacking: Int }

// If no level was asked for, an easy puzzle or a medium one will do.
fn Draft.of(take lake: Lake, level: Level? = none) -> Draft {
  puzzle = lake.puzzle()
  attempt = solve(puzzle, level else :medium)
  stalls_lacking = level.map(asked => attempt.grade.stalls_lacking(asked, puzzle.grid)) else 0
  Draft { lake, level, attempt, stalls_lacking }
}

// Moving a number is the commonest change, but some maps can't be solved wherever their numbers go.
const changes = [Change.move_number, :move_number, :stretch, :trim, :regrow]

fn changed(lake: Lake, near: Cell, edit rng: Rng) -> Lake {
  claim if succeeds { result.limits() == lake.limits() }

  var next = copy lake
  next.change(changes[rng.below(changes.size)], near, edit rng)
  next
}

// Slack would get this far by chance less than once in 10^17 draws.
const most_slack = 100

// Returns how much worse a change may make things and still be kept. It's usually little, and now
// and then enough to back out of a dead end.
fn slack(edit rng: Rng) -> Int {
  var amount = 0
  while amount < most_slack and rng.below(3) > 0 { amount += 1 }
  amount
}

// Changes islands where the solver is stuck, until it isn't.
fn make_solvable(edit draft: Draft, edit rng: Rng, tries: Int) {
  claim draft.lake.limits() == (old draft).lake.limits()

  for _ in 0..tries {
    stuck = rng.choice(draft.attempt.unsettled) else return
    next = Draft.of(changed(draft.lake, stuck, edit rng), draft.level)
    if next.attempt.unsettled.size <= draft.attempt.unsettled.size + slack(edit rng) {
      draft = next
    }
  }

  if not draft.attempt.unsettled.is_empty() { fail GaveUp {} }
}

// Now and then a stall is let go, since some are placed where no other can follow them.
const setback_odds = 100

// Wanders among solvable puzzles until one has the stalls that its level calls for. This comes
// before polishing, since few changes leave a polished puzzle solvable.
fn add_stalls(edit draft: Draft, edit rng: Rng, tries: Int) {
  claim draft.lake.limits() == (old draft).lake.limits()

  cells = draft.lake.puzzle().grid.cells()
  for _ in 0..tries {
    if draft.stalls_lacking == 0 { return }
    next = Draft.of(changed(draft.lake, cells[rng.below(cells.size)], edit rng), draft.level)
    if not next.attempt.unsettled.is_empty() { continue }
    if next.stalls_lacking <= draft.stalls_lacking or rng.below(setback_odds) == 0 { draft = next }
  }

  if draft.stalls_lacking > 0 { fail GaveUp {} }
}

const polishes_per_cell = 40
const insight_appeal = 3

// Small islands are the easiest to make solvable, so without this they'd be nearly all there is.
table size_appeal(size: Int) -> Int {
  1    => -12
  2    => -3
  3    => 0
  4    => 1
  else => 3 * (size - 4)
}

fn sizes_appeal(puzzle: Puzzle) -> Int { puzzle.clues.sum(clue => size_appeal(clue.size)) }

// Makes a solvable puzzle more interesting, by changes that leave it solvable and at its level.
fn polish(edit draft: Draft, edit rng: Rng) {
  claim draft.lake.limits() == (old draft).lake.limits()

  cells = draft.lake.puzzle().grid.cells()
  for _ in 0..polishes_per_cell * cells.size {
    lake = changed(draft.lake, cells[rng.below(cells.size)], edit rng)
    (before, after) = (draft.lake.puzzle(), lake.puzzle())

    // Solving takes nearly all the time, so a change that spoils the sizes is dropped unsolved.
    margin = sizes_appeal(after) - sizes_appeal(before) + slack(edit rng)
    if after == before or margin < 0 { continue }
    next = Draft.of(lake, draft.level)
    if not next.attempt.unsettled.is_empty() or next.stalls_lacking > 0 { continue }
    new_insights = next.attempt.insights - draft.attempt.insights
    if margin + insight_appeal * new_insights >= 0 { draft = next }
  }
}
