// Solves and grades a puzzle that anyone has set. It may have no answer, or several.
import ./grid { Cell }
import ./levels { Grade }
import ./referee { Verified, is_dead_end, verify }
import ./rules { Puzzle }
import ./solver { solve }

pub type Unsolved = no_answer | stuck(unsettled: Int, first: Cell)

pub Unsolved is Shown {
  fn text(self) -> LogLine {
    match self {
      :no_answer => "this puzzle has no answer"
      :stuck(count, Cell { row, column }) =>
        "{count} cells stay unsettled, and the first is at row {row + 1}, column {column + 1}"
    }
  }
}

// Fails unless hard reasoning ends in a finished map that obeys the rules.
pub fn reason_out(puzzle: Puzzle) -> Verified uses nothing {
  claim terminates
  claim if succeeds { result.puzzle == puzzle }

  // The solver would find this too, but it's slow when many large islands compete for every cell.
  if puzzle.clues.sum(clue => clue.size) > puzzle.grid.width * puzzle.grid.height {
    fail Unsolved.no_answer
  }

  attempt = solve(puzzle, :hard)
  if is_dead_end(puzzle, attempt.steps) { fail Unsolved.no_answer }
  if attempt.unsettled.first() is some(first) { fail Unsolved.stuck(attempt.unsettled.size, first) }
  verify(puzzle, attempt.steps) else panic("the solver took an unforced step")
}

pub fn graded_caption(puzzle: Puzzle) -> Text {
  "{puzzle.grid.width} x {puzzle.grid.height}, {grade_of(puzzle).words()}"
}

// Every caption gets its level and stalls here, whoever set the puzzle. They only mean something if
// reasoning finishes it.
pub fn grade_of(puzzle: Puzzle) -> Grade uses nothing { solve(puzzle, :hard).grade }
