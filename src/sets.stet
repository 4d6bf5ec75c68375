// Gathers different puzzles of one kind, from one seed after another.
import ./maker { Recipe, make }
import ./patience { GaveUp, most_barren_seeds, most_repeats }
import ./referee { Verified }
import ./rules { Clue, Puzzle }

// A puzzle, and the recipe that makes it again.
pub type Made { pub readonly recipe: Recipe, pub readonly verified: Verified }
  claim make(@recipe) succeeds and make(@recipe) == @verified
  claim @verified.puzzle.grid == @recipe.grid
  claim every clue in @verified.puzzle.clues { clue.size <= @recipe.largest }

pub fn Made.of(recipe: Recipe) -> Made { Made { recipe, verified: make(recipe) } }

pub fn Made.caption(self) -> Text { @recipe.caption(@verified.puzzle) }

// The puzzles in the order that they were found, and the recipe to try next.
pub type PuzzleSet { pub readonly members: List<Made>, pub readonly next: Recipe }
  claim are_different(@members)
  claim every made in @members { made.recipe == Recipe { ..@next, seed: made.recipe.seed } }

// No two have the same numbers in the same cells, in whatever order those are listed.
pub spec fn are_different(puzzles: [Made]) -> Bool {
  every later in 0..puzzles.size {
    every earlier in 0..later {
      any clue: Clue {
        puzzles[earlier].verified.puzzle.clues.has(clue)
          != puzzles[later].verified.puzzle.clues.has(clue)
      }
    }
  }
}

pub fn PuzzleSet.new(first: Recipe) -> PuzzleSet { PuzzleSet { members: [], next: first } }

pub data RanDry { found: Int }

pub RanDry is Shown {
  fn text(self) -> LogLine {
    match @found {
      0 => "the search gave up without finding a puzzle, so try other options"
      1 => "the search gave up after finding just one puzzle, so try other options"
      else => "the search gave up after finding {@found} different puzzles, so try other options"
    }
  }
}

// Adds the puzzle of the next seed that has a new one. Some recipes have few puzzles or none, so it
// gives up once too many seeds have been passed over.
pub fn PuzzleSet.add_next(edit self) uses nothing {
  claim terminates
  claim if succeeds {
    @members.size == (old @members).size + 1 and (old @members).is_prefix_of(@members)
  }

  var repeats_left = most_repeats, barren_left = most_barren_seeds(@next.grid)
  while repeats_left > 0 and barren_left > 0 {
    decreases repeats_left + barren_left

    recipe = @next
    @next.seed = recipe.seed +% 1
    made = Made.of(recipe) catch GaveUp(_) {
      barren_left -= 1
      continue
    }

    if not @members.any(member => has_same_numbers(member.verified.puzzle, made.verified.puzzle)) {
      @members.push(made)
      return
    }

    repeats_left -= 1
  }

  fail RanDry { found: @members.size }
}

fn has_same_numbers(a: Puzzle, b: Puzzle) -> Bool {
  a.clues.all(clue => b.clues.has(clue)) and b.clues.all(clue => a.clues.has(clue))
}
