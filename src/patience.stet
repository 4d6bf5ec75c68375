// The limit on the search's random loops, any of which could go on forever with bad enough luck.
import ./grid { Grid }

// How many times a loop may try, for each cell of the grid.
pub type Patience = u16

// In a million runs, solving took at most 29 and breaking pools 11, so giving up suggests a bug.
// Finding the stalls for a level took at most 79 in 6,000 runs, but some recipes can't have any.
pub const usual_patience: Patience = 1000

pub fn most_tries(grid: Grid, patience: Patience) -> Int { grid.width * grid.height * patience }

// A grid of more than 150 cells needs no more stalls, so it gets no more tries to find them.
pub fn most_stall_tries(grid: Grid, patience: Patience) -> Int {
  min(grid.width * grid.height, 150) * patience
}

// How many seeds may repeat a puzzle of a set before a new one comes. Only tiny grids get near
// this, and they take a few milliseconds each.
pub const most_repeats = 10_000

// How many seeds may find no puzzle before a new one comes. On a tiny grid that's quick, and may
// happen to nine seeds in ten. On a large one it's slow, and rare unless the level can't be had.
pub fn most_barren_seeds(grid: Grid) -> Int {
  (100_000 / (grid.width * grid.height).pow(2)).clamp(10, 500)
}

pub data GaveUp {}

pub GaveUp is Shown {
  fn text(self) -> LogLine {
    "the search gave up without finding a puzzle, so try another seed"
  }
}
