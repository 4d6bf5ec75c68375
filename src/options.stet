// The command line. The comments on `Options` and its fields are the text of --help.
import cli
import ./grid { Grid, Side, most_cells }
import ./lake { Largest }
import ./levels { Level }
import ./maker { Recipe }

pub type Count = Int where 1 <= it <= 50

// Makes a shading puzzle (Nurikabe) that can be solved without guessing, or grades your own.
pub data Options {
  width: Side?,       // how many columns (10 by default)
  height: Side?,      // how many rows (10 by default)
  largest: Largest?,  // the most cells that an island may have (9 by default)
  seed: u64?,         // makes the same puzzle again; without it, one is picked at random
  level: Level?,      // makes a puzzle of just this level
  count: Count?,      // makes this many different puzzles, taking the seeds in order
  grade: cli.File?,   // grades the puzzle in this file, and makes none
  out: cli.File?,     // also saves the puzzle and its key in this folder, as SVG
}
  where (width else usual_side) * (height else usual_side) <= most_cells,
    "--width times --height can be at most 2,500",
    grade is none
      or (width is none
        and height is none
        and largest is none
        and seed is none
        and level is none
        and count is none), "--grade takes no other option but --out",
    // With islands of 2, island's escape only helps land that has one exit, and that's easy.
    level != :medium or (largest else usual_largest) >= 3,
    "a medium puzzle needs a --largest of at least 3"

pub Options is cli.Cli {
  level as "--level", grade as "--grade FILE", out as "-o --out FOLDER"
}

// These aren't the fields' defaults, since --grade has to tell whether an option was given.
const usual_side = 10
const usual_largest = 9

// A seed that's picked for the user is short enough to copy from a printed sheet.
const picked_seeds = 1_000_000_000

// Fills in whatever wasn't given, and picks a new seed each time if there's none. A set starts from
// this recipe.
pub fn Options.choose_recipe(self) -> Recipe {
  Recipe {
    grid: Grid { width: @width else usual_side, height: @height else usual_side },
    largest: @largest else usual_largest,
    seed: @seed else u64(Random.below(picked_seeds)),
    level: @level,
  }
}
