// The command: reads the options, makes a puzzle and prints it.
import cli
import io
import ./grid { Grid, Side }
import ./lake { Largest }
import ./maker { Recipe, make }
import ./text { puzzle_text }

// Makes a shading puzzle (Nurikabe) that can be solved without guessing.
data Options {
  width: Side = 10,      // how many columns
  height: Side = 10,     // how many rows
  largest: Largest = 9,  // the most cells that an island may have
  seed: u64?,            // makes the same puzzle again; without it, one is picked at random
}

Options is cli.Cli

// A seed that's picked for the user is short enough to copy from a printed sheet.
const picked_seeds = 1_000_000_000

fn main() -> u8 {
  options = cli.read<Options>("islands") catch e { return cli.report(e) }
  recipe = Recipe {
    grid: Grid { width: options.width, height: options.height },
    largest: options.largest,
    seed: options.seed else u64(Random.below(picked_seeds)),
  }

  made = make(recipe)
  io.write_stdout("{recipe.caption()}\n\n{puzzle_text(made.puzzle)}") catch e {
    return io.report(1, "islands: couldn't print the puzzle: {e}")
  }

  0
}
