// The command: reads the options, makes a puzzle and prints it.
import cli
import io
import markup
import ./grid { Grid, Side, most_cells }
import ./lake { Largest }
import ./maker { Recipe, make }
import ./referee { Verified }
import ./rules { Puzzle }
import ./sheets { key_sheet, puzzle_sheet }
import ./text { puzzle_text }

// Makes a shading puzzle (Nurikabe) that can be solved without guessing.
data Options {
  width: Side = 10,      // how many columns
  height: Side = 10,     // how many rows
  largest: Largest = 9,  // the most cells that an island may have
  seed: u64?,            // makes the same puzzle again; without it, one is picked at random
  out: cli.File?,        // also saves the puzzle and its key in this folder, as SVG
} where width * height <= most_cells, "--width times --height can be at most 2,500"

Options is cli.Cli { out as "-o --out FOLDER" }

// A seed that's picked for the user is short enough to copy from a printed sheet.
const picked_seeds = 1_000_000_000

spec fn is_as_asked(puzzle: Puzzle, options: Options) -> Bool {
  puzzle.grid.width == options.width
    and puzzle.grid.height == options.height
    and every clue in puzzle.clues { clue.size <= options.largest }
}

claim before run(options) {
  any cli.read<Options>(_, _, _, _, _) returned asked { options == asked }
}

claim before make(recipe, _) { recipe.grid.width * recipe.grid.height <= 2500 }

// Puzzles are made, printed and saved only in `run`, so nothing gets around its claims.
claim never uses make except [run]
claim never uses Stdout except [run, cli.read, cli.report]
claim never uses files except [run]

fn run(options: Options) {
  // All that's printed is the caption, and a puzzle that the referee accepted and the options fit.
  claim if succeeds {
    any make(recipe) returned made {
      is_as_asked(made.puzzle, options) and io.printed() == printout(recipe, made.puzzle).bytes
    }
  }

  // There's one search. Its recipe, which the captions and the names show, is the one asked for.
  claim make.calls.size <= 1
  claim before make(recipe) {
    recipe.largest == options.largest and (options.seed is none or options.seed == recipe.seed)
  }

  // With --out, both sheets are saved. They're drawn from that puzzle, and only one is the key.
  claim never uses files except [prepare_folder, save]
  claim before save(sheet, _, named_for, picture) {
    any make(recipe) returned made {
      named_for == recipe
        and picture == match sheet {
          :puzzle => puzzle_sheet(made.puzzle, recipe.caption())
          :key => key_sheet(made, recipe.caption())
        }
    }
  }

  claim if succeeds and options.out is not none {
    save(sheet: :puzzle) returned _ and save(sheet: :key) returned _
  }

  recipe = Recipe {
    grid: Grid { width: options.width, height: options.height },
    largest: options.largest,
    seed: options.seed else u64(Random.below(picked_seeds)),
  }

  // This comes first, so that nobody waits through a long search to learn of a bad folder.
  if options.out is some(folder) { prepare_folder(folder.path(), recipe) }
  made = make(recipe)
  if options.out is some(folder) { save_sheets(made, recipe, folder.path()) }
  io.write_stdout(printout(recipe, made.puzzle))
}

fn printout(recipe: Recipe, puzzle: Puzzle) -> Text {
  "{recipe.caption()}\n\n{puzzle_text(puzzle)}"
}

type Sheet = puzzle | key

// The names hold the whole recipe, so one puzzle's sheets never replace another's.
fn Sheet.path_in(self, folder: Path, recipe: Recipe) -> Path {
  name = "{recipe.grid.width}x{recipe.grid.height}-{recipe.largest}-{recipe.seed}-{@name}.svg"
  "{folder}/{name}"
}

type CalledOff {}

// Makes the folder, and fails if a sheet couldn't be saved there. A save that's called off before
// it writes anything meets the same refusals as a real one, and leaves any old file as it was.
fn prepare_folder(folder: Path, recipe: Recipe) {
  io.make_folders(folder)
  for sheet in Sheet.all {
    io.save_with(sheet.path_in(folder, recipe), _ => fail CalledOff {}) catch CalledOff(_) {}
  }
}

fn save_sheets(made: Verified, recipe: Recipe, folder: Path) {
  save(:puzzle, folder, recipe, puzzle_sheet(made.puzzle, recipe.caption()))
  save(:key, folder, recipe, key_sheet(made, recipe.caption()))
}

fn save(sheet: Sheet, folder: Path, recipe: Recipe, picture: Html) {
  claim if succeeds {
    io.save(sheet.path_in(folder, recipe), picture.text().bytes) returned _
  }

  path = sheet.path_in(folder, recipe)
  io.save(path, picture.text())
  io.print_error("saved {path}")
}

fn main() -> u8 {
  // Apart from --help, an exit code of 0 means that there was just one run, and it succeeded.
  claim run.calls.size <= 1
  claim if result == 0 { cli.read failed _ or run returned _ }

  options = cli.read<Options>("islands") catch e { return cli.report(e) }
  run(options) catch e { return io.report(1, "islands: {e}") }
  0
}
