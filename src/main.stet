// The command: reads the options, makes puzzles or grades one, and prints them.
import cli
import io
import ./grader { graded_caption, reason_out }
import ./grid { Grid, Side, most_cells }
import ./lake { Largest }
import ./levels { Level }
import ./maker { Recipe, make }
import ./reading { Malformed, Reading }
import ./rules { Puzzle }
import ./saving { check_folder, check_sheet_names, has_both_sheets, save, save_sheets }
import ./sets { Made, PuzzleSet, are_different }
import ./sheets { key_sheet, puzzle_sheet }
import ./text { puzzle_text }

type Count = Int where 1 <= it <= 50

// Makes a shading puzzle (Nurikabe) that can be solved without guessing, or grades your own.
data Options {
  width: Side?,       // how many columns (10 by default)
  height: Side?,      // how many rows (10 by default)
  largest: Largest?,  // the most cells that an island may have (9 by default)
  seed: u64?,         // makes the same puzzle again; without it, one is picked at random
  level: Level?,      // makes a puzzle of just this level
  count: Count?,      // makes this many different puzzles, taking the seeds in order
  grade: cli.File?,   // grades the puzzle in this file, and makes none
  out: cli.File?,     // also saves the puzzle and its key in this folder, as SVG
}
  where (width else usual_side) * (height else usual_side) <= most_cells,
    "--width times --height can be at most 2,500",
    grade is none
      or (width is none
        and height is none
        and largest is none
        and seed is none
        and level is none
        and count is none), "--grade takes no other option but --out",
    // With islands of 2, island's escape only helps land that has one exit, and that's easy.
    level != :medium or (largest else usual_largest) >= 3,
    "a medium puzzle needs a --largest of at least 3"

Options is cli.Cli {
  level as "--level", grade as "--grade FILE", out as "-o --out FOLDER"
}

// These aren't the fields' defaults, since --grade has to tell whether an option was given.
const usual_side = 10
const usual_largest = 9

// A seed that's picked for the user is short enough to copy from a printed sheet.
const picked_seeds = 1_000_000_000

spec fn is_as_asked(puzzle: Puzzle, options: Options) -> Bool {
  puzzle.grid.width == (options.width else 10)
    and puzzle.grid.height == (options.height else 10)
    and every clue in puzzle.clues { clue.size <= (options.largest else 9) }
}

claim before run(options) {
  any cli.read<Options>(_, _, _, _, _) returned asked { options == asked }
}

claim before run_grader(puzzle, _, options) {
  any cli.read<Options>(_, _, _, _, _) returned asked { options == asked }
    and any read_puzzle(_) returned found { puzzle == found }
}

claim before make(recipe, _) { recipe.grid.width * recipe.grid.height <= 2500 }

// Puzzles are made, printed and saved only in `run` and `run_grader`, so nothing gets around their
// claims.
claim never uses make except [run]
claim never uses Stdout except [run, run_grader, cli.read, cli.report]
claim never uses files except [run, run_grader, read_puzzle]

fn run(options: Options) {
  // All that's printed is the puzzles that were made, each under its own caption.
  claim if succeeds {
    any make_all(asked) returned puzzles {
      asked == options and io.printed() == printouts(puzzles).bytes
    }
  }

  claim make_all.calls.size <= 1
  claim never uses make except [make_all]

  // Nothing is printed until every puzzle has been made, and any sheets have been saved.
  claim before io.write_stdout(_) { make_all returned _ }
  claim before save(_, _, _, _) { io.write_stdout never called }

  // With --out, both sheets of each are saved. They're drawn from that puzzle, and only one is the
  // key.
  claim never uses files except [check_sheet_names, check_folder, save]
  claim before save(sheet, _, name, picture) {
    any make_all(_) returned puzzles {
      any made in puzzles {
        name == made.recipe.name()
          and picture == match sheet {
            :puzzle => puzzle_sheet(made.verified.puzzle, made.caption())
            :key => key_sheet(made.verified, made.caption())
          }
      }
    }
  }

  claim if succeeds and options.out is not none {
    any make_all(_) returned puzzles {
      every made in puzzles { has_both_sheets(made.recipe.name()) }
    }
  }

  puzzles = make_all(options)
  if options.out is some(folder) {
    for at, made in puzzles {
      invariant every done in puzzles[..at] { has_both_sheets(done.recipe.name()) }

      save_sheets(made.verified, made.caption(), folder.path(), made.recipe.name())
    }
  }

  io.write_stdout(printouts(puzzles))
}

// Makes the one puzzle or the set that the options ask for, and checks that its sheets can be
// saved.
fn make_all(options: Options) -> List<Made> {
  claim if succeeds {
    result.size == (options.count else 1) and are_different(result)
  }

  claim if succeeds {
    every made in result { is_as_asked(made.verified.puzzle, options) }
  }

  // Without --count there's one search. Its recipe, which the captions and the names show, is the
  // one asked for, and a set's recipes differ from that only in their seeds.
  claim if options.count is none { make.calls.size <= 1 }
  claim before make(recipe) {
    recipe.level == options.level
      and recipe.largest == (options.largest else 9)
      and (options.seed is none
        or options.seed == recipe.seed
        or (options.count is not none and make called))
  }

  claim if succeeds {
    every made in result {
      made.recipe.level == options.level
        and made.recipe.largest == (options.largest else 9)
        and (options.seed is none or options.seed == made.recipe.seed or options.count is not none)
    }
  }

  first = Recipe {
    grid: Grid { width: options.width else usual_side, height: options.height else usual_side },
    largest: options.largest else usual_largest,
    seed: options.seed else u64(Random.below(picked_seeds)),
    level: options.level,
  }

  count = options.count else {
    // This comes first, so that nobody waits through a long search to learn of a bad folder.
    if options.out is some(folder) { check_sheet_names(folder.path(), first.name()) }
    return [Made.of(first)]
  }

  // A seed that's passed over needs no sheets, so a name isn't checked until it has a puzzle.
  if options.out is some(folder) { check_folder(folder.path()) }
  var set = PuzzleSet.new(first)
  for at in 0..count {
    set.add_next()
    if options.out is some(folder) {
      check_sheet_names(folder.path(), set.members[at].recipe.name())
    }
  }

  set.members
}

fn run_grader(puzzle: Puzzle, name: Str, options: Options) {
  // All that's printed is the puzzle that was read, with its grade, once the referee has accepted
  // it.
  claim if succeeds {
    any reason_out(_) returned verified {
      verified.puzzle == puzzle and io.printed() == printout(graded_caption(puzzle), puzzle).bytes
    }
  }

  // If reasoning doesn't finish it, nothing is printed or saved.
  claim before io.write_stdout(_) { reason_out returned _ }
  claim before check_sheet_names(_, _) { reason_out returned _ }

  claim never uses files except [check_sheet_names, save]
  claim before save(sheet, _, named, picture) {
    any reason_out(_) returned verified {
      verified.puzzle == puzzle
        and named == name
        and picture == match sheet {
          :puzzle => puzzle_sheet(puzzle, graded_caption(puzzle))
          :key => key_sheet(verified, graded_caption(puzzle))
        }
    }
  }

  claim if succeeds and options.out is not none {
    save(sheet: :puzzle) returned _ and save(sheet: :key) returned _
  }

  verified = reason_out(puzzle)
  caption = graded_caption(puzzle)
  if options.out is some(folder) {
    check_sheet_names(folder.path(), name)
    save_sheets(verified, caption, folder.path(), name)
  }

  io.write_stdout(printout(caption, puzzle))
}

fn read_puzzle(path: Path) -> Puzzle {
  claim never uses files except [files.read]

  var reading = Reading.new()
  io.open(path).read_with(chunk => reading.add(chunk))
  reading.finish()
}

// Returns a file's name without its folder or extension. A dot at the front begins no extension.
fn stem(path: Str) -> Str {
  name = path.cut_last('/').1 else path
  stem = name.cut_last('.').0
  if stem.is_empty() { name } else { stem }
}

fn printout(caption: Str, puzzle: Puzzle) -> Text { "{caption}\n\n{puzzle_text(puzzle)}" }

fn printouts(puzzles: [Made]) -> Text {
  claim if puzzles is [only] {
    result == printout(only.recipe.caption(only.verified.puzzle), only.verified.puzzle)
  }

  puzzles.map(made => printout(made.caption(), made.verified.puzzle)).join("\n")
}

fn main() -> u8 {
  // Apart from --help, an exit code of 0 means that there was just one run, and it succeeded.
  claim run.calls.size + run_grader.calls.size <= 1
  claim if result == 0 { cli.read failed _ or run returned _ or run_grader returned _ }

  options = cli.read<Options>("islands") catch e { return cli.report(e) }
  if options.grade is some(file) {
    puzzle = read_puzzle(file.path()) catch e {
      return match e {
        io.Error(error) => io.report(2, "islands: {error}")
        Malformed(fault) => io.report(2, "islands: {file}: {fault}")
      }
    }

    run_grader(puzzle, stem(file.text()), options) catch e { return io.report(1, "islands: {e}") }
    return 0
  }

  run(options) catch e { return io.report(1, "islands: {e}") }
  0
}
