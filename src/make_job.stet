// The job of making a puzzle or a set, saving any sheets, and printing it.
import cli
import io
import ./maker { Recipe, make }
import ./options { Count, Options }
import ./rules { Puzzle }
import ./saving { check_folder, check_sheet_names, has_both_sheets, save, save_sheets }
import ./sets { Made, PuzzleSet, are_different }
import ./sheets { key_sheet, puzzle_sheet }
import ./text { printout }

pub fn run_maker(options: Options) {
  // All that's printed is the puzzles that were made, each under its own caption.
  claim if succeeds {
    any make_all(asked) returned puzzles {
      asked == options and io.printed() == printouts(puzzles).bytes
    }
  }

  claim make_all.calls.size <= 1
  claim never uses make except [make_all]

  // Nothing is printed until every puzzle has been made, and any sheets have been saved.
  claim before io.write_stdout(_) { make_all returned _ }
  claim before save(_, _, _, _) { io.write_stdout never called }

  // With --out, both sheets of each are saved. They're drawn from that puzzle, and only one is the
  // key.
  claim never uses files except [check_sheet_names, check_folder, save]
  claim before save(sheet, _, name, picture) {
    any make_all(_) returned puzzles {
      any made in puzzles {
        name == made.recipe.name()
          and picture == match sheet {
            :puzzle => puzzle_sheet(made.verified.puzzle, made.caption())
            :key => key_sheet(made.verified, made.caption())
          }
      }
    }
  }

  claim if succeeds and options.out is not none {
    any make_all(_) returned puzzles {
      every made in puzzles { has_both_sheets(made.recipe.name()) }
    }
  }

  puzzles = make_all(options)
  if options.out is some(folder) {
    for at, made in puzzles {
      invariant every done in puzzles[..at] { has_both_sheets(done.recipe.name()) }

      save_sheets(made.verified, made.caption(), folder.path(), made.recipe.name())
    }
  }

  io.write_stdout(printouts(puzzles))
}

spec fn is_as_asked(puzzle: Puzzle, options: Options) -> Bool {
  puzzle.grid.width == (options.width else 10)
    and puzzle.grid.height == (options.height else 10)
    and every clue in puzzle.clues { clue.size <= (options.largest else 9) }
}

// Makes the one puzzle or the set that the options ask for.
fn make_all(options: Options) -> List<Made> {
  claim if succeeds {
    result.size == (options.count else 1) and are_different(result)
  }

  claim if succeeds {
    every made in result { is_as_asked(made.verified.puzzle, options) }
  }

  // Without --count there's one search. Its recipe, which the captions and the names show, is the
  // one asked for, and a set's recipes differ from that only in their seeds.
  claim if options.count is none { make.calls.size <= 1 }
  claim before make(recipe) {
    recipe.level == options.level
      and recipe.largest == (options.largest else 9)
      and (options.seed is none
        or options.seed == recipe.seed
        or (options.count is not none and make called))
  }

  claim if succeeds {
    every made in result {
      made.recipe.level == options.level
        and made.recipe.largest == (options.largest else 9)
        and (options.seed is none or options.seed == made.recipe.seed or options.count is not none)
    }
  }

  recipe = options.choose_recipe()
  match options.count {
    none => [make_one(recipe, options.out)]
    some(count) => make_set(recipe, count, options.out)
  }
}

// The names are checked first, so that nobody waits through a long search to learn of a bad one.
fn make_one(recipe: Recipe, out: cli.File?) -> Made {
  if out is some(folder) { check_sheet_names(folder.path(), recipe.name()) }
  Made.of(recipe)
}

// Only the folder can be checked first. A seed that's passed over needs no sheets, so its names
// aren't checked until it has a puzzle.
fn make_set(first: Recipe, count: Count, out: cli.File?) -> List<Made> {
  if out is some(folder) { check_folder(folder.path()) }
  var set = PuzzleSet.new(first)
  for at in 0..count {
    set.add_next()
    if out is some(folder) {
      check_sheet_names(folder.path(), set.members[at].recipe.name())
    }
  }

  set.members
}

fn printouts(puzzles: [Made]) -> Text {
  claim if puzzles is [only] {
    result == printout(only.recipe.caption(only.verified.puzzle), only.verified.puzzle)
  }

  puzzles.map(made => printout(made.caption(), made.verified.puzzle)).join("\n")
}
