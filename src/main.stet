// The command: reads the options, runs one of the two jobs, and chooses the exit code.
import cli
import io
import ./grade_job { read_puzzle, run_grader, stem }
import ./make_job { run_maker }
import ./maker { make }
import ./options { Options }
import ./reading { Malformed }

claim before run_maker(options) {
  any cli.read<Options>(_, _, _, _, _) returned asked { options == asked }
}

claim before run_grader(puzzle, _, options) {
  any cli.read<Options>(_, _, _, _, _) returned asked { options == asked }
    and any read_puzzle(_) returned found { puzzle == found }
}

claim before make(recipe, _) { recipe.grid.width * recipe.grid.height <= 2500 }

// Puzzles are made, printed and saved only in `run_maker` and `run_grader`, so nothing gets around
// their claims.
claim never uses make except [run_maker]
claim never uses Stdout except [run_maker, run_grader, cli.read, cli.report]
claim never uses files except [run_maker, run_grader, read_puzzle]

fn main() -> u8 {
  // Apart from --help, an exit code of 0 means that there was just one run, and it succeeded.
  claim run_maker.calls.size + run_grader.calls.size <= 1
  claim if result == 0 {
    cli.read failed _ or run_maker returned _ or run_grader returned _
  }

  options = cli.read<Options>("islands") catch e { return cli.report(e) }
  if options.grade is some(file) {
    puzzle = read_puzzle(file.path()) catch e {
      return match e {
        io.Error(error) => io.report(2, "islands: {error}")
        Malformed(fault) => io.report(2, "islands: {file}: {fault}")
      }
    }

    run_grader(puzzle, stem(file.text()), options) catch e { return io.report(1, "islands: {e}") }
    return 0
  }

  run_maker(options) catch e { return io.report(1, "islands: {e}") }
  0
}
