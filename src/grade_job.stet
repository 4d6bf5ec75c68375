// The job of --grade: reading a file's puzzle, saving any sheets, and printing it with its grade.
import io
import ./grader { graded_caption, reason_out }
import ./options { Options }
import ./reading { Reading }
import ./rules { Puzzle }
import ./saving { check_sheet_names, save, save_sheets }
import ./sheets { key_sheet, puzzle_sheet }
import ./text { printout }

pub fn run_grader(puzzle: Puzzle, name: Str, options: Options) {
  // All that's printed is the puzzle that was read, with its grade, once the referee has accepted
  // it.
  claim if succeeds {
    any reason_out(_) returned verified {
      verified.puzzle == puzzle and io.printed() == printout(graded_caption(puzzle), puzzle).bytes
    }
  }

  // If reasoning doesn't finish it, nothing is printed or saved.
  claim before io.write_stdout(_) { reason_out returned _ }
  claim before check_sheet_names(_, _) { reason_out returned _ }

  claim never uses files except [check_sheet_names, save]
  claim before save(sheet, _, named, picture) {
    any reason_out(_) returned verified {
      verified.puzzle == puzzle
        and named == name
        and picture == match sheet {
          :puzzle => puzzle_sheet(puzzle, graded_caption(puzzle))
          :key => key_sheet(verified, graded_caption(puzzle))
        }
    }
  }

  claim if succeeds and options.out is not none {
    save(sheet: :puzzle) returned _ and save(sheet: :key) returned _
  }

  verified = reason_out(puzzle)
  caption = graded_caption(puzzle)
  if options.out is some(folder) {
    check_sheet_names(folder.path(), name)
    save_sheets(verified, caption, folder.path(), name)
  }

  io.write_stdout(printout(caption, puzzle))
}

pub fn read_puzzle(path: Path) -> Puzzle {
  claim never uses files except [files.read]

  var reading = Reading.new()
  io.open(path).read_with(chunk => reading.add(chunk))
  reading.finish()
}

// Returns a file's name without its folder or extension. A dot at the front begins no extension.
pub fn stem(path: Str) -> Str {
  name = path.cut_last('/').1 else path
  stem = name.cut_last('.').0
  if stem.is_empty() { name } else { stem }
}
