// What a run with --grade prints, and why it refuses a file.
import server/scenarios { CommandResult, run_command, write_file }
import ./main { error_from, with_tool }

pub fn graded(contents: Str) -> CommandResult {
  write_file("ours.txt", contents)
  run_command("--grade ours.txt")
}

// Returns why the file is refused, and expects that nothing is printed and no folder is made.
fn fault_in(contents: Str) -> Text {
  write_file("ours.txt", contents)
  error = error_from("--grade ours.txt --out sheets", exit_code: 2)
  expect not io.exists("sheets")
  error.trim_prefix("islands: ours.txt: ").trim_end()
}

test "--grade prints the level and the stalls, and the grid as usual" with scenarios {
  easy = ".  5  .  .  .  . \r\n.  .  .  .  .  4 \r\n.  .  .  .  .  . \r\n"
    + ".  2  .  2  .  . \r\n3  .  .  .  .  . \r\n.  .  .  .  .  . \r\n\r\n"
  tidied = ". 5 . . . .\n. . . . . 4\n. . . . . .\n. 2 . 2 . .\n3 . . . . .\n. . . . . .\n"
  medium = """
    . . . . . . .
    . . 4 . . . .
    . . . . . . .
    . . . . 2 . .
    . . . . . . 3
    6 . . . . 4 .
    . . . . . . .

    """
  hard = ". . 5 . . .\n. . . . . .\n. 3 . 3 . .\n. . . . . .\n. . . . . .\n. . . 2 . .\n"
  with_tool(() => {
    expect graded(easy) == CommandResult { stdout: "6 x 6, easy, 0 stalls\n\n{tidied}" }
    expect graded("7 x 7, islands up to 9, seed 1\n\n{medium}")
      == CommandResult { stdout: "7 x 7, medium, 1 stall\n\n{medium}" }
    expect graded(hard) == CommandResult { stdout: "6 x 6, hard, 1 stall\n\n{hard}" }
  })
}

test "a puzzle that reasoning doesn't finish is reported, and nothing is printed or saved"
    with scenarios {
  (grid, message) = each(
    (
      ". . 3 . .\n. . . . 5\n3 . . . .\n. . . . .\n. . . . 3\n",
      "16 cells stay unsettled, and the first is at row 1, column 1",
    ),
    ("1 . .\n. . .\n. . .\n", "this puzzle has no answer"),
  )
  with_tool(() => {
    write_file("ours.txt", grid)
    expect run_command("--grade ours.txt --out sheets")
      == CommandResult { exit_code: 1, stderr: "islands: {message}\n" }
    expect not io.exists("sheets")
  })
}

test "a file that's malformed or can't be read is refused" with scenarios {
  with_tool(() => {
    expect graded("1 . .\n. . .\n. .\n. . 2\n") == CommandResult {
      exit_code: 2,
      stderr: "islands: ours.txt: line 3: this row isn't as long as the first\n",
    }

    write_file("folder/inside", "")
    for name in ["missing.txt", "folder", "folder/inside"] {
      error = error_from("--grade {name}", exit_code: 2)
      expect error.contains(name)
    }
  })
}

test "--grade reads one puzzle, and not a set" with scenarios {
  with_tool(() => {
    expect fault_in(run_command("--width 4 --height 4 --seed 1 --count 2").stdout)
      == "line 7: there's a blank line before the end of the grid"
  })
}

test "a blank line under the first row is refused, but one under a title isn't" with scenarios {
  with_tool(() => {
    expect fault_in("1 . 1\n\n. . .\n1 . 1\n")
      == "line 2: there's a blank line before the end of the grid"
    expect graded("Week 12, cut down from 9 x 9, for warming up\n\n1 . 1\n. . .\n1 . 1\n")
      == CommandResult { stdout: "3 x 3, easy, 0 stalls\n\n1 . 1\n. . .\n1 . 1\n" }
  })
}

test "a date alone isn't a caption, and a size without its spaces isn't checked" with scenarios {
  grid = "1 . 1\n. . .\n1 . 1\n"
  with_tool(() => {
    expect fault_in("7.1.2027\n\n{grid}").starts_with("line 1: ")
    expect graded("10x10, cut down\n\n{grid}")
      == CommandResult { stdout: "3 x 3, easy, 0 stalls\n\n{grid}" }
  })
}

test "a printout that's cut short is refused, but the rest of a caption isn't checked"
    with scenarios {
  cut_short = """
    10 x 10, islands up to 9, seed 201, hard, 4 stalls

    . . . . . . . . . 4
    . . . . 2 . . . . .
    . . 5 . . . . . 1 .
    . . . 2 . . . . . .
    . . . . . 2 . . . .
    . . . . . . . 5 . .
    2 . 3 . . . . . . .
    . . . . . 6 . 2 . .
    3 . . . . . . . . .

    """
  with_tool(() => {
    expect fault_in(cut_short) == "line 1: the grid is 10 x 9, but the caption gives another size"
    expect graded("2 x 4, islands up to 2, seed 5, hard, 3 stalls\n\n. 2\n. .\n. 4\n. .\n")
      == CommandResult { stdout: "2 x 4, medium, 1 stall\n\n. 2\n. .\n. 4\n. .\n" }
  })
}

test "a byte-order mark is ignored, and a tab counts as a space" with scenarios {
  with_tool(() => {
    for contents in ["\u{feff}1 .\n. .\n", "1\t.\n.\t.\n", "\u{feff}1\t.\r\n.\t.\t\r\n\t\r\n"] {
      expect graded(contents) == CommandResult { stdout: "2 x 2, easy, 0 stalls\n\n1 .\n. .\n" }
    }

    expect fault_in("\u{feff} 4  x\t2, medium, 1 stall\n\t\n. 2\n. .\n. 4\n. .\n")
      == "line 1: the grid is 2 x 4, but the caption gives another size"
  })
}

expect ["club", "a.b/club", "../a/club.v2.txt", "/.club", "club."].map(path => Text(stem(path)))
  == ["club", "club", "club.v2", ".club", "club"]
