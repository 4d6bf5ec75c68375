// Runs the real main on a simulated machine. The tests here pin some puzzles, and check that the
// two jobs agree. Those of the options, of each job and of saving are beside their modules.
import server/scenarios { CommandResult, run_command, write_file }
import ./grade_job { graded }

pub fn with_tool(scene: fn()) { scenarios.run(main, autostart: false, scene) }

// Expects the run to end with this exit code and print nothing, and returns its standard error.
pub fn error_from(arguments: Str, exit_code: Int) -> Text {
  result = run_command(arguments)
  expect result.exit_code == exit_code and result.stdout == ""
  result.stderr
}

// A club may keep just the seed of a puzzle, so a change that alters this one should be deliberate.
test "the README's example" with scenarios {
  expected = """
    7 x 7, islands up to 9, seed 1

    . . . . . . .
    . . 4 . . . .
    . . . . . . .
    . . . . 2 . .
    . . . . . . 3
    6 . . . . 4 .
    . . . . . . .

    """
  with_tool(() => {
    expect run_command("--width 7 --height 7 --seed 1") == CommandResult { stdout: expected }
    expect run_command("--width 7 --height 7 --seed 1 --out sheets") == CommandResult {
      stdout: expected,
      stderr: "saved sheets/7x7-9-1-puzzle.svg\nsaved sheets/7x7-9-1-key.svg\n",
    }
  })
}

test "the README's example of a level" with scenarios {
  expected = """
    7 x 7, islands up to 9, seed 1, hard, 2 stalls

    . . . . . . .
    . 3 . . 2 . 4
    . . . . . . .
    . 1 . . . . .
    . . 5 . . . .
    . . . . . . 2
    . . . . . . .

    """
  with_tool(() => {
    expect run_command("--width 7 --height 7 --seed 1 --level hard")
      == CommandResult { stdout: expected }
  })
}

// A change could alter these puzzles, and still leave the README's examples as they are.
test "long seeds and other values of --largest give the puzzles that they used to" with scenarios {
  with_tool(() => {
    wide = run_command("--width 12 --height 3 --largest 20 --seed 18446744073709551615")
    expect wide.stdout.lines()[2..]
      == [". 5 . . . . . . 3 . . 4", ". . . . . . . . . . . .", ". . 3 . 2 . . . 3 . . ."]

    small = run_command("--width 5 --height 4 --largest 2 --seed 999999999")
    expect small.stdout.lines()[2..] == [". . . . .", "1 . 2 . .", ". . . . .", "2 . . 2 ."]
  })
}

test "an easy recipe and a medium one give the puzzles that they used to" with scenarios {
  easy = """
    6 x 5, islands up to 2, seed 4, easy, 0 stalls

    . . 2 . . .
    . . . . . .
    2 . 2 . 2 .
    . . . . . .
    . 2 . . 2 .

    """
  medium = """
    10 x 6, islands up to 5, seed 8, medium, 3 stalls

    . . . . 3 . . . 3 .
    . 3 . . . . . . . .
    . . . 2 . . . 5 . .
    . . . . . 2 . . . .
    . . . 2 . . . 2 . .
    . . 3 . . . . . . .

    """
  with_tool(() => {
    expect run_command("--width 6 --height 5 --largest 2 --level easy --seed 4")
      == CommandResult { stdout: easy }
    expect run_command("--width 10 --height 6 --largest 5 --level medium --seed 8")
      == CommandResult { stdout: medium }
  })
}

test "--level is in the caption and the sheets' names, and grading the printout agrees"
    with scenarios {
  (level, grade) =
    each(("easy", "easy, 0 stalls"), ("medium", "medium, 1 stall"), ("hard", "hard, 1 stall"))
  with_tool(() => {
    made = run_command("--width 6 --height 5 --seed 1 --level {level} --out club")
    caption = "6 x 5, islands up to 9, seed 1, {grade}"
    expect made.exit_code == 0 and made.stdout.lines()[0] == caption
    expect graded(made.stdout).stdout == made.stdout.replace("islands up to 9, seed 1, ", "")
    expect io.list_names("club") == ["6x5-9-1-{level}-key.svg", "6x5-9-1-{level}-puzzle.svg"]
    for name in io.list_names("club") { expect io.read_text("club/{name}").contains(">{caption}<") }
  })
}

test "a hard key's third snapshot runs on to its last hard step, made or graded" with scenarios {
  expected = """
    7 x 7, islands up to 9, seed 2, hard, 1 stall

    . . . . 6 . .
    . . . 5 . . .
    . . . . . . .
    . . . . . 2 .
    . . . 2 . . .
    . . . . 2 . .
    . . 5 . . . .

    """
  with_tool(() => {
    expect run_command("--width 7 --height 7 --level hard --seed 2 --out sheets") == CommandResult {
      stdout: expected,
      stderr: "saved sheets/7x7-9-2-hard-puzzle.svg\nsaved sheets/7x7-9-2-hard-key.svg\n",
    }

    write_file("ours.txt", expected)
    expect run_command("--grade ours.txt --out sheets").exit_code == 0
    for name in ["7x7-9-2-hard-key.svg", "ours-key.svg"] {
      key = io.read_text("sheets/{name}")
      for end in [11, 22, 41] { expect key.contains(">After {end} of 43 steps<") }
    }
  })
}
