// These tests run the real main on a simulated machine.
import server/scenarios { CommandResult, main_host, read_file, write_file, run_command }
import ./grade_job { graded }
import ./maker { Recipe }
import ./patience { GaveUp }
import ./samples { recipe_for }
import ./text { puzzle_text }

pub fn with_tool(scene: fn()) { scenarios.run(main, autostart: false, scene) }

// Expects the run to end with this exit code and print nothing, and returns its standard error.
pub fn error_from(arguments: Str, exit_code: Int) -> Text {
  result = run_command(arguments)
  expect result.exit_code == exit_code and result.stdout == ""
  result.stderr
}

test "it prints the puzzle that the options ask for" with scenarios {
  made = make(recipe_for(6, 4, 7, largest: 5))
  with_tool(() => {
    expect run_command("--width 6 --height 4 --largest 5 --seed 7")
      == CommandResult { stdout: "6 x 4, islands up to 5, seed 7\n\n{puzzle_text(made.puzzle)}" }
  })
}

test "the seed that it picks is printed, and makes the same puzzle again" with scenarios {
  with_tool(() => {
    first = run_command("--width 5 --height 5")
    seed = first.stdout.lines()[0].words().last() else panic("the caption is missing")
    expect run_command("--width 5 --height 5 --seed {seed}") == first
  })
}

// A club may keep just the seed of a puzzle, so a change that alters this one should be deliberate.
test "the README's example" with scenarios {
  expected = """
    7 x 7, islands up to 9, seed 1

    . . . . . . .
    . . 4 . . . .
    . . . . . . .
    . . . . 2 . .
    . . . . . . 3
    6 . . . . 4 .
    . . . . . . .

    """
  with_tool(() => {
    expect run_command("--width 7 --height 7 --seed 1") == CommandResult { stdout: expected }
  })
}

test "the README's example of a level" with scenarios {
  expected = """
    7 x 7, islands up to 9, seed 1, hard, 2 stalls

    . . . . . . .
    . 3 . . 2 . 4
    . . . . . . .
    . 1 . . . . .
    . . 5 . . . .
    . . . . . . 2
    . . . . . . .

    """
  with_tool(() => {
    expect run_command("--width 7 --height 7 --seed 1 --level hard")
      == CommandResult { stdout: expected }
  })
}

// A change could alter these puzzles, and still leave the README's examples as they are.
test "long seeds and other values of --largest give the puzzles that they used to" with scenarios {
  with_tool(() => {
    wide = run_command("--width 12 --height 3 --largest 20 --seed 18446744073709551615")
    expect wide.stdout.lines()[2..]
      == [". 5 . . . . . . 3 . . 4", ". . . . . . . . . . . .", ". . 3 . 2 . . . 3 . . ."]

    small = run_command("--width 5 --height 4 --largest 2 --seed 999999999")
    expect small.stdout.lines()[2..] == [". . . . .", "1 . 2 . .", ". . . . .", "2 . . 2 ."]
  })
}

test "an easy recipe and a medium one give the puzzles that they used to" with scenarios {
  easy = """
    6 x 5, islands up to 2, seed 4, easy, 0 stalls

    . . 2 . . .
    . . . . . .
    2 . 2 . 2 .
    . . . . . .
    . 2 . . 2 .

    """
  medium = """
    10 x 6, islands up to 5, seed 8, medium, 3 stalls

    . . . . 3 . . . 3 .
    . 3 . . . . . . . .
    . . . 2 . . . 5 . .
    . . . . . 2 . . . .
    . . . 2 . . . 2 . .
    . . 3 . . . . . . .

    """
  with_tool(() => {
    expect run_command("--width 6 --height 5 --largest 2 --level easy --seed 4")
      == CommandResult { stdout: easy }
    expect run_command("--width 10 --height 6 --largest 5 --level medium --seed 8")
      == CommandResult { stdout: medium }
  })
}

test "--level is in the caption and the sheets' names, and grading the printout agrees"
    with scenarios {
  (level, grade) =
    each(("easy", "easy, 0 stalls"), ("medium", "medium, 1 stall"), ("hard", "hard, 1 stall"))
  with_tool(() => {
    made = run_command("--width 6 --height 5 --seed 1 --level {level} --out club")
    caption = "6 x 5, islands up to 9, seed 1, {grade}"
    expect made.exit_code == 0 and made.stdout.lines()[0] == caption
    expect graded(made.stdout).stdout == made.stdout.replace("islands up to 9, seed 1, ", "")
    expect io.list_names("club") == ["6x5-9-1-{level}-key.svg", "6x5-9-1-{level}-puzzle.svg"]
    for name in io.list_names("club") { expect io.read_text("club/{name}").contains(">{caption}<") }
  })
}

test "a hard key's third snapshot runs on to its last hard step, made or graded" with scenarios {
  expected = """
    7 x 7, islands up to 9, seed 2, hard, 1 stall

    . . . . 6 . .
    . . . 5 . . .
    . . . . . . .
    . . . . . 2 .
    . . . 2 . . .
    . . . . 2 . .
    . . 5 . . . .

    """
  with_tool(() => {
    expect run_command("--width 7 --height 7 --level hard --seed 2 --out sheets") == CommandResult {
      stdout: expected,
      stderr: "saved sheets/7x7-9-2-hard-puzzle.svg\nsaved sheets/7x7-9-2-hard-key.svg\n",
    }

    write_file("ours.txt", expected)
    expect run_command("--grade ours.txt --out sheets").exit_code == 0
    for name in ["7x7-9-2-hard-key.svg", "ours-key.svg"] {
      key = io.read_text("sheets/{name}")
      for end in [11, 22, 41] { expect key.contains(">After {end} of 43 steps<") }
    }
  })
}

test "a level that isn't found is given up" with scenarios {
  with_tool(() => {
    expect run_command("--width 2 --height 2 --level hard --seed 1")
      == CommandResult { exit_code: 1, stderr: "islands: {GaveUp {}}\n" }
  })
}

test "--count prints the puzzles of the seeds in order, with a blank line between them"
    with scenarios {
  expected = """
    7 x 7, islands up to 9, seed 1

    . . . . . . .
    . . 4 . . . .
    . . . . . . .
    . . . . 2 . .
    . . . . . . 3
    6 . . . . 4 .
    . . . . . . .

    7 x 7, islands up to 9, seed 2

    . . 3 . 2 . .
    3 . . . . . .
    . . . . . . .
    . . . . 3 . .
    . 2 . . . 4 .
    3 . . . . . .
    . . . . . . .

    7 x 7, islands up to 9, seed 3

    . . . 2 . . .
    . . . . 2 . .
    . . . . . . .
    3 . 5 . . . .
    . 2 . . . 3 .
    . . . . . . .
    . . . . . . .

    """
  with_tool(() => {
    expect run_command("--width 7 --height 7 --seed 1 --count 3")
      == CommandResult { stdout: expected }
  })
}

test "a seed whose puzzle is already in the set is passed over in silence" with scenarios {
  expected = """
    4 x 4, islands up to 9, seed 1

    . . 3 .
    . . . .
    2 . . .
    . . . .

    4 x 4, islands up to 9, seed 2

    2 . 1 .
    . . . .
    . . . .
    . 3 . .

    4 x 4, islands up to 9, seed 4

    2 . . .
    . . . .
    . . . .
    . 2 . 3

    """
  with_tool(() => {
    expect run_command("--width 4 --height 4 --seed 1 --count 3")
      == CommandResult { stdout: expected }
  })
}

test "a first seed that finds no puzzle is passed over, even with --count 1" with scenarios {
  expected = """
    3 x 4, islands up to 9, seed 15, hard, 1 stall

    4 . .
    . . .
    . . 1
    . . .

    """
  with_tool(() => {
    options = "--width 3 --height 4 --level hard --seed 13"
    expect run_command("{options} --count 1") == CommandResult { stdout: expected }
    expect run_command(options) == CommandResult { exit_code: 1, stderr: "islands: {GaveUp {}}\n" }
  })
}

test "a set goes on from the largest seed to 0" with scenarios {
  expected = """
    5 x 5, islands up to 4, seed 18446744073709551615

    4 . . . .
    . . . 2 .
    . . . . .
    . . 2 . .
    . . . . .

    5 x 5, islands up to 4, seed 0

    . . . . .
    4 . . . .
    . . . 2 .
    2 . . . .
    . . . . 3

    """
  with_tool(() => {
    expect run_command("--width 5 --height 5 --largest 4 --seed 18446744073709551615 --count 2")
      == CommandResult { stdout: expected }
  })
}

// Returns the options that a caption such as "4 x 5, islands up to 9, seed 1, easy, 0 stalls"
// gives.
fn options_in(caption: Str) -> Text {
  words = caption.replace(",", "").words().map(word => Text(word))
  level = if words.get(9) is some(name) { " --level {name}" } else { "" }
  "--width {words[0]} --height {words[2]} --largest {words[6]} --seed {words[8]}{level}"
}

test "each puzzle of a set is different, and its caption makes the same text and sheets again"
    with scenarios {
  options = each(
    "--width 3 --height 3 --largest 4 --seed 1",
    "--width 3 --height 4 --level hard --seed 13",
    "--width 4 --height 3 --level easy",
  )
  with_tool(() => {
    set = run_command("{options} --count 8 --out set")
    parts = set.stdout.split_text("\n\n").map(part => Text(part.trim_end()))
    expect set.exit_code == 0 and parts.size == 16
    expect Set.of(parts.chunks(2).map(pair => pair[1])).size == 8

    alone = parts.chunks(2).map(pair => run_command("{options_in(pair[0])} --out alone").stdout)
    expect set.stdout == alone.join("\n")
    expect io.list_names("set") == io.list_names("alone") and io.list_names("set").size == 16
    for name in io.list_names("set") { expect read_file("set/{name}") == read_file("alone/{name}") }
  })
}

test "a set that can't be filled is given up, and none of it is printed or saved" with scenarios {
  set_time_limit(120s)
  (options, message) = each(
    ("--count 5", "after finding 4 different puzzles"),
    ("--count 1 --level hard", "without finding a puzzle"),
  )
  with_tool(() => {
    expect run_command("--width 2 --height 2 --seed 1 {options} --out club") == CommandResult {
      exit_code: 1,
      stderr: "islands: the search gave up {message}, so try other options\n",
    }

    expect io.list_names("club").is_empty()
  })
}
