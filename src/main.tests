// These tests run the real main on a simulated machine.
import server/scenarios { CommandResult, main_host, read_file, write_file, run_command }
import ./levels { Level }
import ./maker { Recipe }
import ./patience { GaveUp }
import ./samples { recipe_for }
import ./text { puzzle_text }

pub fn with_tool(scene: fn()) { scenarios.run(main, autostart: false, scene) }

// Expects the run to end with this exit code and print nothing, and returns its standard error.
pub fn error_from(arguments: Str, exit_code: Int) -> Text {
  result = run_command(arguments)
  expect result.exit_code == exit_code and result.stdout == ""
  result.stderr
}

test "it prints the puzzle that the options ask for" with scenarios {
  made = make(recipe_for(6, 4, 7, largest: 5))
  with_tool(() => {
    expect run_command("--width 6 --height 4 --largest 5 --seed 7")
      == CommandResult { stdout: "6 x 4, islands up to 5, seed 7\n\n{puzzle_text(made.puzzle)}" }
  })
}

test "the seed that it picks is printed, and makes the same puzzle again" with scenarios {
  with_tool(() => {
    first = run_command("--width 5 --height 5")
    seed = first.stdout.lines()[0].words().last() else panic("the caption is missing")
    expect run_command("--width 5 --height 5 --seed {seed}") == first
  })
}

test "an option that's out of range is refused by name" with scenarios {
  with_tool(() => {
    for arguments in [
      "--width 1", "--height 0", "--width 1251", "--width 65536", "--largest 1", "--seed -1",
      "--seed x", "--level tricky", "--count 0", "--count 51",
    ] {
      error = error_from(arguments, exit_code: 2)
      expect error.contains(arguments.cut(' ').0)
    }
  })
}

test "a grid of more than 2,500 cells is refused, before any folder is made" with scenarios {
  (width, height) = each((41, 61), (834, 3), (1250, 1250), (65_535, 65_535))
  with_tool(() => {
    error = error_from("--width {width} --height {height} --out club", exit_code: 2)
    expect error.contains("--width")
    write_file("club", "The name is still free.")
    expect read_file("club") == "The name is still free."
  })
}

test "a grid whose sides are in range but that has too many cells is told the limit"
    with scenarios {
  with_tool(() => {
    error = error_from("--width 41 --height 61 --seed 1", exit_code: 2)
    expect error.contains("2,500")
  })
}

// A bad folder stops the run after the options are read, and before the long search.
test "a grid of just 2,500 cells is accepted" with scenarios {
  (width, height) = each((50, 50), (2, 1250), (1250, 2))
  with_tool(() => {
    write_file("taken", "a file")
    error = error_from("--width {width} --height {height} --out taken", exit_code: 1)
    expect error.contains("taken")
  })
}

// A club may keep just the seed of a puzzle, so a change that alters this one should be deliberate.
test "the README's example" with scenarios {
  expected = """
    7 x 7, islands up to 9, seed 1

    . . . . . . .
    . . 4 . . . .
    . . . . . . .
    . . . . 2 . .
    . . . . . . 3
    6 . . . . 4 .
    . . . . . . .

    """
  with_tool(() => {
    expect run_command("--width 7 --height 7 --seed 1") == CommandResult { stdout: expected }
  })
}

test "the README's example of a level" with scenarios {
  expected = """
    7 x 7, islands up to 9, seed 1, hard, 2 stalls

    . . . . . . .
    . 3 . . 2 . 4
    . . . . . . .
    . 1 . . . . .
    . . 5 . . . .
    . . . . . . 2
    . . . . . . .

    """
  with_tool(() => {
    expect run_command("--width 7 --height 7 --seed 1 --level hard")
      == CommandResult { stdout: expected }
  })
}

// A change could alter these puzzles, and still leave the README's examples as they are.
test "long seeds and other values of --largest give the puzzles that they used to" with scenarios {
  with_tool(() => {
    wide = run_command("--width 12 --height 3 --largest 20 --seed 18446744073709551615")
    expect wide.stdout.lines()[2..]
      == [". 5 . . . . . . 3 . . 4", ". . . . . . . . . . . .", ". . 3 . 2 . . . 3 . . ."]

    small = run_command("--width 5 --height 4 --largest 2 --seed 999999999")
    expect small.stdout.lines()[2..] == [". . . . .", "1 . 2 . .", ". . . . .", "2 . . 2 ."]
  })
}

test "an easy recipe and a medium one give the puzzles that they used to" with scenarios {
  easy = """
    6 x 5, islands up to 2, seed 4, easy, 0 stalls

    . . 2 . . .
    . . . . . .
    2 . 2 . 2 .
    . . . . . .
    . 2 . . 2 .

    """
  medium = """
    10 x 6, islands up to 5, seed 8, medium, 3 stalls

    . . . . 3 . . . 3 .
    . 3 . . . . . . . .
    . . . 2 . . . 5 . .
    . . . . . 2 . . . .
    . . . 2 . . . 2 . .
    . . 3 . . . . . . .

    """
  with_tool(() => {
    expect run_command("--width 6 --height 5 --largest 2 --level easy --seed 4")
      == CommandResult { stdout: easy }
    expect run_command("--width 10 --height 6 --largest 5 --level medium --seed 8")
      == CommandResult { stdout: medium }
  })
}

fn graded(contents: Str) -> CommandResult {
  write_file("ours.txt", contents)
  run_command("--grade ours.txt")
}

test "--grade prints the level and the stalls, and the grid as usual" with scenarios {
  easy = ".  5  .  .  .  . \r\n.  .  .  .  .  4 \r\n.  .  .  .  .  . \r\n"
    + ".  2  .  2  .  . \r\n3  .  .  .  .  . \r\n.  .  .  .  .  . \r\n\r\n"
  tidied = ". 5 . . . .\n. . . . . 4\n. . . . . .\n. 2 . 2 . .\n3 . . . . .\n. . . . . .\n"
  medium = """
    . . . . . . .
    . . 4 . . . .
    . . . . . . .
    . . . . 2 . .
    . . . . . . 3
    6 . . . . 4 .
    . . . . . . .

    """
  hard = ". . 5 . . .\n. . . . . .\n. 3 . 3 . .\n. . . . . .\n. . . . . .\n. . . 2 . .\n"
  with_tool(() => {
    expect graded(easy) == CommandResult { stdout: "6 x 6, easy, 0 stalls\n\n{tidied}" }
    expect graded("7 x 7, islands up to 9, seed 1\n\n{medium}")
      == CommandResult { stdout: "7 x 7, medium, 1 stall\n\n{medium}" }
    expect graded(hard) == CommandResult { stdout: "6 x 6, hard, 1 stall\n\n{hard}" }
  })
}

expect ["club", "a.b/club", "../a/club.v2.txt", "/.club", "club."].map(path => Text(stem(path)))
  == ["club", "club", "club.v2", ".club", "club"]

test "a puzzle that reasoning doesn't finish is reported, and nothing is printed or saved"
    with scenarios {
  (grid, message) = each(
    (
      ". . 3 . .\n. . . . 5\n3 . . . .\n. . . . .\n. . . . 3\n",
      "16 cells stay unsettled, and the first is at row 1, column 1",
    ),
    ("1 . .\n. . .\n. . .\n", "this puzzle has no answer"),
  )
  with_tool(() => {
    write_file("ours.txt", grid)
    expect run_command("--grade ours.txt --out sheets")
      == CommandResult { exit_code: 1, stderr: "islands: {message}\n" }
    expect not io.exists("sheets")
  })
}

test "a file that's malformed or can't be read is refused" with scenarios {
  with_tool(() => {
    expect graded("1 . .\n. . .\n. .\n. . 2\n") == CommandResult {
      exit_code: 2,
      stderr: "islands: ours.txt: line 3: this row isn't as long as the first\n",
    }

    write_file("folder/inside", "")
    for name in ["missing.txt", "folder", "folder/inside"] {
      error = error_from("--grade {name}", exit_code: 2)
      expect error.contains(name)
    }
  })
}

// Returns why the file is refused, and expects that nothing is printed and no folder is made.
fn fault_in(contents: Str) -> Text {
  write_file("ours.txt", contents)
  error = error_from("--grade ours.txt --out sheets", exit_code: 2)
  expect not io.exists("sheets")
  error.trim_prefix("islands: ours.txt: ").trim_end()
}

test "a blank line under the first row is refused, but one under a title isn't" with scenarios {
  with_tool(() => {
    expect fault_in("1 . 1\n\n. . .\n1 . 1\n")
      == "line 2: there's a blank line before the end of the grid"
    expect graded("Week 12, cut down from 9 x 9, for warming up\n\n1 . 1\n. . .\n1 . 1\n")
      == CommandResult { stdout: "3 x 3, easy, 0 stalls\n\n1 . 1\n. . .\n1 . 1\n" }
  })
}

test "a date alone isn't a caption, and a size without its spaces isn't checked" with scenarios {
  grid = "1 . 1\n. . .\n1 . 1\n"
  with_tool(() => {
    expect fault_in("7.1.2027\n\n{grid}").starts_with("line 1: ")
    expect graded("10x10, cut down\n\n{grid}")
      == CommandResult { stdout: "3 x 3, easy, 0 stalls\n\n{grid}" }
  })
}

test "a printout that's cut short is refused, but the rest of a caption isn't checked"
    with scenarios {
  cut_short = """
    10 x 10, islands up to 9, seed 201, hard, 4 stalls

    . . . . . . . . . 4
    . . . . 2 . . . . .
    . . 5 . . . . . 1 .
    . . . 2 . . . . . .
    . . . . . 2 . . . .
    . . . . . . . 5 . .
    2 . 3 . . . . . . .
    . . . . . 6 . 2 . .
    3 . . . . . . . . .

    """
  with_tool(() => {
    expect fault_in(cut_short) == "line 1: the grid is 10 x 9, but the caption gives another size"
    expect graded("2 x 4, islands up to 2, seed 5, hard, 3 stalls\n\n. 2\n. .\n. 4\n. .\n")
      == CommandResult { stdout: "2 x 4, medium, 1 stall\n\n. 2\n. .\n. 4\n. .\n" }
  })
}

test "a byte-order mark is ignored, and a tab counts as a space" with scenarios {
  with_tool(() => {
    for contents in ["\u{feff}1 .\n. .\n", "1\t.\n.\t.\n", "\u{feff}1\t.\r\n.\t.\t\r\n\t\r\n"] {
      expect graded(contents) == CommandResult { stdout: "2 x 2, easy, 0 stalls\n\n1 .\n. .\n" }
    }

    expect fault_in("\u{feff} 4  x\t2, medium, 1 stall\n\t\n. 2\n. .\n. 4\n. .\n")
      == "line 1: the grid is 2 x 4, but the caption gives another size"
  })
}

test "--grade refuses any option but --out, even with its usual value" with scenarios {
  option = each("--width 10", "--height 10", "--largest 9", "--seed 1", "--level easy", "--count 1")
  with_tool(() => {
    expect graded("4 .\n. .\n").exit_code == 0
    error = error_from("--grade ours.txt {option}", exit_code: 2)
    expect error.contains("--grade")
  })
}

test "--level is in the caption and the sheets' names, and grading the printout agrees"
    with scenarios {
  (level, grade) =
    each(("easy", "easy, 0 stalls"), ("medium", "medium, 1 stall"), ("hard", "hard, 1 stall"))
  with_tool(() => {
    made = run_command("--width 6 --height 5 --seed 1 --level {level} --out club")
    caption = "6 x 5, islands up to 9, seed 1, {grade}"
    expect made.exit_code == 0 and made.stdout.lines()[0] == caption
    expect graded(made.stdout).stdout == made.stdout.replace("islands up to 9, seed 1, ", "")
    expect io.list_names("club") == ["6x5-9-1-{level}-key.svg", "6x5-9-1-{level}-puzzle.svg"]
    for name in io.list_names("club") { expect io.read_text("club/{name}").contains(">{caption}<") }
  })
}

test "a hard key's third snapshot runs on to its last hard step, made or graded" with scenarios {
  expected = """
    7 x 7, islands up to 9, seed 2, hard, 1 stall

    . . . . 6 . .
    . . . 5 . . .
    . . . . . . .
    . . . . . 2 .
    . . . 2 . . .
    . . . . 2 . .
    . . 5 . . . .

    """
  with_tool(() => {
    expect run_command("--width 7 --height 7 --level hard --seed 2 --out sheets") == CommandResult {
      stdout: expected,
      stderr: "saved sheets/7x7-9-2-hard-puzzle.svg\nsaved sheets/7x7-9-2-hard-key.svg\n",
    }

    write_file("ours.txt", expected)
    expect run_command("--grade ours.txt --out sheets").exit_code == 0
    for name in ["7x7-9-2-hard-key.svg", "ours-key.svg"] {
      key = io.read_text("sheets/{name}")
      for end in [11, 22, 41] { expect key.contains(">After {end} of 43 steps<") }
    }
  })
}

test "a level that isn't found is given up" with scenarios {
  with_tool(() => {
    expect run_command("--width 2 --height 2 --level hard --seed 1")
      == CommandResult { exit_code: 1, stderr: "islands: {GaveUp {}}\n" }
  })
}

test "a medium puzzle with --largest 2 is refused at once, and no folder is made" with scenarios {
  options = each("--width 4 --height 4", "", "--width 20 --height 20 --count 1")
  with_tool(() => {
    error = error_from("--largest 2 --level medium --seed 1 --out sheets {options}", exit_code: 2)
    expect not io.exists("sheets")
    expect error.contains("a medium puzzle needs a --largest of at least 3")
  })
}

test "on a grid with room, options give a puzzle, or are refused and no search would find one"
    with scenarios {
  (level, largest) = (each(Level.all), each(2..=4))
  recipe = recipe_for(6, 6, 1, level, largest)
  var exit_code = 0
  _ = make(recipe) catch GaveUp(_) { exit_code = 2 }
  with_tool(() => {
    options = "--width 6 --height 6 --largest {largest} --seed 1 --level {level.name}"
    expect run_command(options).exit_code == exit_code
    expect run_command("{options} --count 1").exit_code == exit_code
  })
}

test "--count prints the puzzles of the seeds in order, with a blank line between them"
    with scenarios {
  expected = """
    7 x 7, islands up to 9, seed 1

    . . . . . . .
    . . 4 . . . .
    . . . . . . .
    . . . . 2 . .
    . . . . . . 3
    6 . . . . 4 .
    . . . . . . .

    7 x 7, islands up to 9, seed 2

    . . 3 . 2 . .
    3 . . . . . .
    . . . . . . .
    . . . . 3 . .
    . 2 . . . 4 .
    3 . . . . . .
    . . . . . . .

    7 x 7, islands up to 9, seed 3

    . . . 2 . . .
    . . . . 2 . .
    . . . . . . .
    3 . 5 . . . .
    . 2 . . . 3 .
    . . . . . . .
    . . . . . . .

    """
  with_tool(() => {
    expect run_command("--width 7 --height 7 --seed 1 --count 3")
      == CommandResult { stdout: expected }
  })
}

test "a seed whose puzzle is already in the set is passed over in silence" with scenarios {
  expected = """
    4 x 4, islands up to 9, seed 1

    . . 3 .
    . . . .
    2 . . .
    . . . .

    4 x 4, islands up to 9, seed 2

    2 . 1 .
    . . . .
    . . . .
    . 3 . .

    4 x 4, islands up to 9, seed 4

    2 . . .
    . . . .
    . . . .
    . 2 . 3

    """
  with_tool(() => {
    expect run_command("--width 4 --height 4 --seed 1 --count 3")
      == CommandResult { stdout: expected }
  })
}

test "a first seed that finds no puzzle is passed over, even with --count 1" with scenarios {
  expected = """
    3 x 4, islands up to 9, seed 15, hard, 1 stall

    4 . .
    . . .
    . . 1
    . . .

    """
  with_tool(() => {
    options = "--width 3 --height 4 --level hard --seed 13"
    expect run_command("{options} --count 1") == CommandResult { stdout: expected }
    expect run_command(options) == CommandResult { exit_code: 1, stderr: "islands: {GaveUp {}}\n" }
  })
}

test "a set goes on from the largest seed to 0" with scenarios {
  expected = """
    5 x 5, islands up to 4, seed 18446744073709551615

    4 . . . .
    . . . 2 .
    . . . . .
    . . 2 . .
    . . . . .

    5 x 5, islands up to 4, seed 0

    . . . . .
    4 . . . .
    . . . 2 .
    2 . . . .
    . . . . 3

    """
  with_tool(() => {
    expect run_command("--width 5 --height 5 --largest 4 --seed 18446744073709551615 --count 2")
      == CommandResult { stdout: expected }
  })
}

// Returns the options that a caption such as "4 x 5, islands up to 9, seed 1, easy, 0 stalls"
// gives.
fn options_in(caption: Str) -> Text {
  words = caption.replace(",", "").words().map(word => Text(word))
  level = if words.get(9) is some(name) { " --level {name}" } else { "" }
  "--width {words[0]} --height {words[2]} --largest {words[6]} --seed {words[8]}{level}"
}

test "each puzzle of a set is different, and its caption makes the same text and sheets again"
    with scenarios {
  options = each(
    "--width 3 --height 3 --largest 4 --seed 1",
    "--width 3 --height 4 --level hard --seed 13",
    "--width 4 --height 3 --level easy",
  )
  with_tool(() => {
    set = run_command("{options} --count 8 --out set")
    parts = set.stdout.split_text("\n\n").map(part => Text(part.trim_end()))
    expect set.exit_code == 0 and parts.size == 16
    expect Set.of(parts.chunks(2).map(pair => pair[1])).size == 8

    alone = parts.chunks(2).map(pair => run_command("{options_in(pair[0])} --out alone").stdout)
    expect set.stdout == alone.join("\n")
    expect io.list_names("set") == io.list_names("alone") and io.list_names("set").size == 16
    for name in io.list_names("set") { expect read_file("set/{name}") == read_file("alone/{name}") }
  })
}

test "a set that can't be filled is given up, and none of it is printed or saved" with scenarios {
  set_time_limit(120s)
  (options, message) = each(
    ("--count 5", "after finding 4 different puzzles"),
    ("--count 1 --level hard", "without finding a puzzle"),
  )
  with_tool(() => {
    expect run_command("--width 2 --height 2 --seed 1 {options} --out club") == CommandResult {
      exit_code: 1,
      stderr: "islands: the search gave up {message}, so try other options\n",
    }

    expect io.list_names("club").is_empty()
  })
}

test "--grade reads one puzzle, and not a set" with scenarios {
  with_tool(() => {
    expect fault_in(run_command("--width 4 --height 4 --seed 1 --count 2").stdout)
      == "line 7: there's a blank line before the end of the grid"
  })
}
