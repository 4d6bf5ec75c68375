// What a run prints when it makes a puzzle or a set.
import server/scenarios { CommandResult, read_file, run_command }
import ./main { with_tool }
import ./patience { GaveUp }
import ./samples { recipe_for }
import ./text { puzzle_text }

test "it prints the puzzle that the options ask for" with scenarios {
  made = make(recipe_for(6, 4, 7, largest: 5))
  with_tool(() => {
    expect run_command("--width 6 --height 4 --largest 5 --seed 7")
      == CommandResult { stdout: "6 x 4, islands up to 5, seed 7\n\n{puzzle_text(made.puzzle)}" }
  })
}

test "the seed that it picks is printed, and makes the same puzzle again" with scenarios {
  with_tool(() => {
    first = run_command("--width 5 --height 5")
    seed = first.stdout.lines()[0].words().last() else panic("the caption is missing")
    expect run_command("--width 5 --height 5 --seed {seed}") == first
  })
}

test "a level that isn't found is given up" with scenarios {
  with_tool(() => {
    expect run_command("--width 2 --height 2 --level hard --seed 1")
      == CommandResult { exit_code: 1, stderr: "islands: {GaveUp {}}\n" }
  })
}

test "--count prints the puzzles of the seeds in order, with a blank line between them"
    with scenarios {
  expected = """
    7 x 7, islands up to 9, seed 1

    . . . . . . .
    . . 4 . . . .
    . . . . . . .
    . . . . 2 . .
    . . . . . . 3
    6 . . . . 4 .
    . . . . . . .

    7 x 7, islands up to 9, seed 2

    . . 3 . 2 . .
    3 . . . . . .
    . . . . . . .
    . . . . 3 . .
    . 2 . . . 4 .
    3 . . . . . .
    . . . . . . .

    7 x 7, islands up to 9, seed 3

    . . . 2 . . .
    . . . . 2 . .
    . . . . . . .
    3 . 5 . . . .
    . 2 . . . 3 .
    . . . . . . .
    . . . . . . .

    """
  with_tool(() => {
    expect run_command("--width 7 --height 7 --seed 1 --count 3")
      == CommandResult { stdout: expected }
  })
}

test "a seed whose puzzle is already in the set is passed over in silence" with scenarios {
  expected = """
    4 x 4, islands up to 9, seed 1

    . . 3 .
    . . . .
    2 . . .
    . . . .

    4 x 4, islands up to 9, seed 2

    2 . 1 .
    . . . .
    . . . .
    . 3 . .

    4 x 4, islands up to 9, seed 4

    2 . . .
    . . . .
    . . . .
    . 2 . 3

    """
  with_tool(() => {
    expect run_command("--width 4 --height 4 --seed 1 --count 3")
      == CommandResult { stdout: expected }
  })
}

test "a first seed that finds no puzzle is passed over, even with --count 1" with scenarios {
  expected = """
    3 x 4, islands up to 9, seed 15, hard, 1 stall

    4 . .
    . . .
    . . 1
    . . .

    """
  with_tool(() => {
    options = "--width 3 --height 4 --level hard --seed 13"
    expect run_command("{options} --count 1") == CommandResult { stdout: expected }
    expect run_command(options) == CommandResult { exit_code: 1, stderr: "islands: {GaveUp {}}\n" }
  })
}

test "a set goes on from the largest seed to 0" with scenarios {
  expected = """
    5 x 5, islands up to 4, seed 18446744073709551615

    4 . . . .
    . . . 2 .
    . . . . .
    . . 2 . .
    . . . . .

    5 x 5, islands up to 4, seed 0

    . . . . .
    4 . . . .
    . . . 2 .
    2 . . . .
    . . . . 3

    """
  with_tool(() => {
    expect run_command("--width 5 --height 5 --largest 4 --seed 18446744073709551615 --count 2")
      == CommandResult { stdout: expected }
  })
}

// Returns the options that a caption such as "4 x 5, islands up to 9, seed 1, easy, 0 stalls"
// gives.
fn options_in(caption: Str) -> Text {
  words = caption.replace(",", "").words().map(word => Text(word))
  level = if words.get(9) is some(name) { " --level {name}" } else { "" }
  "--width {words[0]} --height {words[2]} --largest {words[6]} --seed {words[8]}{level}"
}

test "each puzzle of a set is different, and its caption makes the same text and sheets again"
    with scenarios {
  options = each(
    "--width 3 --height 3 --largest 4 --seed 1",
    "--width 3 --height 4 --level hard --seed 13",
    "--width 4 --height 3 --level easy",
  )
  with_tool(() => {
    set = run_command("{options} --count 8 --out set")
    parts = set.stdout.split_text("\n\n").map(part => Text(part.trim_end()))
    expect set.exit_code == 0 and parts.size == 16
    expect Set.of(parts.chunks(2).map(pair => pair[1])).size == 8

    alone = parts.chunks(2).map(pair => run_command("{options_in(pair[0])} --out alone").stdout)
    expect set.stdout == alone.join("\n")
    expect io.list_names("set") == io.list_names("alone") and io.list_names("set").size == 16
    for name in io.list_names("set") { expect read_file("set/{name}") == read_file("alone/{name}") }
  })
}

test "a set that can't be filled is given up, and none of it is printed or saved" with scenarios {
  set_time_limit(120s)
  (options, message) = each(
    ("--count 5", "after finding 4 different puzzles"),
    ("--count 1 --level hard", "without finding a puzzle"),
  )
  with_tool(() => {
    expect run_command("--width 2 --height 2 --seed 1 {options} --out club") == CommandResult {
      exit_code: 1,
      stderr: "islands: the search gave up {message}, so try other options\n",
    }

    expect io.list_names("club").is_empty()
  })
}
