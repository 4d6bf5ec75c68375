// Which options are refused, and which are just allowed.
import io
import server/scenarios { read_file, run_command, write_file }
import ./grade_job { graded }
import ./main { error_from, with_tool }
import ./maker { make }
import ./patience { GaveUp }
import ./samples { recipe_for }

test "an option that's out of range is refused by name" with scenarios {
  with_tool(() => {
    for arguments in [
      "--width 1", "--height 0", "--width 1251", "--width 65536", "--largest 1", "--seed -1",
      "--seed x", "--level tricky", "--count 0", "--count 51",
    ] {
      error = error_from(arguments, exit_code: 2)
      expect error.contains(arguments.cut(' ').0)
    }
  })
}

test "a grid of more than 2,500 cells is refused, before any folder is made" with scenarios {
  (width, height) = each((41, 61), (834, 3), (1250, 1250), (65_535, 65_535))
  with_tool(() => {
    error = error_from("--width {width} --height {height} --out club", exit_code: 2)
    expect error.contains("--width")
    write_file("club", "The name is still free.")
    expect read_file("club") == "The name is still free."
  })
}

test "a grid whose sides are in range but that has too many cells is told the limit"
    with scenarios {
  with_tool(() => {
    error = error_from("--width 41 --height 61 --seed 1", exit_code: 2)
    expect error.contains("2,500")
  })
}

// A bad folder stops the run after the options are read, and before the long search.
test "a grid of just 2,500 cells is accepted" with scenarios {
  (width, height) = each((50, 50), (2, 1250), (1250, 2))
  with_tool(() => {
    write_file("taken", "a file")
    error = error_from("--width {width} --height {height} --out taken", exit_code: 1)
    expect error.contains("taken")
  })
}

test "--grade refuses any option but --out, even with its usual value" with scenarios {
  option = each("--width 10", "--height 10", "--largest 9", "--seed 1", "--level easy", "--count 1")
  with_tool(() => {
    expect graded("4 .\n. .\n").exit_code == 0
    error = error_from("--grade ours.txt {option}", exit_code: 2)
    expect error.contains("--grade")
  })
}

test "a medium puzzle with --largest 2 is refused at once, and no folder is made" with scenarios {
  options = each("--width 4 --height 4", "", "--width 20 --height 20 --count 1")
  with_tool(() => {
    error = error_from("--largest 2 --level medium --seed 1 --out sheets {options}", exit_code: 2)
    expect not io.exists("sheets")
    expect error.contains("a medium puzzle needs a --largest of at least 3")
  })
}

test "on a grid with room, options give a puzzle, or are refused and no search would find one"
    with scenarios {
  (level, largest) = (each(Level.all), each(2..=4))
  recipe = recipe_for(6, 6, 1, level, largest)
  var exit_code = 0
  _ = make(recipe) catch GaveUp(_) { exit_code = 2 }
  with_tool(() => {
    options = "--width 6 --height 6 --largest {largest} --seed 1 --level {level.name}"
    expect run_command(options).exit_code == exit_code
    expect run_command("{options} --count 1").exit_code == exit_code
  })
}
