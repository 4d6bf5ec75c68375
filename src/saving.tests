// What a run saves with --out, and what it says when it can't.
import file_details
import server/scenarios { CommandResult, main_host, read_file, run_command, write_file }
import ./grade_job { read_puzzle }
import ./grader { reason_out }
import ./main { error_from, with_tool }
import ./maker { make }
import ./samples { recipe_for }

type Obstacle = folder | read_only_file | link

fn Obstacle.put_at(self, path: Path) {
  match self {
    :folder => io.make_folders(path)
    :read_only_file => {
      io.save(path, "Keep this.")
      file_details.chmod(path, 0o444)
    }
    :link => file_details.make_symlink("../elsewhere", path)
  }
}

// One puzzle

test "--out makes the folder and saves the sheets there" with scenarios {
  recipe = recipe_for(6, 4, 7)
  made = make(recipe)
  with_tool(() => {
    expect run_command("--width 6 --height 4 --seed 7 --out club/june") == CommandResult {
      stdout: run_command("--width 6 --height 4 --seed 7").stdout,
      stderr: "saved club/june/6x4-9-7-puzzle.svg\nsaved club/june/6x4-9-7-key.svg\n",
    }

    expect read_file("club/june/6x4-9-7-puzzle.svg")
      == puzzle_sheet(made.puzzle, recipe.caption(made.puzzle)).text()
    expect read_file("club/june/6x4-9-7-key.svg")
      == key_sheet(made, recipe.caption(made.puzzle)).text()
  })
}

test "a folder that can't be made is reported, and nothing is printed" with scenarios {
  with_tool(() => {
    write_file("taken", "a file")
    error = error_from("--out taken", exit_code: 1)
    expect error.contains("taken")
    expect read_file("taken") == "a file"
  })
}

// This grid's search would take far longer than a test may.
test "a folder that can't be written in is reported before the search" with scenarios {
  with_tool(() => {
    io.make_folders("club")
    file_details.chmod("club", 0o555)
    error = error_from("--width 50 --height 50 --out club", exit_code: 1)
    expect error.contains("denied")
  })
}

test "a sheet that can't be saved is reported, and nothing is printed" with scenarios {
  name = each("4x4-9-1-puzzle.svg", "4x4-9-1-key.svg")
  with_tool(() => {
    write_file("club/{name}/inside", "A folder has the sheet's name.")
    error = error_from("--width 4 --height 4 --seed 1 --out club", exit_code: 1)
    expect error.contains("islands: ") and not error.contains("saved club/{name}")
  })
}

// A small grid shows which files a run saves. The large one's search would outlast the test.
test "whatever is in the way of any file is reported before the search" with scenarios {
  obstacle = each(Obstacle.all)
  with_tool(() => {
    expect run_command("--width 2 --height 2 --seed 1 --out small").exit_code == 0
    names = io.list_names("small").map(name => name.replace("2x2", "50x50"))
    expect names.size >= 2
    for name in names {
      io.make_folders("club")
      obstacle.put_at("club/{name}")
      error = error_from("--width 50 --height 50 --seed 1 --out club", exit_code: 1)
      expect error.contains(name)
      expect io.list_names("club") == [name]
      io.remove_tree("club")
    }
  })
}

// There's room to begin a save, so this isn't found until the puzzle has been made.
test "a disk that fills up is reported, and a sheet that's already there is kept whole"
    with scenarios {
  room = each(0, 2000)
  with_tool(() => {
    write_file("club/4x4-9-1-key.svg", "An old key.")
    main_host().edit_disk(disk => disk.free_bytes = room)
    error = error_from("--width 4 --height 4 --seed 1 --out club", exit_code: 1)
    expect error.contains("islands: ")
    expect not error.contains("saved club/4x4-9-1-key.svg")
    expect read_file("club/4x4-9-1-key.svg") == "An old key."
  })
}

// A set

test "--count with --out saves both sheets of each puzzle" with scenarios {
  expected = """
    6 x 6, islands up to 9, seed 5, hard, 3 stalls

    . . 4 . . 4
    . . . . . .
    . . . . . .
    3 . . . . 3
    . . . . . .
    . . . . . 4

    6 x 6, islands up to 9, seed 6, hard, 2 stalls

    . 5 . . . .
    . . . . . .
    . . . . . 4
    3 . 2 . . .
    . . . 3 . .
    . . . . . 2

    """
  with_tool(() => {
    expect run_command("--width 6 --height 6 --level hard --seed 5 --count 2 --out sheets")
      == CommandResult {
        stdout: expected,
        stderr: "saved sheets/6x6-9-5-hard-puzzle.svg\nsaved sheets/6x6-9-5-hard-key.svg\n"
          + "saved sheets/6x6-9-6-hard-puzzle.svg\nsaved sheets/6x6-9-6-hard-key.svg\n",
      }
  })
}

// This grid's search would take far longer than a test may.
test "a folder that can't hold a set is reported before the search" with scenarios {
  options = each("--count 50", "--seed 1 --count 2")
  with_tool(() => {
    write_file("taken", "a file")
    io.make_folders("locked")
    file_details.chmod("locked", 0o555)
    for folder in ["taken", "locked"] {
      error = error_from("--width 50 --height 50 {options} --out {folder}", exit_code: 1)
      expect error.starts_with("islands: \"{folder}\": ")
    }
  })
}

test "whatever is in the way of a seed that's passed over doesn't matter" with scenarios {
  obstacle = each(Obstacle.all)
  (options, name, saved) = each(
    ("--width 4 --height 4 --seed 1 --count 3", "4x4-9-3-key.svg", 6),
    ("--width 3 --height 4 --level hard --seed 13 --count 1", "3x4-9-13-hard-key.svg", 2),
  )
  with_tool(() => {
    io.make_folders("club")
    obstacle.put_at("club/{name}")
    result = run_command("{options} --out club")
    expect result.exit_code == 0 and result.stdout == run_command(options).stdout
    expect io.list_names("club").size == saved + 1
  })
}

// The set can't be filled, so the obstacle would go unreported if it were only met at the end.
test "whatever is in the way of a set's sheet is reported once its puzzle is found" with scenarios {
  (obstacle, name) = (each(Obstacle.all), each("2x2-9-1-puzzle.svg", "2x2-9-2-key.svg"))
  with_tool(() => {
    io.make_folders("club")
    obstacle.put_at("club/{name}")
    error = error_from("--width 2 --height 2 --seed 1 --count 5 --out club", exit_code: 1)
    expect error.contains(name)
    expect io.list_names("club") == [name]
  })
}

test "a disk that fills up partway through a set is reported, and nothing is printed"
    with scenarios {
  with_tool(() => {
    expect run_command("--width 4 --height 4 --seed 1 --out one").exit_code == 0
    room = io.list_names("one").sum(name => io.read("one/{name}").size) + 1000
    main_host().edit_disk(disk => disk.free_bytes = room)
    error = error_from("--width 4 --height 4 --seed 1 --count 3 --out club", exit_code: 1)
    expect error.contains("islands: ")
    expect io.list_names("club") == io.list_names("one")
  })
}

// A graded puzzle

test "--grade with --out saves both sheets, named after the file" with scenarios {
  grid = """
    . . . . . . . . . .
    . 5 . . . . 3 . . .
    . . . 2 . . . 3 . .
    . . . . . . . . . .
    . 2 . . . . . . . .
    . . 5 . . . 3 . . .
    . . . . . . . 3 . .
    . . 3 . . . . . . 5
    5 . . . . 2 . . . .
    . . . 2 . . . . . .

    """
  caption = "10 x 10, hard, 5 stalls"
  with_tool(() => {
    write_file("march/club.txt", grid)
    expect run_command("--grade march/club.txt --out sheets") == CommandResult {
      stdout: "{caption}\n\n{grid}",
      stderr: "saved sheets/club-puzzle.svg\nsaved sheets/club-key.svg\n",
    }

    solved = reason_out(read_puzzle("march/club.txt"))
    expect read_file("sheets/club-puzzle.svg") == puzzle_sheet(solved.puzzle, caption).text()
    expect read_file("sheets/club-key.svg") == key_sheet(solved, caption).text()
  })
}

test "-o is short for --out, and a graded name loses only its last extension" with scenarios {
  with_tool(() => {
    write_file("june/club.v2.txt", "012 . . .\n. . . .\n. . . .")
    expect run_command("--grade june/club.v2.txt -o sheets") == CommandResult {
      stdout: "4 x 3, medium, 1 stall\n\n12  .  .  .\n .  .  .  .\n .  .  .  .\n",
      stderr: "saved sheets/club.v2-puzzle.svg\nsaved sheets/club.v2-key.svg\n",
    }
  })
}

test "a graded key that can't be saved is reported, and leaves no handout" with scenarios {
  with_tool(() => {
    write_file("ours.txt", "4 .\n. .\n")
    write_file("club/ours-key.svg/inside", "A folder has the sheet's name.")
    error = error_from("--grade ours.txt --out club", exit_code: 1)
    expect error.contains("ours-key.svg")
    expect io.list_names("club") == ["ours-key.svg"]
  })
}
