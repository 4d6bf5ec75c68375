import random
import ./grid { Grid }
import ./lake { Lake }
import ./levels { Level }
import ./model { cells_drawn, land_drawn, puzzle_drawn }
import ./samples { SideUpTo8 }
import ./solver { solve }
import ./steps { Reason }

// Whether the reason settles the cell that's drawn as `?`.
fn forces(reason: Reason, drawing: Str) -> Bool {
  known = Known {
    land: land_drawn(drawing),
    water: Set.of(cells_drawn(drawing, byte => byte == '#')),
  }

  cell = cells_drawn(drawing, byte => byte == '?')[0]
  is_forced(puzzle_drawn(drawing), known, Step { cell, reason })
}

test "each reason is accepted where it holds, and refused where it just fails to" {
  expect forces(:separation, "5?5 ...") and not forces(:separation, "5?. ..5")
  expect forces(:separation, "2?o ...") and not forces(:separation, "3?o ...")
  expect forces(:reach, "3..? ....") and not forces(:reach, "4..? ....")
  expect forces(:reach, "4#? ...") and not forces(:reach, "5#? ...")
  expect forces(:water_escape, "#?# .3.") and not forces(:water_escape, "#?# ... .3.")
  expect forces(:island_escape, ".3? ##.") and not forces(:island_escape, ".2? ##.")
  expect forces(:island_escape, "4?o ...") and not forces(:island_escape, "5?o ...")
  expect forces(:pool, "##. #?3") and not forces(:pool, "#.. #?3")
  expect forces(:coast, "2.. .?.") and not forces(:coast, ".2. ?..")
  expect forces(:coast, "4...? #####") and not forces(:coast, "5....? ######")
  expect forces(:coast, "3.o ?#. ##.") and not forces(:coast, "3.. ?#. #..")
  expect forces(:far_pool, "3.?. ....") and not forces(:far_pool, "4.?. ....")
  expect forces(:far_pool, "3?.. ....") and not forces(:far_pool, "3?.. ...2")
}

test "reach is refused for a cell that's water for some other reason" {
  expect not forces(:reach, "3?. .#2 .##")  // As land, it would leave the 2 no room.
  expect not forces(:reach, "3.?. .##2 .###")  // The same, a cell further on.
  expect not forces(:reach, "5?5 ...") and not forces(:reach, "2o? ...")  // That's separation.
}

test "a solve is refused if a step is missing, repeated, outside the grid or wrongly explained" {
  puzzle = puzzle_drawn("2..1 .... 1..2")
  steps = solve(puzzle, :medium).steps
  expect verify(puzzle, steps) is not none
  expect verify(puzzle, steps[..steps.size - 1]) is none
  expect verify(puzzle, steps + [steps[0]]) is none
  expect verify(puzzle, steps + [Step { cell: Cell { row: 9, column: 9 }, reason: :reach }]) is none
  expect verify(puzzle, [Step { ..steps[0], reason: :water_escape }] + steps[1..]) is none
}

test "a lucky guess is refused, whatever reasons are given for it" {
  steps = [
    Step { cell: Cell { row: 1, column: 1 }, reason: :reach },
    Step { cell: Cell { row: 0, column: 1 }, reason: each(Reason.all) },
    Step { cell: Cell { row: 1, column: 0 }, reason: each(Reason.all) },
  ]
  expect verify(puzzle_drawn("2. .."), steps) is none
}

test "the solver takes only forced steps, and misses none but an island's escape" (
  width: SideUpTo8,
  height: SideUpTo8,
  level: Level,
  seed: u32,
) {
  var rng = random.new(seed)
  puzzle = Lake.grow(Grid { width, height }, rng.between(2, 9), edit rng).puzzle()
  attempt = solve(puzzle, level)
  var known = Known.at_start(puzzle)
  for step in attempt.steps {
    expect is_forced(puzzle, known, step)
    known.settle(step.cell, step.reason.makes_land)
  }

  expect (verify(puzzle, attempt.steps) is not none) == attempt.unsettled.is_empty()
  for cell in attempt.unsettled {
    for reason in [Reason.separation, :reach, :water_escape, :pool] {
      expect not is_forced(puzzle, known, Step { cell, reason })
    }

    for reason in Reason.all.filter(each => each.is_hard and level is :hard) {
      expect not is_forced(puzzle, known, Step { cell, reason })
    }
  }
}
