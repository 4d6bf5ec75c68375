import ./model { all_answers, land_drawn, obeys_rules, puzzle_drawn, shading }

fn is_accepted(drawing: Str) -> Bool {
  answer_from(puzzle_drawn(drawing), land_drawn(drawing)) is not none
}

test "a map that obeys every rule is an answer" {
  expect is_accepted("2o#1 #### 1#o2")
  expect is_accepted("### #1# ###")
  expect is_accepted("4o oo")
}

test "a map that breaks any one rule is refused" {
  expect not is_accepted("3o#1 #### 1#o2")  // An island is too small.
  expect not is_accepted("1o#1 #### 1#o2")  // An island is too large.
  expect not is_accepted("2o#o #### 1#o2")  // An island has no number.
  expect not is_accepted("22#1 #### 1#o2")  // An island has two numbers.
  expect not is_accepted("11#1 #### 1#o2")  // Two islands share an edge.
  expect not is_accepted("1# #1")           // The water only meets at a corner.
  expect not is_accepted("2o#1 #### 1###")  // There's a pool.
}

test "an island can't be padded with a repeated cell, a distant one or one outside the grid" {
  puzzle = puzzle_drawn("2.. ...")
  corner = Cell { row: 0, column: 0 }
  for extra in [corner, corner.moved(1, 2), corner.moved(-1, 0)] {
    rest = puzzle.grid.cells().filter(cell => cell != corner and cell != extra)
    water = flood(corner.moved(1, 0), Set.of(rest))
    expect not is_answer(Answer { islands: [[corner, extra]], water: water.keys() }, puzzle)
  }
}

test "the check agrees with the model on every shading of some small puzzles" {
  puzzle = puzzle_drawn(each("2... .... ...3", "3.. ... ..1", "..... .5...", "... .4. ... 1.."))
  var accepted = 0
  for bits in 0..1 << (puzzle.grid.width * puzzle.grid.height) {
    land = shading(puzzle.grid, bits)
    if not puzzle.clues.all(clue => land.has(clue.cell)) { continue }
    is_right = obeys_rules(puzzle, land)
    expect (answer_from(puzzle, land) is not none) == is_right
    accepted += Int(is_right)
  }

  expect accepted > 0 and accepted == all_answers(puzzle).size
}
