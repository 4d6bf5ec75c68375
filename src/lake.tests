import random
import ./model { obeys_rules }
import ./samples { SideUpTo9 }

type SmallLargest = Int where 2 <= it <= 30

fn Lake.land(self) -> Set<Cell> {
  Set.of(@chart.spots_marked(:land).map(spot => @chart.cell_at(spot)))
}

test "a lake that runs out of tries gives up" {
  var rng = random.new(1)
  grid = Grid { width: 4, height: 4 }
  expect Lake.grow(grid, 9, edit rng, patience: 0) fails GaveUp {}

  // There's no land for a walk to come to.
  var lake = Lake.grow(grid, 9, edit rng)
  lake.sink(lake.chart.spots_marked(:land))
  expect lake.change(:regrow, Cell { row: 0, column: 0 }, edit rng) fails GaveUp {}
}

test "a lake obeys the rules when it's grown, and after each change" (
  width: SideUpTo9,
  height: SideUpTo9,
  largest: SmallLargest,
  seed: u32,
  changes: List<Change>,
) {
  var rng = random.new(seed)
  var lake = Lake.grow(Grid { width, height }, largest, edit rng)
  expect obeys_rules(lake.puzzle(), lake.land())
  for change in changes {
    cell = Cell { row: rng.below(height), column: rng.below(width) }
    before = lake.land()
    lake.change(change, cell, edit rng)
    expect obeys_rules(lake.puzzle(), lake.land())
    expect lake.puzzle().clues.all(clue => clue.size <= largest)
    expect change is not :move_number or lake.land() == before
  }
}
