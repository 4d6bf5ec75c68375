import random
import ./model { obeys_rules }

type SmallSide = Int where 2 <= it <= 9
type SmallLargest = Int where 2 <= it <= 30
type Change = move_number | regrow

fn Lake.land(self) -> Set<Cell> {
  Set.of(@chart.spots_marked(:land).map(spot => @chart.cell_at(spot)))
}

test "a lake obeys the rules when it's grown, and after each change" (
  width: SmallSide,
  height: SmallSide,
  largest: SmallLargest,
  seed: u32,
  changes: List<Change>,
) {
  var rng = random.new(seed)
  var lake = Lake.grow(Grid { width, height }, largest, edit rng)
  expect obeys_rules(lake.puzzle(), lake.land())
  for change in changes {
    cell = Cell { row: rng.below(height), column: rng.below(width) }
    before = lake.land()
    match change {
      :move_number => lake.move_number_near(cell, edit rng)
      :regrow => lake.regrow_near(cell, edit rng)
    }

    expect obeys_rules(lake.puzzle(), lake.land())
    expect lake.puzzle().clues.all(clue => clue.size <= largest)
    expect change is :regrow or lake.land() == before
  }
}
