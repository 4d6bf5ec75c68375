// The steps that a solve is made of.
import ./grid { Cell }

// Why a cell is settled, what that makes it, and whether only hard puzzles need that reason.
pub table Reason | makes_land: Bool | is_hard: Bool {
  separation     | false            | false  // As land, it would join or overfill islands.
  reach          | false            | false  // No number's island can stretch to it.
  water_escape   | false            | false  // As land, it would cut the water in two.
  island_escape  | true             | false  // As water, it would stunt or strand an island.
  pool           | true             | false  // As water, it would complete a two-by-two block.
  coast          | false            | true   // An island borders it, however it is finished.
  far_pool       | true             | true   // As water, it would put a block out of reach.
}

pub data Step { cell: Cell, reason: Reason }
