// The steps that a solve is made of.
import ./grid { Cell }

// Why a cell is settled, and what that makes it.
pub table Reason | makes_land: Bool {
  separation     | false  // As land, it would join two numbers, or make an island too large.
  reach          | false  // No number's island can stretch to it.
  water_escape   | false  // As land, it would cut the water in two.
  island_escape  | true   // As water, it would leave an island too small, or land with no number.
  pool           | true   // As water, it would complete a two-by-two block.
}

pub data Step { cell: Cell, reason: Reason }
