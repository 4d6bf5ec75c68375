// Gathers a number from its digits, one at a time.
must only panic explicitly

import ./grid { most_cells }

// Every number in a file counts cells, whether it's an island's size or a grid's width or height.
pub type CellCount = Int where 0 <= it <= most_cells

// Returns none if the byte isn't a digit, or makes the number too large for any grid.
pub fn with_digit(start: CellCount, byte: u8) -> CellCount? {
  CellCount.of(10 * start + try byte.to_digit(10))
}
