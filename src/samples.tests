// The sizes and recipes that tests make their puzzles from.
import ./grid { Grid }
import ./lake { Largest }
import ./levels { Level }
import ./maker { Recipe }

// For generated grids. The slower a test is on each, the smaller its sides.
pub type SideUpTo4 = Int where 2 <= it <= 4
pub type SideUpTo6 = Int where 2 <= it <= 6
pub type SideUpTo7 = Int where 2 <= it <= 7
pub type SideUpTo8 = Int where 2 <= it <= 8
pub type SideUpTo9 = Int where 2 <= it <= 9
pub type SideUpTo12 = Int where 2 <= it <= 12

pub fn recipe_for(
  width: Int,
  height: Int,
  seed: u64,
  level: Level? = none,
  largest: Largest = 9,
) -> Recipe {
  Recipe { grid: Grid { width, height }, largest, seed, level }
}
