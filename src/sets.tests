import ./grid { Grid }
import ./lake { Largest }
import ./samples { SideUpTo4, recipe_for }
import ./text { puzzle_text }

fn set_of(first: Recipe, count: Int) -> PuzzleSet {
  var set = PuzzleSet.new(first)
  for _ in 0..count { set.add_next() }
  set
}

fn PuzzleSet.seeds(self) -> List<u64> { @members.map(member => member.recipe.seed) }

// README.md's rule for a set, with puzzles compared as they're printed. It never gives up.
fn model_seeds(first: Recipe, count: Int) -> List<u64> {
  var seeds = List<u64>(), grids = Set<Text>(), seed = first.seed
  while seeds.size < count {
    grid = puzzle_text(make(Recipe { ..first, seed }).puzzle) catch GaveUp(_) { "" }
    if grid != "" and not grids.has(grid) {
      grids.add(grid)
      seeds.push(seed)
    }

    seed = if seed == u64.max_value() { 0 } else { seed + 1 }
  }

  seeds
}

// Even the smallest grid has four puzzles.
type Few = Int where 1 <= it <= 4

test "a set has the seeds that the model takes, and the puzzle that each makes alone" (
  width: SideUpTo4,
  height: SideUpTo4,
  largest: Largest,
  seed: u64,
  count: Few,
) {
  first = recipe_for(width, height, seed, largest: largest)
  set = set_of(first, count)
  expect set.seeds() == model_seeds(first, count)
  for member in set.members {
    expect member.recipe == Recipe { ..first, seed: member.recipe.seed }
    expect member.verified.steps == make(member.recipe).steps
    expect member.verified.puzzle == make(member.recipe).puzzle
  }
}

test "seeds that find no puzzle are passed over, among others that repeat one" {
  first = recipe_for(3, 3, 0, :medium, largest: 3)
  expect set_of(first, 4).seeds() == model_seeds(first, 4)
  expect set_of(recipe_for(3, 4, 13, :hard), 1).seeds() == [15]
}

test "after the largest seed comes 0" {
  last = u64.max_value()
  expect set_of(recipe_for(6, 6, last - 1), 4).seeds() == [last - 1, last, 0, 1]
}

test "a turned or mirrored puzzle is different" {
  expect set_of(recipe_for(2, 2, 1), 4).members
      .map(made => puzzle_text(made.verified.puzzle))
      .sorted()
    == [". .\n. 1\n", ". .\n1 .\n", ". 1\n. .\n", "1 .\n. .\n"]
}

test "a set is given up 10,000 repeats after its last new puzzle" {
  set_time_limit(120s)
  var set = set_of(recipe_for(2, 2, 1), 4)
  start = set.next.seed
  expect set.add_next() fails RanDry { found: 4 }
  expect set.next.seed == start + 10_000
}

test "a set of a level that can't be had is given up" {
  set_time_limit(120s)
  var set = PuzzleSet.new(recipe_for(2, 2, 1, :hard))
  expect set.add_next() fails RanDry { found: 0 }
  expect set.next.seed == 501
}

expect [2, 4, 6, 10, 50].map(side => most_barren_seeds(Grid { width: side, height: side }))
  == [500, 390, 77, 10, 10]
