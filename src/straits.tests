import random
import ./chart { Mark }
import ./grid { Grid }
import ./model { pieces }

test "the straits are just the cells that would part the water" (seed: u32) {
  var rng = random.new(seed)
  grid = Grid { width: rng.between(2, 6), height: rng.between(2, 6) }
  var chart = Chart.filled(grid, :land)
  loose = pieces(grid.cells().filter(_ => rng.chance(0.7))).max_by(piece => piece.size) else return
  water = loose.filter(_ => rng.chance(0.3))
  for cell in loose {
    chart.marks[chart.spot_of(cell)] = if water.has(cell) { Mark.water } else { :unknown }
  }

  expected = loose.filter(raised => {
    not water.has(raised)
      and pieces(loose.filter(cell => cell != raised))
          .count(piece => piece.any(cell => water.has(cell)))
        > 1
  })

  expect Set.of(straits_of(chart).map(spot => chart.cell_at(spot))) == Set.of(expected)
}
