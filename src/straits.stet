// Finds the cells that the water has to pass through.
import ./chart { Chart }

// A spot on the path of the depth-first search. `earliest` is the earliest visit that the spots
// below it can flow back to.
type Visit { spot: Int, earliest: Int, sides_tried: Int = 0, has_water: Bool }

// Returns the unknown spots that, as land, would leave some known water cut off from the rest.
// These are the articulation points of all that isn't land, found by Hopcroft and Tarjan's method.
// The search starts in water, so a branch that holds water and has no other way back is enough.
pub fn straits_of(chart: Chart) -> List<Int> {
  claim terminates
  claim chart.has_marked(result, :unknown)

  start = chart.marks.find(:water) else return []
  var straits = List<Int>(), visited_at = List.filled(chart.marks.size, 0), clock = 1
  var path: List<Visit> = [Visit { spot: start, earliest: 1, has_water: true }]
  visited_at[start] = 1
  loop {
    // Each time around, it visits a new spot, or goes back along the path, or tries another side.
    decreases (
      visited_at.count(time => time <= 0),
      path.size,
      max(4 - path[path.size - 1].sides_tried, 0),
    )

    edit last = path[path.size - 1]
    if last.sides_tried < 4 {
      next = chart.neighbors(last.spot)[last.sides_tried]
      last.sides_tried += 1
      if visited_at[next] > 0 {
        last.earliest = min(last.earliest, visited_at[next])
      } else if chart.marks[next] is :water | :unknown {
        clock += 1
        visited_at[next] = clock
        path.push(Visit { spot: next, earliest: clock, has_water: chart.marks[next] is :water })
      }

      continue
    }

    if path.size == 1 { return straits }
    branch = path.remove(path.size - 1)
    edit parent = path[path.size - 1]
    is_cut_off = branch.has_water and branch.earliest >= visited_at[parent.spot]
    if is_cut_off and chart.marks[parent.spot] is :unknown { straits.push(parent.spot) }
    parent.earliest = min(parent.earliest, branch.earliest)
    parent.has_water = parent.has_water or branch.has_water
  }
}
