import ./grid { Cell }
import ./model { puzzle_drawn }
import ./rules { Clue }

fn attribute(element: Str, name: Str) -> Str {
  (_, some(rest)) = element.cut_text(" {name}=\"") else panic("no {name} in {element}")
  rest.cut('"').0
}

// Returns the cell that an element's x and y fall in.
fn cell_under(element: Str) -> Cell {
  x = attribute(element, "x").to_int() else panic("x isn't a number")
  y = attribute(element, "y").to_int() else panic("y isn't a number")
  Cell { row: y / cell_size, column: x / cell_size }
}

fn elements(svg: Str, class: Str) -> List<Str> {
  svg.lines().filter(line => line.contains(" class=\"{class}\""))
}

fn content(element: Str) -> Str { (element.cut('>').1 else "").cut('<').0 }

fn clues_in(svg: Str) -> List<Clue> {
  elements(svg, "number").map(element => Clue {
    cell: cell_under(element),
    size: content(element).to_int() else panic("a clue isn't a number"),
  })
}

test "the puzzle sheet has the caption, and each number in its cell" {
  puzzle = puzzle_drawn("2..1 .... 1..2")
  svg = puzzle_sheet(puzzle, "seed 5").text()
  expect clues_in(svg) == puzzle.clues
  expect svg.starts_with("<svg ") and svg.ends_with("</svg>\n") and svg.contains(">seed 5<")
}
