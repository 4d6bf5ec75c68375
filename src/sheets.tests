import ./grid { Grid }
import ./maker { make }
import ./model { obeys_rules, puzzle_drawn }
import ./patience { GaveUp }
import ./picture { Area, Color, Picture, picture_of }
import ./referee { verify }
import ./samples { SideUpTo6, recipe_for }
import ./solver { solve }

fn expect_legible(picture: Picture) {
  for at, paint in picture.paints {
    expect picture.page.holds(paint.area)
    if paint.shape is :patch { continue }
    expect paint.color.brightness() + 100 <= picture.color_under(paint.area).brightness()
    if paint.shape is :label(_) {
      expect paint.area.bottom - paint.area.top >= 12.0
    } else {
      expect paint.weight >= 0.25
    }

    for later in picture.paints[at + 1..] {
      if not later.area.overlaps(paint.area.grown(paint.weight / 2.0)) { continue }

      // Lines may cross, and a frame may hold things. Nothing else is painted over anything.
      expect (paint.shape is :line and later.shape is :line)
        or (paint.shape is :frame and later.shape is :label(_) and paint.area.holds(later.area))
        or (later.shape is :frame and later.area.holds(paint.area))
    }
  }

  frames = picture.frames()
  expect frames.all(frame => frames.count(other => other.overlaps(frame)) == 1)
}

fn verified_drawn(drawing: Str) -> Verified {
  puzzle = puzzle_drawn(drawing)
  verify(puzzle, solve(puzzle, :hard).steps) else panic("{drawing} wasn't solved")
}

const early_hard_puzzle = "....2 4.... ..... ..2.."

test "on both sheets, everything is on the page, stands out, and is clear of the rest" {
  (width, height) = each((2, 2), (2, 12), (18, 2), (7, 6))
  verified = make(recipe_for(width, height, 1))
  longest = recipe_for(width, height, u64.max_value(), largest: Int.max_value())
  for sheet in [
    puzzle_sheet(verified.puzzle, longest.caption(verified.puzzle)),
    key_sheet(verified, longest.caption(verified.puzzle)),
  ] {
    picture = picture_of(sheet.text())
    expect_legible(picture)
    expect picture.words_in(picture.page).has(longest.caption(verified.puzzle))
  }
}

test "the longest caption that has a level fits on both sheets" {
  verified = verified_drawn(early_hard_puzzle)
  caption = "2 x 1250, islands up to {Int.max_value()}, seed {u64.max_value()}, medium, 100 stalls"
  for sheet in [puzzle_sheet(verified.puzzle, caption), key_sheet(verified, caption)] {
    expect_legible(picture_of(sheet.text()))
  }
}

test "any number that a file may have fits in its cell" {
  var puzzle = puzzle_drawn("... .1. ...")
  puzzle.clues[0].size = each(999, 1000, 2500)
  expect_legible(picture_of(puzzle_sheet(puzzle, "").text()))
}

// Where a cell would be, if the frame were cut into equal squares.
fn square_of(cell: Cell, grid: Grid, frame: Area) -> Area {
  side = (frame.right - frame.left) / F64(grid.width)
  expect frame.bottom - frame.top == side * F64(grid.height)
  (left, top) = (frame.left + side * F64(cell.column), frame.top + side * F64(cell.row))
  Area { left, top, right: left + side, bottom: top + side }
}

// The frame has a thin line between each two cells, a heavy one between land and water, and no
// others. Without `land`, there's no outline.
fn expect_lines(picture: Picture, grid: Grid, frame: Area, land: Set<Cell> = Set()) {
  lines = picture.paints.filter(paint => paint.shape is :line and paint.area.overlaps(frame))
  var expected_length = 0.0
  for cell in grid.cells() {
    square = square_of(cell, grid, frame)
    for (next, edge) in [
      (cell.moved(0, 1), Area { ..square, left: square.right }),
      (cell.moved(1, 0), Area { ..square, top: square.bottom }),
    ] {
      if not grid.has(next) { continue }
      is_outlined = land.has(cell) != land.has(next)
      along = lines.filter(line => line.area.holds(edge))
      expect along.count(line => line.weight < 1.0) == 1
      expect along.count(line => line.weight >= 1.5) == Int(is_outlined)
      expected_length += length_of(edge) * F64(1 + Int(is_outlined))
    }
  }

  expect lines.sum(line => length_of(line.area)) == expected_length
}

fn length_of(line: Area) -> F64 { line.right - line.left + line.bottom - line.top }

test "the lines mark out every cell on both sheets, and the finished map's islands" (
  width: SideUpTo6,
  height: SideUpTo6,
  seed: u64,
) {
  verified = make(recipe_for(width, height, seed))
  handout = picture_of(puzzle_sheet(verified.puzzle, "").text())
  key = picture_of(key_sheet(verified, "").text())
  expect handout.frames().size == 1 and key.frames().size == 4
  expect_lines(handout, verified.puzzle.grid, handout.frames()[0])
  for frame in key.frames()[..3] { expect_lines(key, verified.puzzle.grid, frame) }
  expect_lines(key, verified.puzzle.grid, key.frames()[3], Set.of(verified.answer.islands.join([])))
}

// What a reader takes a color for: white is blank, blue is water and a warm color is land.
type Ground = blank | water | land | unclear

fn ground_of(color: Color) -> Ground {
  if color.brightness() == 255 { return :blank }
  if color.blue >= color.red + 40 { return :water }
  if color.red >= color.blue + 40 { :land } else { :unclear }
}

// These are written out again, so that a slip in the program's tables isn't made here too.
table legend_for(reason: Reason) -> (Str, Ground, Str) {
  :separation    => ("s", :water, "Separation: as land, it would join two numbers or make an island too large.")
  :reach         => ("r", :water, "Reach: no number's island can stretch this far.")
  :water_escape  => ("w", :water, "Water's escape: as land, it would cut the water in two.")
  :island_escape => ("i", :land, "Island's escape: as water, it would leave an island too small, or without a number.")
  :pool          => ("p", :land, "Pool: as water, it would complete a two-by-two block.")
  :coast         => ("c", :water, "Coast: an island lacks 3 cells at most, and every way to finish it borders this cell.")
  :far_pool      => ("f", :land, "Far pool: as water, it would leave a two-by-two block that no island can reach.")
}

// Returns the legend's sample squares, which are the patches below the last panel.
fn samples_in(key: Picture) -> List<Area> {
  key.paints
    .filter(paint => paint.shape is :patch and paint.area.top > key.frames()[3].bottom)
    .map(paint => paint.area)
}

test "the legend gives each reason its letter, color and words, but the hard ones only if needed" {
  (verified, count) = each((make(recipe_for(4, 4, 1)), 5), (verified_drawn(early_hard_puzzle), 7))
  key = picture_of(key_sheet(verified, "").text())
  expect_legible(key)
  samples = samples_in(key)
  expect samples.size == count
  for at, reason in Reason.all[..count] {
    (mark, ground, words) = legend_for(reason)
    expect key.words_in(Area { ..samples[at], right: key.page.right }) == [mark, words]
    expect key.words_in(samples[at]) == [mark]
    expect ground_of(key.color_under(samples[at])) == ground
  }
}

// What's seen in a cell. It's dark if it has the color of one of the legend's samples.
data Look { ground: Ground, words: Text = "", is_dark: Bool = false }

fn looks_in(picture: Picture, grid: Grid, frame: Area, dark: [Color]) -> Map<Cell, Look> {
  Map.of(grid.cells(), cell => {
    square = square_of(cell, grid, frame)
    color = picture.color_under(square)
    expect picture.color_under(square.grown(-1.0)) == color
    (
      cell,
      Look {
        ground: ground_of(color),
        words: picture.words_in(square).join(" "),
        is_dark: dark.has(color),
      },
    )
  })
}

fn numbers_on(puzzle: Puzzle, ground: Ground) -> Map<Cell, Look> {
  var looks = Map.of(puzzle.grid.cells(), cell => (cell, Look { ground: :blank }))
  for clue in puzzle.clues { looks[clue.cell] = Look { ground, words: "{clue.size}" } }
  looks
}

fn heading_of(picture: Picture, frame: Area) -> List<Text> {
  picture.words_in(Area { ..frame.grown(110.0), top: frame.top - 30.0, bottom: frame.top })
}

fn expect_panels(verified: Verified) {
  (grid, steps) = (verified.puzzle.grid, verified.steps)
  key = picture_of(key_sheet(verified, "").text())
  frames = key.frames().sorted_by(frame => (frame.top, frame.left))
  dark = samples_in(key).map(sample => key.color_under(sample))

  var shown = 0
  for at, frame in frames[..3] {
    var end = ((at + 1) * steps.size + 3) / 4
    while at == 2 and steps[end..].any(step => step.reason is :coast | :far_pool) { end += 1 }
    var expected = numbers_on(verified.puzzle, :land)
    for index, step in steps[..end] {
      (mark, ground, _) = legend_for(step.reason)
      is_new = index >= shown
      expected[step.cell] = Look { ground, words: if is_new { mark } else { "" }, is_dark: is_new }
    }

    expect heading_of(key, frame) == ["After {end} of {steps.size} steps"]
    expect looks_in(key, grid, frame, dark) == expected
    shown = end
  }

  var finished = numbers_on(verified.puzzle, :land)
  for cell in grid.cells() {
    finished[cell].ground = if verified.answer.water.has(cell) { :water } else { :land }
    finished[cell].is_dark = true
  }

  expect heading_of(key, frames[3]) == ["The finished map"]
  expect looks_in(key, grid, frames[3], dark) == finished
  land = grid.cells().filter(cell => finished[cell].ground is :land)
  expect obeys_rules(verified.puzzle, Set.of(land))
}

test "each of the key's panels shows what its heading says" (
  width: SideUpTo6,
  height: SideUpTo6,
  seed: u64,
) {
  expect_panels(make(recipe_for(width, height, seed)))
}

test "a hard key whose hard steps all come early keeps to the quarters" {
  verified = verified_drawn(early_hard_puzzle)
  expect not verified.steps[3 * verified.steps.size / 4..].any(step => step.reason.is_hard)
  expect_panels(verified)
}

// On a smaller grid the hard steps nearly all come early, and a larger one is slow to make.
type HardSide = Int where 6 <= it <= 7

test "a hard key shows every coast and far pool step, with its letter" (
  width: HardSide,
  height: HardSide,
  seed: u64,
) {
  grid = Grid { width, height }
  verified = make(recipe_for(width, height, seed, :hard)) catch GaveUp(_) { return }
  key = picture_of(key_sheet(verified, "").text())
  hard_steps = verified.steps.filter(step => step.reason is :coast | :far_pool)
  expect not hard_steps.is_empty()
  for step in hard_steps {
    marks = key.frames().flat_map(frame => key.words_in(square_of(step.cell, grid, frame)))
    expect marks == [legend_for(step.reason).0]
  }

  expect_panels(verified)
}

test "newly settled cells are darker than the earlier ones, as the key says" {
  key = picture_of(key_sheet(make(recipe_for(6, 6, 1)), "").text())
  expect key.words_in(key.page)
    .has("In each snapshot, the newly settled cells are darker, and their letters say why.")

  colors = Set.of(key.paints.filter(paint => paint.shape is :patch).map(paint => paint.color))
  for sample in samples_in(key) {
    dark = key.color_under(sample)
    pale = colors.keys().filter(color => color != dark and ground_of(color) == ground_of(dark))
    expect pale.size == 1 and pale[0].brightness() >= dark.brightness() + 20
  }
}

test "the puzzle sheet shows the numbers and the rules, and gives nothing away" (
  width: SideUpTo6,
  height: SideUpTo6,
  seed: u64,
) {
  puzzle = make(recipe_for(width, height, seed)).puzzle
  handout = picture_of(puzzle_sheet(puzzle, "").text())
  frame = handout.frames()[0]
  expect looks_in(handout, puzzle.grid, frame, []) == numbers_on(puzzle, :blank)
  expect handout.paints.count(paint => paint.shape is :patch) == 1
  expect handout.words_in(Area { ..handout.page, top: frame.bottom }) == [
    "Shade the water. The cells that you leave are islands.",
    "Each island has one number, which is how many cells it has.",
    "Different islands never share an edge.",
    "The water is all connected, and has no two-by-two block.",
  ]
}

// Returns the cell of each paint in the frame that has this class, in the order they're painted.
fn cells_classed(picture: Picture, grid: Grid, frame: Area, class: Str) -> List<Cell> {
  picture.paints.filter(paint => paint.class == class and frame.holds(paint.area)).map(paint => {
    grid.cells().first_where(cell => square_of(cell, grid, frame).holds(paint.area))
      else panic("it isn't in one cell")
  })
}

test "the puzzle sheet is one svg element with the caption, and only its numbers have a class" {
  puzzle = puzzle_drawn("2..1 .... 1..2")
  svg = puzzle_sheet(puzzle, "seed 5").text()
  expect svg.starts_with("<svg ") and svg.ends_with("</svg>\n")
  expect svg.count(" class=") == puzzle.clues.size

  handout = picture_of(svg)
  frame = handout.frames()[0]
  expect handout.words_in(handout.page).has("seed 5")
  expect looks_in(handout, puzzle.grid, frame, []) == numbers_on(puzzle, :blank)
  expect cells_classed(handout, puzzle.grid, frame, "number") == puzzle.clues.map(clue => clue.cell)
}

// A program that reads the key, such as test/read_back.py, goes by these classes.
test "the key's markup is in order, and its classes say what's painted" (
  width: SideUpTo6,
  height: SideUpTo6,
  seed: u64,
) {
  verified = make(recipe_for(width, height, seed))
  grid = verified.puzzle.grid
  key = picture_of(key_sheet(verified, "").text())
  (frames, samples) = (key.frames(), samples_in(key))
  expect frames == frames.sorted_by(frame => (frame.top, frame.left))
  expect key.paints.all(paint => {
    paint.class == "" or (frames + samples).any(area => area.holds(paint.area))
  })

  lettered_cells = frames.flat_map(frame => cells_classed(key, grid, frame, "reason"))
  expect lettered_cells
    == verified.steps[..(3 * verified.steps.size + 3) / 4].map(step => step.cell)

  for frame in frames {
    expect cells_classed(key, grid, frame, "number") == verified.puzzle.clues.map(clue => clue.cell)
    looks = looks_in(key, grid, frame, samples.map(sample => key.color_under(sample)))
    for (class, ground, is_dark) in [
      ("land", Ground.land, true),
      ("water", Ground.water, true),
      ("old_land", Ground.land, false),
      ("old_water", Ground.water, false),
    ] {
      seen =
        grid.cells().filter(cell => looks[cell].ground == ground and looks[cell].is_dark == is_dark)
      expect Set.of(cells_classed(key, grid, frame, class)) == Set.of(seen)
    }
  }
}
