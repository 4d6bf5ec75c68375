test "a stall is called for by every full 30 cells, and five is always enough" {
  level = each(Level.medium, :hard)
  for (width, height, stalls) in [
    (2, 2, 1),
    (7, 8, 1),
    (6, 10, 2),
    (12, 12, 4),
    (10, 15, 5),
    (50, 50, 5),
  ] {
    grid = Grid { width, height }
    expect least_stalls(level, grid) == stalls and least_stalls(:easy, grid) == 0
  }
}
