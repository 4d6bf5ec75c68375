# Notes

## Open questions about the spec
- How hard should a puzzle be? The spec names experienced solvers, and three kinds of reasoning.
  The solver uses those, and the ban on pools, and never tries a guess to see where it leads.
- What if no placing of the numbers lets the solver finish? Some maps have none, so the maker may
  also stretch, trim or regrow islands. It does that to make a solvable puzzle more interesting, too.
  With only the numbers moving, as the spec words it, the search gave up on all of 24 grids of
  10 by 10.
- How large may a grid be? The spec sets no limit, but time and memory do. More than 2,500 cells is
  refused as a bad option. `most_cells` in src/grid.stet sets that.
- Should the handout show its seed? It does, so the club can remake a lost key, but so can any solver
  who has the program. The other way is to show the seed only on the key.
- Should `--largest` be a target? It's only a ceiling, and the largest island is often well below it:
  `--width 20 --height 20 --largest 1000 --seed 1` has none above 7.
- If the disk fills up, should the puzzle still be printed? It isn't, and the handout may be left
  without its key. The error names the sheet, and so the seed that makes the puzzle again.
- Should a long search show its progress? It prints nothing until it's done, not even a picked seed.

## Rules that must always hold
1. Each island contains one number, and that number is how many cells it has.
2. Different islands never share an edge.
3. The water is all connected, and has no two-by-two block.
4. I never have to guess: a puzzle is printed only if reasoning settles every cell, so it has
   exactly one answer.
5. The key shows the answer to my puzzle, and no snapshot shows anything that turns out wrong.
6. The same options and seed give me the same puzzle again.
7. I can read the key, and what its legend says about a cell's letter is true of that cell.
8. My puzzle has the width and height that I asked for, and no number above `--largest`.
9. The search always ends.

## Other rules that a user would notice
- The search gives up if any of its random loops takes 1,000 tries for each cell of the grid.
- A step settles one cell. The snapshots come after a quarter, a half and three quarters of the
  steps, rounded up.
- A sheet's name is WIDTHxHEIGHT-LARGEST-SEED, so a run replaces only the sheets of the same recipe.
  The folder is made if it's missing, and each saved name goes to standard error.
- A sheet that can't be saved is reported before the search, unless it's for lack of room.
- The exit code is 2 for a bad option, and 1 if the search gives up, or the output can't be printed
  or saved.
