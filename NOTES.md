# Notes

## Rules that must always hold
1. Each island contains one number, and that number is how many cells it has.
2. Different islands never share an edge.
3. The water is all connected, and has no two-by-two block.
4. I never have to guess: at every level, and for my own puzzles too, a puzzle is printed only if
   reasoning settles every cell, so it has exactly one answer.
5. I get just what I asked for, or nothing is printed: my width and height, no number above
   `--largest`, any `--level` with enough stalls, and any `--count` of puzzles, no two the same.
6. The options and seed in a caption give me the same puzzle again, with the same text and sheets,
   even if it was one of a set.
7. The search always ends, for a set too.
8. The level and stalls in my caption are true: that level's reasons finish my puzzle, and the level
   below doesn't. Grading a puzzle that I made gives the same level and stalls.
9. I can read my key, and it's true. It shows the answer to my puzzle, no snapshot shows anything
   that turns out wrong, and what the legend says about a cell's letter is true of that cell.
10. My key uses only the reasons of its puzzle's level. Coast and far pool come only at a stall, and
    every such step is shown, with its letter.
11. No file that I grade makes the program crash.
12. No row of dots and numbers in my file is skipped, and a graded grid has any size that its
    caption begins with.

## Other rules that a user would notice

### Searching
- The search gives up if any of its random loops takes 1,000 tries for each cell of the grid. The
  loop that looks for a level's stalls counts only the first 150 cells.
- A set is given up if, since its last new puzzle, 10,000 seeds have repeated one, or too many have
  found none. Too many is 100,000 divided by the square of the number of cells, but from 10 to 500.
- A long search prints nothing until it's done, not even a picked seed.

### Reasoning and the key
- Reach is never the reason for a cell that's right beside a number's land.
- For coast, a number lacks whatever isn't yet joined to it, and a way is the whole island.
- "No answer" is said when a graded puzzle's numbers add up to more than the grid, or the settled
  cells already break a rule. One that's impossible in some deeper way is reported as unsettled.
- A step settles one cell. The snapshots come after a quarter, a half and three quarters of the
  steps, rounded up, unless the third has to run on to the last coast or far pool step.
- The handout and the key have the same caption as the printed puzzle.

### Saving
- A made sheet's name is WIDTHxHEIGHT-LARGEST-SEED, and then any level, so a run replaces only the
  sheets of the same recipe. A graded file's name loses its folder, and only its last extension.
- The folder is made if it's missing, and each saved name goes to standard error. Bad options, or a
  file that can't be graded, make no folder.
- A sheet that can't be saved is reported before the search, unless it's for lack of room. Then the
  puzzle isn't printed, and the handout may be left without its key.
- For a set, only the folder is checked before the search, since a seed that's passed over needs no
  sheets. A puzzle's names are checked as soon as it's found. Lack of room may leave some of the
  set's sheets.

### Reading a file
- A carriage return is dropped wherever it is, and a number may have zeros in front. A blank line
  between rows is a fault. The first faulty line is named, counting any skipped caption, and a row
  is ragged if it differs from the first row.
- A caption's size may have zeros in front, and spaces before its comma. `10x10,` and `10 X 10,`
  aren't sizes, and nor is `10 x 10` with no comma. A wrong size is reported before any solving.
- The file may be a pipe, and of any size. One that never ends is read until it's stopped.
