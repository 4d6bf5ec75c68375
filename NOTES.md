# Notes

## Open questions about the spec
- Should a first row with something unseen in it, such as a second byte-order mark or a no-break
  space, be refused when a blank line follows? It has more than dots, digits and spaces, so today
  it's skipped as a caption, just as a row with a mistyped letter is.

## Rules that must always hold
1. Each island contains one number, and that number is how many cells it has.
2. Different islands never share an edge.
3. The water is all connected, and has no two-by-two block.
4. I never have to guess: at every level, and for my own puzzles too, a puzzle is printed only if
   reasoning settles every cell, so it has exactly one answer.
5. The key shows the answer to my puzzle, and no snapshot shows anything that turns out wrong.
6. The same options and seed give me the same puzzle again.
7. I can read the key, and what its legend says about a cell's letter is true of that cell.
8. My puzzle has the width and height that I asked for, and no number above `--largest`.
9. The search always ends, for a set too.
10. The level and stalls in my caption are true: that level's reasons finish my puzzle, and the
    level below doesn't. Grading a puzzle that I made gives the same level and stalls.
11. With `--level`, I get just that level, with enough stalls, or no puzzle at all.
12. My key uses only the reasons of its puzzle's level, and coast and far pool only at a stall.
13. No file that I grade makes the program crash.
14. No puzzle comes twice in my set.
15. I can make any one puzzle of a set again, with the same text and sheets, from the options and
    seed in its caption.
16. With `--count`, I get just that many puzzles, or none is printed.
17. A hard key shows every coast and far pool step, with its letter.
18. No row of dots and numbers in my file is skipped, and a graded grid has any size that its
    caption begins with.

## Other rules that a user would notice
- The search may stretch, trim or regrow islands, as well as move their numbers.
- The search gives up if any of its random loops takes 1,000 tries for each cell of the grid. The
  loop that looks for a level's stalls counts only the first 150 cells.
- A set is given up if, since its last new puzzle, 10,000 seeds have repeated one, or too many have
  found none. Too many is 100,000 divided by the square of the number of cells, but from 10 to 500.
  The message says how many puzzles were found, and no sheet is saved.
- `--largest` is a ceiling, and not a target.
- A long search prints nothing until it's done, not even a picked seed.
- A step settles one cell. The snapshots come after a quarter, a half and three quarters of the
  steps, rounded up. The third runs on to the last coast or far pool step, if that comes later.
- The handout and the key have the same caption, which shows the seed.
- A made sheet's name is WIDTHxHEIGHT-LARGEST-SEED, and then any level, so a run replaces only the
  sheets of the same recipe. A graded file's name loses only its last extension.
- The folder is made if it's missing, and each saved name goes to standard error. Bad options, or a
  file that can't be graded, make no folder.
- A sheet that can't be saved is reported before the search, unless it's for lack of room. Then the
  puzzle isn't printed, and the handout may be left without its key.
- For a set, only the folder is checked before the search, since a seed that's passed over needs no
  sheets. A puzzle's names are checked as soon as it's found, and nothing is saved until the set is
  whole. Lack of room may leave some of its sheets.
- "No answer" is said when a graded puzzle's numbers add up to more than the grid, or the settled
  cells already break a rule. One that's impossible in some deeper way is reported as unsettled.
- For coast, a number lacks whatever isn't yet joined to it, and a way is the whole island.
- In a graded file, a carriage return is dropped wherever it is, and a number may have zeros in
  front. A blank line between rows is a fault. The first faulty line is named, counting any skipped
  caption, and a row is ragged if it differs from the first row.
- A caption's size may have zeros in front, and spaces before its comma. `10x10,` and `10 X 10,`
  aren't sizes, and nor is `10 x 10` with no comma. A wrong size is reported before any solving.
- A graded file may be a pipe, and of any size. One that never ends is read until it's stopped.
- The exit code is 2 for a bad option, or a file that's unreadable or malformed. It's 1 if the search
  gives up, reasoning doesn't finish a graded puzzle, or the output can't be printed or saved.
