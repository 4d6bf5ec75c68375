# Reviews

## 2027-01-07, of de7cecb
No bug was found. Five things are left for the owner to decide, below.

### What was tried
- 4,688 made puzzles, from 2 by 2 to 8 by 8 and at every level, and 23,440 misprints of them, were
  graded and compared with a separate model of the ticket's reasons. Every level, stall count and
  unsettled cell agreed. Up to 30 cells, a full search confirmed "one answer" and "no answer".
- Over 3,000 files of 900 to 2,500 cells with huge islands were graded, some tuned to be slow. None
  crashed, and the slowest took 7 s. Puzzles were made up to 20 by 20 and 200 by 2, but no larger.
- A hard set that runs past the largest seed had the same text and sheets as its seeds alone, with
  six runs saving into one folder at once. About 90 more sets were tried on tiny or narrow grids.
- Options at their limits, odd file and folder names, links, files cut short, a set given to
  `--grade`, the program piped into itself, a blocked sheet, and a save that fails partway.
- Three sheets looked right in Chromium, two of them with the longest seed and `--largest`.

### For the owner to decide, worst first
1. **A set that could be filled is sometimes given up.** This is the open question in NOTES.md, and
   it does happen. `--width 2 --height 5 --seed 300000 --count 18` exits with 1 after 15 s: "the
   search gave up after finding 17 different puzzles, so try other options". Passing over seeds as
   the ticket says would fill it by seed 317078, since `--seed 310000` gets 18 by then. The 17 aren't
   printed, and the message doesn't say that another seed may do. It also happened from 3 of 30
   seeds with `--width 3 --height 3 --level easy --count 50` (such as 900000), and from 1 of 5 with
   `--width 3 --height 4 --level hard --count 50` (400000). I saw it on no grid above 12 cells.
2. **A stray blank line under the first row drops that row, without warning.** A file with the lines
   `1 . 1`, a blank, `. . .` and `1 . 1` is graded as `3 x 2, easy, 0 stalls`, with exit code 0. The
   ticket says to skip the first two lines if the second is blank. Should that hold when the first
   is plainly a row?
3. **Grading one puzzle can replace another's sheets, without warning.** `--grade week.1 --out s` and
   then `--grade week.2 --out s` both save s/week-puzzle.svg and s/week-key.svg. Those are the names
   that the ticket asks for, and grading the first file again brings its sheets back.
4. **Options that README.md knows to be hopeless take minutes to be refused.**
   `--width 20 --height 20 --largest 2 --level medium --seed 1 --count 1` is silent for 135 s, and
   then exits with 1. At 10 by 10 it takes 24 s.
5. **A hard key may show no hard step,** since the last quarter of the steps has no snapshot. The key
   of `--width 7 --height 7 --level hard --seed 2` explains c and f, but has neither on any cell.
   That was so for 5 of seeds 1 to 50, and for none of 30 at 10 by 10.
