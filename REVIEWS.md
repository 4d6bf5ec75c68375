# Reviews

## 2027-01-07, of de7cecb
No bug was found. Five things are left for the owner to decide, below.

### What was tried
- 4,688 made puzzles, from 2 by 2 to 8 by 8 and at every level, and 23,440 misprints of them, were
  graded and compared with a separate model of the ticket's reasons. Every level, stall count and
  unsettled cell agreed. Up to 30 cells, a full search confirmed "one answer" and "no answer".
- Over 3,000 files of 900 to 2,500 cells with huge islands were graded, some tuned to be slow. None
  crashed, and the slowest took 7 s. Puzzles were made up to 20 by 20 and 200 by 2, but no larger.
- A hard set that runs past the largest seed had the same text and sheets as its seeds alone, with
  six runs saving into one folder at once. About 90 more sets were tried on tiny or narrow grids.
- Options at their limits, odd file and folder names, links, files cut short, a set given to
  `--grade`, the program piped into itself, a blocked sheet, and a save that fails partway.
- Three sheets looked right in Chromium, two of them with the longest seed and `--largest`.

### For the owner to decide, worst first
1. **A set that could be filled is sometimes given up.** This is the open question in NOTES.md, and
   it does happen. `--width 2 --height 5 --seed 300000 --count 18` exits with 1 after 15 s: "the
   search gave up after finding 17 different puzzles, so try other options". Passing over seeds as
   the ticket says would fill it by seed 317078, since `--seed 310000` gets 18 by then. The 17 aren't
   printed, and the message doesn't say that another seed may do. It also happened from 3 of 30
   seeds with `--width 3 --height 3 --level easy --count 50` (such as 900000), and from 1 of 5 with
   `--width 3 --height 4 --level hard --count 50` (400000). I saw it on no grid above 12 cells.
2. **A stray blank line under the first row drops that row, without warning.** A file with the lines
   `1 . 1`, a blank, `. . .` and `1 . 1` is graded as `3 x 2, easy, 0 stalls`, with exit code 0. The
   ticket says to skip the first two lines if the second is blank. Should that hold when the first
   is plainly a row?
3. **Grading one puzzle can replace another's sheets, without warning.** `--grade week.1 --out s` and
   then `--grade week.2 --out s` both save s/week-puzzle.svg and s/week-key.svg. Those are the names
   that the ticket asks for, and grading the first file again brings its sheets back.
4. **Options that README.md knows to be hopeless take minutes to be refused.**
   `--width 20 --height 20 --largest 2 --level medium --seed 1 --count 1` is silent for 135 s, and
   then exits with 1. At 10 by 10 it takes 24 s.
5. **A hard key may show no hard step,** since the last quarter of the steps has no snapshot. The key
   of `--width 7 --height 7 --level hard --seed 2` explains c and f, but has neither on any cell.
   That was so for 5 of seeds 1 to 50, and for none of 30 at 10 by 10.

## 2027-01-07, of 2d0b311
This looked where the review above didn't. No bug was found. Its five questions still stand, and
four more are below.

### What was tried
- Eight puzzles of 1,024 to 2,500 cells were made: 50 by 50 with no level, easy and hard, 32 by 32,
  1250 by 2, 2 by 600 and 400 by 3. None gave up, and grading each agreed with its caption.
- Every square from 7 to 20 wide was made at every level, in 884 runs. None gave up, and 10 by 10
  took 0.7 s at most. About 600 more runs had narrow or small grids, or `--largest` from 2 to 2,500.
- 985 saved keys, with those eight, were read back and replayed by a separate checker. Each letter
  was true as the legend words it, and the shading, step counts, captions and handouts were right.
- 500 recipes gave the same text, sheets and exit code as the builds from before levels (f7cbc95) or
  before sets (857e113), as both tickets ask.
- 700 copies of made puzzles of 400 to 2,500 cells were graded, most of them misprinted or half
  erased. None crashed, and the slowest took 2.5 s. Turning a puzzle kept its level and stalls.
- Every puzzle with one answer was graded on six grids up to 3 by 4, and on 4 by 4 with islands up
  to 5. None was said to have no answer.
- A set was interrupted or killed 45 times while it saved. Nothing was printed, no sheet was cut
  short, and running it again left just the right files.
- A folder moved or replaced during the search, closed or full output streams, names that aren't
  UTF-8, and a pipe in a sheet's place. 200 runs at once picked 200 different seeds.
- Keys of 50 by 50, 50 by 3 and 10 by 10 looked right in Chromium.

### For the owner to decide, worst first
1. **A printout that has lost its last row can be graded as another puzzle, without warning.** Save
   the first 11 lines of `--seed 201 --level hard`, and grade them. The file's caption says `10 x 10`
   and `4 stalls`, and the program prints `10 x 9, hard, 3 stalls`, with exit code 0. That's true of
   the nine rows, and the ticket says to skip the caption. It happened to 7 of 206 such printouts.
   Should a caption's size be checked against the grid?
2. **Some tiny grids have puzzles of a level that the search doesn't find.**
   `--width 2 --height 4 --level medium --seed 1` gives up and says "try another seed", but with
   `--count` it finds none in 500 seeds. Twenty exist: the rows `. 2`, `. .`, `. 4` and `. .` are
   graded `2 x 4, medium, 1 stall`. It's the same for hard at 2 by 3 and 2 by 4, and at 2 by 6 with
   `--largest 3`. The ticket allows giving up, but the advice leads nowhere.
3. **The largest hard puzzle is silent for an hour.** `--width 50 --height 50 --level hard --seed 7`
   took 63 minutes, partly beside other runs, where README.md's figures come to about 48. As NOTES.md
   says, nothing shows that it's working, and a picked seed is lost if the run is stopped.
4. **A good grid with a byte-order mark or tabs is refused in words that don't show why.** NOTES.md
   makes both a fault, but an editor or a spreadsheet can add them unseen. The rows `1 .` and `. .`,
   after a byte-order mark, get "line 1: expected dots and numbers from 1 to 2,500, with spaces
   between", which is just what the line seems to have.
