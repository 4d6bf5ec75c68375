#!/bin/sh
# Tests the built program, $PROGRAM, in an empty folder.
set -eu

# Runs a command, saves what it prints in the files out and err, and checks its exit code.
expect_exit() {
  expected_code=$1
  shift
  code=0
  "$@" > out 2> err || code=$?
  if [ "$code" != "$expected_code" ]; then
    echo "$*: expected exit code $expected_code, but got $code: $(cat err)"
    exit 1
  fi
}

# The same seed gives the same puzzle and sheets.
expect_exit 0 "$PROGRAM" --seed 1 --out first
mv out first.txt
expect_exit 0 "$PROGRAM" --seed 1 --out second
diff first.txt out
diff -r first second
test "$(head -n 1 out)" = "10 x 10, islands up to 9, seed 1"

# Another puzzle's sheets go beside those.
expect_exit 0 "$PROGRAM" --seed 1 --largest 5 --out first
test "$(ls first | wc -l)" -eq 4
diff first/10x10-9-1-key.svg second/10x10-9-1-key.svg

expect_exit 2 "$PROGRAM" --width 1
expect_exit 2 "$PROGRAM" --width 65535 --height 65535
expect_exit 1 "$PROGRAM" --out first.txt
expect_exit 1 sh -c '"$PROGRAM" --width 4 --height 4 > /dev/full'
expect_exit 0 "$PROGRAM" --help
grep -q usage out

# Prints a grid of this width and height, with one number at its top left.
lone_number() {
  awk -v width="$1" -v height="$2" -v number="$3" 'BEGIN {
    for (at = 0; at < width * height; at++) printf "%s%s", at ? "." : number, (at + 1) % width ? " " : "\n"
  }'
}

# The largest grids and numbers are graded.
lone_number 50 50 2500 > square.txt
expect_exit 0 "$PROGRAM" --grade square.txt --out graded
test "$(head -n 1 out)" = "50 x 50, medium, 1 stall"
lone_number 1250 2 1249 > strip.txt
expect_exit 0 "$PROGRAM" --grade strip.txt
lone_number 50 50 2499 > open.txt
expect_exit 1 "$PROGRAM" --grade open.txt
grep -q "2499 cells" err

# A file may be a pipe, be huge, or not be text.
expect_exit 0 sh -c '(echo 4 .; head -c 50000000 /dev/zero | tr "\0" " "; echo . .) | "$PROGRAM" --grade /dev/stdin'
expect_exit 2 "$PROGRAM" --grade "$PROGRAM"

# A first line may be huge too, and only its last byte tells whether it's a row, a title or a size.
long_first_line() {
  (head -c 50000000 /dev/zero | tr '\0' 9; printf '%s\n\n' "$1"; cat strip.txt) | "$PROGRAM" --grade /dev/stdin
}
expect_exit 2 long_first_line ""
grep -q "line 1: expected dots" err
expect_exit 0 long_first_line "!"
expect_exit 2 long_first_line " x 2,"
grep -q "line 1: the grid is 1250 x 2," err

# The largest set is made and saved, and its last puzzle can be made again.
expect_exit 0 "$PROGRAM" --width 7 --height 7 --seed 1 --count 50 --out set
test "$(grep -c seed out)" -eq 50
test "$(ls set | wc -l)" -eq 100
tail -n 9 out > last.txt
expect_exit 0 "$PROGRAM" --width 7 --height 7 --seed 50 --out last
diff last.txt out
diff set/7x7-9-50-key.svg last/7x7-9-50-key.svg
expect_exit 1 sh -c '"$PROGRAM" --width 4 --height 4 --count 2 > /dev/full'

# This grid has few puzzles to spare, and here over 5,000 seeds in a row bring no new one.
expect_exit 0 "$PROGRAM" --width 3 --height 3 --seed 200000 --count 50
test "$(grep -c seed out)" -eq 50
