#!/usr/bin/env python3
"""Makes large and oddly shaped puzzles with $PROGRAM, reads its sheets with a real XML parser, and
checks them against the printed puzzle and the rules. Arguments such as 30x30-9 or 30x30-9-hard
replace the cases."""
import os
import subprocess
import sys
from pathlib import Path
from xml.etree import ElementTree

CELL_SIZE = 36


def cell_of(element):
    return int(element.get("y")) // CELL_SIZE, int(element.get("x")) // CELL_SIZE


def with_class(board, name):
    return board.findall(f".//*[@class='{name}']")


def numbers_on(board):
    return {cell_of(number): int(number.text) for number in with_class(board, "number")}


def boards_in(path):
    return [part for part in ElementTree.parse(path).getroot() if with_class(part, "number")]


def pieces(cells):
    left = set(cells)
    while left:
        piece = [left.pop()]
        for row, column in piece:
            beside = left & {(row - 1, column), (row + 1, column), (row, column - 1), (row, column + 1)}
            left -= beside
            piece.extend(beside)
        yield piece


def check(case):
    width, height, largest, *level = case.replace("x", "-").split("-")
    name = "-".join([f"{width}x{height}", largest, "1", *level])
    options = ["--width", width, "--height", height, "--largest", largest, "--seed", "1", "--out", "."]
    if level:
        options += ["--level", *level]
    printed = subprocess.check_output([os.environ["PROGRAM"], *options], text=True)
    rows = [line.split() for line in printed.splitlines()[2:]]
    assert [len(row) for row in rows] == [int(width)] * int(height)
    words = {(row, column): word for row, line in enumerate(rows) for column, word in enumerate(line)}
    numbers = {cell: int(word) for cell, word in words.items() if word != "."}
    assert max(numbers.values()) <= int(largest)

    key = boards_in(f"{name}-key.svg")
    assert [numbers_on(board) for board in boards_in(f"{name}-puzzle.svg") + key] == [numbers] * 5
    land = {cell_of(square) for square in with_class(key[3], "land")}
    water = {cell_of(square) for square in with_class(key[3], "water")}
    assert water == set(words) - land and land >= set(numbers)
    for island in pieces(land):
        assert [numbers[cell] for cell in island if cell in numbers] == [len(island)]
    assert len(list(pieces(water))) == 1
    for row, column in water:
        assert not water >= {(row, column + 1), (row + 1, column), (row + 1, column + 1)}

    # Grading it gives the same grid and key, and any level and stalls that its caption had.
    Path("ours.txt").write_text(printed)
    graded = subprocess.check_output([os.environ["PROGRAM"], "--grade", "ours.txt", "--out", "."], text=True)
    assert graded.splitlines()[1:] == printed.splitlines()[1:]
    assert list(map(ElementTree.tostring, boards_in("ours-key.svg"))) == list(map(ElementTree.tostring, key))
    if level:
        grade = printed.splitlines()[0].split(", ")[3:]
        assert graded.splitlines()[0].split(", ")[1:] == grade and grade[0] == level[0]
        assert level == ["easy"] or int(grade[1].split()[0]) >= min(len(words) // 30, 5)


CASES = ["2x2-2", "2x60-9", "15x15-2", "18x10-1000", "20x20-9", "15x15-9-easy", "14x14-9-medium", "13x13-9-hard"]
for case in sys.argv[1:] or CASES:
    check(case)
