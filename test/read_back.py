#!/usr/bin/env python3
"""Makes large and oddly shaped puzzles with $PROGRAM, reads its sheets with a real XML parser, and
checks them against the printed puzzle and the rules. Arguments such as 30x30-9 replace the cases."""
import os
import subprocess
import sys
from xml.etree import ElementTree

CELL_SIZE = 36


def cell_of(element):
    return int(element.get("y")) // CELL_SIZE, int(element.get("x")) // CELL_SIZE


def with_class(board, name):
    return board.findall(f".//*[@class='{name}']")


def numbers_on(board):
    return {cell_of(number): int(number.text) for number in with_class(board, "number")}


def boards_in(path):
    return [part for part in ElementTree.parse(path).getroot() if with_class(part, "number")]


def pieces(cells):
    left = set(cells)
    while left:
        piece = [left.pop()]
        for row, column in piece:
            beside = left & {(row - 1, column), (row + 1, column), (row, column - 1), (row, column + 1)}
            left -= beside
            piece.extend(beside)
        yield piece


def check(case):
    width, height, largest = case.replace("x", "-").split("-")
    options = ["--width", width, "--height", height, "--largest", largest, "--seed", "1", "--out", "."]
    printed = subprocess.check_output([os.environ["PROGRAM"], *options], text=True)
    rows = [line.split() for line in printed.splitlines()[2:]]
    assert [len(row) for row in rows] == [int(width)] * int(height)
    words = {(row, column): word for row, line in enumerate(rows) for column, word in enumerate(line)}
    numbers = {cell: int(word) for cell, word in words.items() if word != "."}
    assert max(numbers.values()) <= int(largest)

    key = boards_in(f"{case}-1-key.svg")
    assert [numbers_on(board) for board in boards_in(f"{case}-1-puzzle.svg") + key] == [numbers] * 5
    land = {cell_of(square) for square in with_class(key[3], "land")}
    water = {cell_of(square) for square in with_class(key[3], "water")}
    assert water == set(words) - land and land >= set(numbers)
    for island in pieces(land):
        assert [numbers[cell] for cell in island if cell in numbers] == [len(island)]
    assert len(list(pieces(water))) == 1
    for row, column in water:
        assert not water >= {(row, column + 1), (row + 1, column), (row + 1, column + 1)}


for case in sys.argv[1:] or ["2x2-2", "2x60-9", "15x15-2", "18x10-1000", "20x20-9"]:
    check(case)
