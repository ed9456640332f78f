#!/usr/bin/env python3
"""Matches sites of 10,000 contours at one level by place, on the built program."""
import itertools
import json
import os
import random
import subprocess

COUNT = 10_000
shuffler = random.Random(1)


def patch(left, right, bottom, top):
    return [[left, bottom], [right, bottom], [right, top], [left, top]]


def write_day(file, outlines):
    """Shuffles the outlines and numbers them. Returns their labels, in the order they were given."""
    labels = [f"{file[0]}{number}" for number in shuffler.sample(range(len(outlines)), len(outlines))]
    contours = [{"level_cm": 50, "label": label, "vertices": vertices}
                for label, vertices in zip(labels, outlines)]
    shuffler.shuffle(contours)
    with open(file, "w", encoding="utf-8") as out:
        json.dump({"contours": contours}, out)
    return labels


def compare(previous, current):
    """Returns each day's labels, and each entry's lines."""
    old, new = write_day("previous.json", previous), write_day("new.json", current)
    result = subprocess.run(
        [os.environ["PROGRAM"], "previous.json", "new.json", "--tolerance", "0", "--match", "place",
         "--from", "field@example.com", "--to", "geo@example.com", "--dry-run"],
        capture_output=True, encoding="utf-8", timeout=10)
    assert result.returncode == 0, result.stderr[-2000:]
    if result.stdout == "No contour changed past the tolerance.\n":
        return old, new, []
    return old, new, [entry.splitlines() for entry in result.stdout.split("\n\n")[1:]]


def expect_each_to_grow(boxes):
    old, new, entries = compare([patch(*box) for box in boxes],
                                [patch(left, right + 1, bottom, top) for left, right, bottom, top in boxes])
    assert [(entry[0], entry[1], entry[-1]) for entry in entries] == [
        (f'50 cm "{label}" grew', f'  Old label: "{old_label}"',
         f"  Box:      x {left} to {right + 1}, y {bottom} to {top}")
        for label, old_label, (left, right, bottom, top) in sorted(zip(new, old, boxes))
    ], entries[:3]


def test_rings_that_lie_apart():
    expect_each_to_grow([(x, x + 50, y, y + 50) for x in range(0, COUNT, 100) for y in range(0, COUNT, 100)])


def test_rings_that_are_all_candidates():
    expect_each_to_grow([(-reach, reach, -reach, reach) for reach in range(1, COUNT + 1)])


def test_outlines_that_differ_only_in_the_order_of_their_vertices():
    corners = [[x, x * x] for x in range(9)]
    orders = [[corners[0], *rest] for rest in itertools.permutations(corners[1:]) if rest[0] < rest[-1]]
    previous, current = orders[:COUNT], orders[COUNT:2 * COUNT]
    old, new, entries = compare(previous, current)
    assert [entry[0] for entry in entries] == (
        [f'50 cm "{label}" appeared' for label in sorted(new)]
        + [f'50 cm "{label}" vanished' for label in sorted(old)]), entries[:3]

    redrawn = [(vertices[3:] + vertices[:4])[::-1] for vertices in previous]
    assert compare(previous, redrawn)[2] == []


test_rings_that_lie_apart()
test_rings_that_are_all_candidates()
test_outlines_that_differ_only_in_the_order_of_their_vertices()
