#!/usr/bin/env python3
"""Matches sites of 10,000 contours at one level by place, on the built program."""
import itertools
import random

import isopach

COUNT = 10_000
shuffler = random.Random(1)


def patch(left, right, bottom, top):
    return [[left, bottom], [right, bottom], [right, top], [left, top]]


def numbered(prefix, outlines):
    """Returns the outlines' labels in the order they were given, and their contours shuffled."""
    labels = [f"{prefix}{number}" for number in shuffler.sample(range(len(outlines)), len(outlines))]
    contours = [isopach.contour(label, vertices) for label, vertices in zip(labels, outlines)]
    shuffler.shuffle(contours)
    return labels, contours


def compare(previous, current):
    """Returns each day's labels, and each entry's lines."""
    (old, old_contours), (new, new_contours) = numbered("p", previous), numbered("n", current)
    isopach.write_days(old_contours, new_contours)
    result = isopach.compare("--match", "place", "--dry-run", tolerance=0, timeout=10)
    assert result.returncode == 0, result.stderr[-2000:]
    if result.stdout == "No contour changed past the tolerance.\n":
        return old, new, []
    return old, new, [entry.splitlines() for entry in result.stdout.split("\n\n")[1:]]


def expect_each_to_grow(boxes):
    old, new, entries = compare([patch(*box) for box in boxes],
                                [patch(left, right + 1, bottom, top) for left, right, bottom, top in boxes])
    assert [(entry[0], entry[1], entry[-1]) for entry in entries] == [
        (f'50 cm "{label}" grew', f'  Old label: "{old_label}"',
         f"  Box:      x {left} to {right + 1}, y {bottom} to {top}")
        for label, old_label, (left, right, bottom, top) in sorted(zip(new, old, boxes))
    ], entries[:3]


def test_rings_that_lie_apart():
    expect_each_to_grow([(x, x + 50, y, y + 50) for x in range(0, COUNT, 100) for y in range(0, COUNT, 100)])


def test_rings_that_are_all_candidates():
    expect_each_to_grow([(-reach, reach, -reach, reach) for reach in range(1, COUNT + 1)])


def test_outlines_that_differ_only_in_the_order_of_their_vertices():
    corners = [[x, x * x] for x in range(9)]
    orders = [[corners[0], *rest] for rest in itertools.permutations(corners[1:]) if rest[0] < rest[-1]]
    previous, current = orders[:COUNT], orders[COUNT:2 * COUNT]
    old, new, entries = compare(previous, current)
    assert [entry[0] for entry in entries] == (
        [f'50 cm "{label}" appeared' for label in sorted(new)]
        + [f'50 cm "{label}" vanished' for label in sorted(old)]), entries[:3]

    redrawn = [(vertices[3:] + vertices[:4])[::-1] for vertices in previous]
    assert compare(previous, redrawn)[2] == []


test_rings_that_lie_apart()
test_rings_that_are_all_candidates()
test_outlines_that_differ_only_in_the_order_of_their_vertices()
