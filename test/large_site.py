#!/usr/bin/env python3
"""Has the built program mail the digests of very large sites, and checks what arrives."""
import decimal

import isopach
from fake_relay import delivered_text, run_with_relay
from rings import exported, ring, twisted


def area_in_halves(contour):
    """Works the area out from the trapezoids under the edges, in Python's exact integers."""
    points = contour["vertices"]
    return abs(sum((b[0] - a[0]) * (a[1] + b[1]) for a, b in zip(points, points[1:] + points[:1])))


def square_cm(halves):
    return f"{halves // 2:,}{'.5' if halves % 2 else ''} cm²"


def square_metres(halves):
    metres = decimal.Decimal(halves) / 20_000
    return f"{metres:,.2f} m²" if metres == round(metres, 2) else f"{metres:,f} m²"


def test_a_large_site():
    sizes = [(f"{i:04}", 50_000 + i, 900) for i in range(1000)] + [("huge", 5_000_000, 100_000)]
    previous = [ring(label, radius, count) for label, radius, count in sizes]
    current = [ring(label, radius + 50, count, "Probed again. " * 300) for label, radius, count in sizes]
    for flags, figure in [((), square_cm), (("--units", "m2"), square_metres)]:
        entries = delivered_text(previous, current, flags).split("\n\n")[1:]
        assert len(entries) == len(sizes)
        for entry, before, after in zip(entries, previous, current):
            old, new = area_in_halves(before), area_in_halves(after)
            assert entry.splitlines()[:4] == [
                f'50 cm "{after["label"]}" grew',
                f"  Old area: {figure(old)}",
                f"  New area: {figure(new)}",
                f"  Change:   +{figure(new - old)}",
            ], entry[:200]


def test_a_large_site_with_crossings():
    sizes = [(f"{i:04}", 30) for i in range(3000)] + [("huge", 100_000), ("é" * 2000, 30)]
    crossed = [twisted(ring(label, 5_000_000, count)) for label, count in sizes]
    result, relay = run_with_relay(crossed + [ring("A", 5000, 30)], [exported(each) for each in crossed])
    assert (result.returncode, result.stdout) == (0, "Mailed a digest of 1 contour to geo@example.com.\n")
    assert b'50 cm "A" vanished\r\n' in relay.mail
    assert result.stderr.splitlines() == [
        f'isopach: {file}: the contour 50 cm "{label}" crosses itself'
        for file in [isopach.PREVIOUS, isopach.NEW] for label, _ in sizes
    ], result.stderr[-2000:]


test_a_large_site()
test_a_large_site_with_crossings()
