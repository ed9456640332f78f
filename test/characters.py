#!/usr/bin/env python3
"""Has the built program find a bad character at the end of a site with a million vertices."""
import pathlib

import isopach

vertices = [[3_250_000_000 + i, 590_000_000 + i * i] for i in range(1000)]
note = "Café 泥炭 😀 \\ud83d " * 100 + "\\" * 5000
contours = [isopach.contour(str(i), vertices, note) for i in range(1000)]
isopach.write_days([], [])

for line_end in ["", "\r\n"]:
    # Each emoji is written as a whole pair, and the bad character goes at the end of the last note.
    source = isopach.file_text(contours, line_end).replace("😀", "\\ud83d\\ude00")
    before, quote, after = source.rpartition('"')
    lines = before.split("\n")
    place = f"line {len(lines)}, column {len(lines[-1]) + 1}"
    for bad, complaint in [(b"\\ud83d", "has half of a surrogate pair"),
                           (b"\xe9", "must be JSON in UTF-8, but has an invalid byte")]:
        pathlib.Path(isopach.NEW).write_bytes(before.encode("utf-8-sig") + bad + (quote + after).encode())
        result = isopach.compare("--dry-run", tolerance=0)
        assert (result.returncode, result.stdout) == (2, ""), result
        assert result.stderr == f"isopach: {isopach.NEW}: {complaint} at {place}\n", result
