#!/usr/bin/env python3
"""Has the built program find a bad character at the end of a site with a million vertices."""
import json
import os
import pathlib
import subprocess

vertices = json.dumps([[3_250_000_000 + i, 590_000_000 + i * i] for i in range(1000)])
note = "Café 泥炭 \\ud83d\\ude00 \\\\ud83d " * 100 + "\\\\" * 5000
contours = [f'{{"level_cm": 50, "label": "{i}", "vertices": {vertices}, "note": "{note}'
            for i in range(1000)]
pathlib.Path("p.json").write_text('{"contours": []}')

for line_end in ["", "\r\n"]:
    before = '{"contours": [' + f'"}},{line_end}'.join(contours)
    lines = before.split("\n")
    place = f"line {len(lines)}, column {len(lines[-1]) + 1}"
    for bad, complaint in [(b"\\ud83d", "has half of a surrogate pair"),
                           (b"\xe9", "must be JSON in UTF-8, but has an invalid byte")]:
        pathlib.Path("n.json").write_bytes(before.encode("utf-8-sig") + bad + b'"}]}')
        result = subprocess.run(
            [os.environ["PROGRAM"], "p.json", "n.json", "--tolerance", "0",
             "--from", "field@example.com", "--to", "geo@example.com", "--dry-run"],
            capture_output=True, encoding="utf-8", timeout=60)
        assert (result.returncode, result.stdout) == (2, ""), result
        assert result.stderr == f"isopach: n.json: {complaint} at {place}\n", result
