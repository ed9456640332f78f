#!/usr/bin/env python3
"""Checks the built program's exit code and output for a dry run, a missing file and --help."""
import os

import isopach


def dry_run(**process):
    return isopach.compare("--dry-run", tolerance=100, **process)


isopach.write_days([], [isopach.contour("A", [[0, 0], [3, 0], [0, 3]])])
result = dry_run()
assert result.returncode == 0, result
assert '50 cm "A" appeared' in result.stdout and "New area: 4.5 cm²" in result.stdout, result

with open("/dev/full", "w") as full_disk:
    result = dry_run(stdout=full_disk)
assert result.returncode == 1 and "output was lost" in result.stderr, result

os.remove(isopach.PREVIOUS)
result = dry_run()
assert result.returncode == 2 and "no such file or folder" in result.stderr, result

result = isopach.run("--help")
assert result.returncode == 0 and "usage" in result.stdout and "--units" in result.stdout, result
