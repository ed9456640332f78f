#!/usr/bin/env python3
"""Runs the examples in README.md as they're written there, on the built program."""
import os
import pathlib
import re
import shutil
import subprocess
import textwrap

project = pathlib.Path(__file__).resolve().parent.parent
readme = (project / "README.md").read_text(encoding="utf-8")


def block_after(words):
    """Returns the indented block that follows these words."""
    found = re.search(re.escape(words) + r"\n\n((?:    .*\n|\n)+)", readme)
    assert found, f"README.md has no block after {words!r}"
    return textwrap.dedent(found[1]).rstrip("\n") + "\n"


def printed_by(command):
    result = subprocess.run(command, shell=True, capture_output=True, encoding="utf-8", timeout=60)
    assert (result.returncode, result.stderr) == (0, ""), result
    return result.stdout


shutil.copytree(project / "examples", "examples")
os.mkdir("out")
os.symlink(os.environ["PROGRAM"], "out/isopach")

command = block_after("Then try it:")
digest = printed_by(command)
assert digest == block_after("which prints this digest:"), digest

digest = printed_by(command.rstrip() + " --match place")
assert digest == block_after("the first example prints:"), digest

digest = printed_by(command.rstrip() + " --units m2")
assert digest == block_after("the same command prints:"), digest

# The sample file is a triangle, half the size of Monday's basin.
pathlib.Path("examples/tuesday.json").write_text(block_after("one JSON file:"), encoding="utf-8")
digest = printed_by(command)
assert '50 cm "basin" shrank\n  Old area: 60,000 cm²\n  New area: 30,000 cm²\n' in digest, digest
