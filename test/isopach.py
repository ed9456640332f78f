"""What the scripts share: writing contour files, and running the built program on them."""
import json
import os
import pathlib
import subprocess

PREVIOUS, NEW = "previous.json", "new.json"


def contour(label, vertices, note=""):
    return {"level_cm": 50, "label": label, "vertices": vertices, "note": note}


def file_text(contours, line_end=""):
    entries = (json.dumps(each, ensure_ascii=False) for each in contours)
    return '{"contours": [' + f",{line_end}".join(entries) + "]}"


def write_days(previous, current):
    for file, contours in [(PREVIOUS, previous), (NEW, current)]:
        pathlib.Path(file).write_text(file_text(contours), encoding="utf-8")


def run(*arguments, settings=None, timeout=60, stdout=subprocess.PIPE, stderr=subprocess.PIPE):
    """Returns the finished process. It has no environment variables but `settings`."""
    return subprocess.run([os.environ["PROGRAM"], *arguments], env=settings or {},
                          stdout=stdout, stderr=stderr, encoding="utf-8", timeout=timeout)


def compare(*flags, tolerance, **process):
    """Runs the program on the two days' files."""
    return run(PREVIOUS, NEW, "--tolerance", str(tolerance),
               "--from", "field@example.com", "--to", "geo@example.com", *flags, **process)
