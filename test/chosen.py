#!/usr/bin/env python3
"""A shuffled list of about 100,000 files has to open in a few seconds, whether it has whole paths
or names alone, many of which were reused."""
import time
from collections import Counter
from pathlib import Path

from driver import Program
from seasons import Season

season = Season(events=60, scenes=12, moments=45)
season.write(season.rows)
paths = [file for files in season.pictures for file in files]
assert len(paths) >= 100_000


def name_of(path):
    return path.rsplit("/", 1)[-1]


def print_from(lines):
    """Returns the files that are printed, and the warnings."""
    Path("chosen.txt").write_text("\n".join(lines))
    started = time.monotonic()
    program = Program("listing.csv", "--pairs", "pairs.csv", "--chosen", "chosen.txt")
    program.wait_for("Event 1")
    print(f"a list of {len(lines)} files opened in {time.monotonic() - started:.1f} s")
    program.press("p")
    code, printed, warnings = program.finish()
    assert code == 0, (code, warnings)
    return printed.splitlines(), warnings.splitlines()


shuffled = season.random.sample(paths, len(paths))
assert print_from(shuffled) == (paths, [])

names = [name_of(path) for path in shuffled]
uses = Counter(names)
printed, warnings = print_from(names)
assert printed == [
    file for files in season.pictures if any(uses[name_of(each)] == 1 for each in files) for file in files
]
assert warnings == [
    f"shoot: In chosen.txt, line {line} was skipped, since {name} could be any of {uses[name]} pictures."
    for line, name in enumerate(names, 1)
    if uses[name] > 1
]
