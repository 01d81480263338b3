#!/usr/bin/env python3
"""A shuffled season of about 100,000 files has to come out in the order that it was shot."""
import time

from driver import Program
from seasons import Season

season = Season(events=60, scenes=12, moments=45)
season.write(season.random.sample(season.rows, len(season.rows)))

started = time.monotonic()
program = Program("listing.csv", "--pairs", "pairs.csv")
program.wait_for("Event 1")
loaded = time.monotonic()
program.press("ap")
code, printed, warnings = program.finish()

assert (code, warnings) == (0, ""), (code, warnings)
assert printed.splitlines() == [file for files in season.pictures for file in files]
print(f"{len(season.rows)} files of {len(season.pictures)} pictures loaded in {loaded - started:.1f} s")
