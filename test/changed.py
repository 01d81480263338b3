#!/usr/bin/env python3
"""A shuffled season of about 100,000 files, with 100 changes of a clock, has to come out in the
order that it was shot, and in a few seconds."""
import time

from driver import Program
from seasons import ChangedSeason

season = ChangedSeason(events=51, scenes=14, moments=45)
season.write(season.random.sample(season.rows, len(season.rows)))
assert len(season.changes) >= 100 and len(season.rows) >= 100_000

started = time.monotonic()
program = Program("listing.csv", "--pairs", "pairs.csv", "--changes", "changes.csv")
program.wait_for("Event 1")
loaded = time.monotonic()
program.press("ap")
code, printed, warnings = program.finish()

assert (code, warnings) == (0, ""), (code, warnings)
assert printed.splitlines() == [file for files in season.pictures for file in files]
print(f"{len(season.rows)} files and {len(season.changes)} changes loaded in {loaded - started:.1f} s")
