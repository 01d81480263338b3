#!/usr/bin/env python3
"""A shuffled season of about 100,000 files has to come out in the order that it was shot, and in a
few seconds. So does one with 100 changes of a clock."""
import time

from driver import Program
from seasons import ChangedSeason, Season


def check_order(season, *options):
    assert len(season.rows) >= 100_000
    season.write(season.random.sample(season.rows, len(season.rows)))

    started = time.monotonic()
    program = Program("listing.csv", "--pairs", "pairs.csv", *options)
    program.wait_for("Event 1")
    seconds = time.monotonic() - started
    program.press("ap")
    code, printed, warnings = program.finish()

    assert (code, warnings) == (0, ""), (code, warnings)
    assert printed.splitlines() == [file for files in season.pictures for file in files]
    print(f"{len(season.rows)} files and {len(season.changes)} changes loaded in {seconds:.1f} s")


check_order(Season(events=60, scenes=12, moments=45))

changed = ChangedSeason(events=51, scenes=14, moments=45)
assert len(changed.changes) >= 100
check_order(changed, "--changes", "changes.csv")
