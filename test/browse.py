#!/usr/bin/env python3
"""Types into the built program on a pseudo-terminal."""
from pathlib import Path

from driver import Program

Path("listing.csv").write_text(
    "file,camera,time\n"
    "a/1.CR3,R5,2026-06-13 14:00:00\n"
    "a/2.CR3,R5,2026-06-13 14:00:20\n"
    "b/1.NEF,Z6,2026-06-13 15:00:00\n"
    "b/2.NEF,Z6,2026-06-13 15:00:10\n"
)
Path("pairs.csv").write_text("first,second\n1.CR3,1.NEF\n")

program = Program("listing.csv", "--pairs", "pairs.csv")
program.wait_for("Event 1")
program.press("\r\r")
program.wait_for("2.NEF")
program.press("ap")
assert program.finish() == (0, "a/1.CR3\nb/1.NEF\nb/2.NEF\na/2.CR3\n", "")
