#!/usr/bin/env python3
"""Gives the built program downloads that failed in the header, at the size of a real export."""
import os
import subprocess

MESSAGE = b"the header row isn't valid CSV"
ANSWERS = [
    (["check", "--history", "kept"], 1, b"REJECTED: " + MESSAGE + b". The history is unchanged.\n", b""),
    (["summary"], 2, b"", b"healthcheck: " + MESSAGE + b"\n"),
]

# The small size comes first, so that a program that holds the whole file fails before the large one.
for size in [1_000_000, 2_500_000_000]:
    for start in [b"", b"time,te", b'time,"two\nli', b"x" * 100_000]:
        with open("blank.csv", "wb") as file:
            file.write(start)
            file.truncate(size)
        for arguments, *expected in ANSWERS:
            command = [os.environ["PROGRAM"], *arguments, "blank.csv"]
            done = subprocess.run(command, capture_output=True)
            assert [done.returncode, done.stdout, done.stderr] == expected, done.stdout[:200]

os.remove("blank.csv")
assert not os.path.exists("kept")
