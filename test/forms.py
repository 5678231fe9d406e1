#!/usr/bin/env python3
"""Checks that the built program's vector instructions read each form of number as Python does.

`stet test` runs vector code a lane at a time, so only a script tries the real instructions. Each
column has one number many times over, and the table prints its minimum with every digit.
"""
import os
import random
import subprocess

COLUMNS = 4000
ROWS = 300  # They fill several pieces, and no quote holds a newline, so the cuts are guessed.
rng = random.Random(1)


def any_number():
    value = rng.gauss(0, 1) * 10 ** rng.randrange(-9, 10)
    places = rng.randrange(9)
    return rng.choice([
        f"{value:.0f}", f"{value:.{places}f}", f"{value % 100:.{places}f}", f"{value:.{places}e}",
        f"{value:.17g}", repr(value), repr(value % 1000), str(rng.randrange(10**18)),
    ])


cells = [any_number() for _ in range(COLUMNS)]
with open("day.csv", "w") as file:
    file.write(",".join(f"c{at}" for at in range(COLUMNS)) + ",time,site\n")
    for row in range(ROWS):
        gap = {0: "", 7: "NA", 9: "null"}.get(row % 100)
        written = cells if gap is None else [gap] * COLUMNS
        file.write(",".join(written) + ',2027-01-06T07:00,"Hill, north"\n')

printed = subprocess.run(
    [os.environ["PROGRAM"], "summary", "day.csv"], capture_output=True, text=True, check=True
).stdout.splitlines()
assert printed[:2] == [f"day.csv: {ROWS} rows", "Not numeric: time, site"], printed[:2]
assert len(printed) == 4 + COLUMNS
for cell, line in zip(cells, printed[4:]):
    found = [float(word) for word in line.split()[1:8]]
    assert found == [ROWS - 9, 9, 0, float(cell), 3, float(cell), 3], (cell, line)
