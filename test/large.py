#!/usr/bin/env python3
"""Runs the built program on a large export, and compares it with Python's csv and a plain loop."""
import csv
import io
import os
import random
import subprocess

import plain

HEADER = "site,temp,pressure,volts,latitude,epoch\r\n"
ROWS = 100_000
COPIES = 40  # That makes about 200 MB, in which every extreme is tied many times.


def make_rows(seed):
    rng = random.Random(seed)
    return [
        [
            rng.choice(["S1", "S22", '"Hill, north"', '"two\nlines"']),
            rng.choice(["", "NA"]) if rng.random() < 0.02 else f"{rng.gauss(12, 5):.2f}",
            f"{rng.gauss(1013, 8):.0f}",
            f'"{rng.gauss(3.3, 0.05):.3f}"',
            repr(rng.gauss(-40, 1)),
            f"{1.8e9 + rng.expovariate(0.1):.0f}",
        ]
        for _ in range(ROWS)
    ]


def text_of(rows):
    return "".join(",".join(row) + "\r\n" for row in rows)


def write(name, parts):
    with open(name, "w", newline="") as file:
        file.writelines([HEADER] + parts)


def run(exit_code, *arguments):
    done = subprocess.run([os.environ["PROGRAM"], *arguments], capture_output=True, text=True)
    assert done.returncode == exit_code, done
    return done.stdout


healthy = text_of(make_rows(1))
write("monday.csv", [healthy] * COPIES)
printed = run(0, "check", "monday.csv", "--history", "kept")
columns = list(zip(*csv.reader(io.StringIO(HEADER + healthy, newline=""))))
for name, *cells in columns[1:]:
    plain.expect_printed(printed, name, plain.figures_of(enumerate(cells, start=2)), COPIES)
saved = open("kept/history.json").read()

# The same file comes again under another name.
os.rename("monday.csv", "stale.csv")
printed = run(1, "check", "stale.csv", "--history", "kept")
expected = f"sent again: its figures are those of monday.csv\n  row {COPIES * ROWS + 1}: "
assert expected in printed, printed
os.remove("stale.csv")

# The next day is in Fahrenheit, and near its end has one placeholder and a stuck value.
rows = make_rows(2)
for row in rows:
    if row[1] not in ("", "NA"):
        row[1] = f"{float(row[1]) * 1.8 + 32:.2f}"
converted = text_of(rows)
rows[-1][2] = "9999"
rows[19_999][3] = "3.2"
for row in rows[20_000:50_000]:
    row[3] = "3.3"
rows[50_000][3] = "3.2"
write("tuesday.csv", [converted] * (COPIES - 1) + [text_of(rows)])
printed = run(1, "check", "tuesday.csv", "--history", "kept")
stuck_row = (COPIES - 1) * ROWS + 20_002
for expected in [
    "temp: changed units: looks like Fahrenheit in place of Celsius",
    "pressure: placeholder: 1 of 4,000,000 rows",
    f'  row {COPIES * ROWS + 1} has "9999": ',
    f"volts: stuck value: 3.3 comes 30,000 times running from row {stuck_row},",
    f'  row {stuck_row} has "3.3": ',
    f'  row {stuck_row + 2} has "3.3": ',
    "REJECTED: 3 complaints",
]:
    assert expected in printed, (expected, printed)
assert open("kept/history.json").read() == saved
os.remove("tuesday.csv")
