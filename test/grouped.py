#!/usr/bin/env python3
"""Runs the built program on 20 million rows in 200 groups, and compares it with a plain loop."""
import os
import random
import subprocess

import plain

STATIONS = [f"S{number:03}" for number in range(200)]
ROWS = 100_000
COPIES = 200  # That makes about 200 MB, in which every extreme is tied many times.


def make_rows(seed):
    """Every 50th of a station's readings is missing. The copies would make chance look like a jump."""
    rng = random.Random(seed)
    rows, counts = [], [0] * len(STATIONS)
    for _ in range(ROWS):
        at = rng.randrange(len(STATIONS))
        counts[at] += 1
        rows.append((STATIONS[at], f"{rng.gauss(at / 10, 2):.1f}" if counts[at] % 50 else "NA"))
    return rows


def write(name, usual, last):
    texts = ["".join(f"{station},{temp}\n" for station, temp in rows) for rows in (usual, last)]
    with open(name, "w") as file:
        file.writelines(["station,temp\n"] + [texts[0]] * (COPIES - 1) + [texts[1]])


def run(exit_code, *arguments):
    command = [os.environ["PROGRAM"], *arguments, "--by", "station"]
    done = subprocess.run(command, capture_output=True, text=True)
    assert done.returncode == exit_code, done
    return done.stdout


def cells_by_station(rows, first_row):
    found = {station: [] for station in STATIONS}
    for row, (station, temp) in enumerate(rows, start=first_row):
        found[station].append((row, temp))
    return found


healthy = make_rows(1)
write("monday.csv", healthy, healthy)
parts = run(0, "summary", "monday.csv").split("\n\n")
assert parts[0].endswith("By station: 200 groups") and len(parts) == 2 + 2 * len(STATIONS)
for at, (station, cells) in enumerate(cells_by_station(healthy, 2).items()):
    assert parts[2 + 2 * at] == f"station {station}: {len(cells) * COPIES:,} rows"
    plain.expect_printed(parts[3 + 2 * at], "temp", plain.figures_of(cells), COPIES)

run(0, "check", "monday.csv", "--history", "kept")
saved = open("kept/history.json").read()
os.remove("monday.csv")

# The next day, one station reads high, one is absent, one only reports near the end, and one
# sticks there.
rows = [
    (station, f"{float(temp) + 5:.1f}" if station == "S005" and temp != "NA" else temp)
    for station, temp in make_rows(2)
]
usual = [("" if station in ("S100", "S101") else station, temp) for station, temp in rows]
last = [
    ("" if station == "S100" else station, "15.25" if station == "S150" else temp)
    for station, temp in rows
]
write("tuesday.csv", usual, last)
printed = run(1, "check", "tuesday.csv", "--history", "kept")
cells = cells_by_station(rows, 2 + (COPIES - 1) * ROWS)
late, stuck = cells["S101"], cells["S150"]
for expected in [
    "station S005: temp: mean drifted: ",
    "station S100: too few rows: 0, ",
    f"station S101: too few rows: {len(late)}, ",
    f"  row {late[-1][0]}: S101,{late[-1][1]}\n",
    f"station S150: temp: stuck value: 15.25 comes {len(stuck)} times running from row {stuck[0][0]},",
    "".join(f'  row {row} has "15.25": S150,15.25\n' for row, _ in stuck[:3]),
    "REJECTED: 4 complaints",
]:
    assert expected in printed, (expected, printed)
assert open("kept/history.json").read() == saved
os.remove("tuesday.csv")
