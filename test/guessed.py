#!/usr/bin/env python3
"""Compares the built program with a plain loop, on exports with no line break in quotes.

Most exports are like that, and their cuts are guessed. Here each column's numbers change form
partway, and its extremes are tied a lane, a section, a piece or many stretches apart.
"""
import json
import os
import random
import subprocess

import plain

ROWS = 120_000  # That makes about 10 MB: 40 pieces, in 5 stretches.
MISSING = ["", "NA", "null", "NaN", "n/a", "None", '""']
TEXT = ["ERR", "2027-01-06", "-", "1e999", '"1,5"']

# There's a column for each of these, whose extremes come again this many rows later.
TIE_DISTANCES = [1, 7, 8, 64, 127, 128, 256, 2_500, 20_000, 100_000]

# Each of the vector parsers has a form here, and the last three are left to the plain one.
FORMS = [
    "{:.0f}", "{:.1f}", "{:.2f}", "{:.4f}", "{:.4g}", "{:.9f}", "{:.17g}", "{:.2e}", "{:.8E}",
    '"{:.2f}"', " {:.1f} ", "{:+.3f}",
]


def make_column(rng, tie_distance):
    """Its numbers are within 90 of 0, so none is a placeholder."""
    forms, cells = [], []
    while len(cells) < ROWS:
        form, gap = rng.choice(FORMS), rng.choice(MISSING + TEXT)
        gap_share = rng.choice([0, 0, 0.02, 0.02, 0.5, 1])
        for _ in range(rng.choice([1, 15, 300, 3_000, 9_000])):
            forms.append(form)
            is_gap = rng.random() < gap_share
            cells.append(gap if is_gap else form.format(rng.triangular(-80, 80, 50)))

    for extreme in (-90, 90):
        first = rng.randrange(ROWS - tie_distance)
        for at in (first, first + tie_distance, rng.randrange(first, ROWS)):
            cells[at] = forms[at].format(extreme)
    return cells[:ROWS]


def write(rng, names, columns, ending, damage):
    """Returns the good rows' numbers. Blank and malformed lines come between them."""
    lines, rows = [",".join(["site"] + names)], []
    for cells in zip(*columns):
        if rng.random() < damage:
            lines.append(rng.choice(["", "Oslo,-500,500"]))
        lines.append(",".join([rng.choice(["Oslo", '"Hill, north"']), *cells]))
        rows.append(len(lines))
    with open("day.csv", "w", newline="") as file:
        file.write(ending.join(lines))
    return rows


for seed, ending, damage in [(1, "\n", 0), (2, "\r\n", 0), (3, "\n", 0.001)]:
    rng = random.Random(seed)
    names = [f"apart{distance}" for distance in TIE_DISTANCES]
    columns = [make_column(rng, distance) for distance in TIE_DISTANCES]

    # Only a file with no malformed rows is saved, and only if its fields are excused their text.
    write(rng, names, columns, ending, 0)
    command = [os.environ["PROGRAM"], "check", "day.csv", "--history", f"kept{seed}"]
    subprocess.run(command + [f"--relearn={name}" for name in names], check=True, capture_output=True)
    with open(f"kept{seed}/history.json") as file:
        fields = json.load(file)["accepted"][0]["fields"]

    rows = write(rng, names, columns, ending, damage)
    printed = subprocess.check_output([os.environ["PROGRAM"], "summary", "day.csv"], text=True)
    for name, cells in zip(names, columns):
        figures = plain.figures_of(zip(rows, cells), MISSING, TEXT)
        plain.expect_printed(printed, name, figures)

        # The history has every digit, so one cell that's misread by a millionth shows in the mean.
        saved = fields[name]["ordinary"]
        for figure in ["mean", "spread", "skew"]:
            assert abs(saved[figure] - getattr(figures, figure)) < 1e-12, (name, figure, saved, figures)
