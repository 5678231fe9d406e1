#!/usr/bin/env python3
"""Sends files again that an earlier version accepted, and expects each to count once.

As it was, each has the same figures to the last bit. With CR LF and a longer site it's cut at other
rows, and is still sent again. histories/ has what the version before the tuning saved, given
`--relearn noted`, so if this fails, mend the program and don't save them again.
"""
import json
import os
import pathlib
import random
import subprocess

HISTORIES = pathlib.Path(__file__).parent / "histories"
FIELDS = ["tilt", "pressure", "noted", "huge", "tiny"]

# Each file's rows, its number of blank columns, and its cell of text.
FILES = {
    "narrow": (100_000, 0, "Oslo"),  # Several stretches of pieces of the usual size.
    "quoted": (30_000, 0, '"two\nlines"'),  # The cuts are counted.
    "wide": (5_000, 300, "Oslo"),  # The columns set the pieces' size.
    "widest": (2_500, 9_000, "Oslo"),  # The pieces are as large as they get.
}


def write(name, newline="", longer=""):
    rows, blanks, site = FILES[name]
    site = site.replace("o", "o" + longer)
    chance = random.Random(1).random  # Of its methods, only this is the same in every Python.
    with open(f"{name}.csv", "w", newline=newline) as file:
        file.write(",".join(FIELDS) + ",site" + "," * blanks + "\n")
        for row in range(rows):
            cells = [
                "" if chance() < 0.05 else f"{chance() - chance():.4f}",
                f"{980 + 40 * chance():.1f}",  # It's summed again without 999 and 999.9.
                "ERR" if chance() < 0.01 else repr(chance()),
                f"{chance():.6f}e308",  # The sum overflows.
                f"{chance() - 0.5:.6f}e-300",
                "long " * 120_000 if row == rows // 2 else site,  # A piece has to double for it.
            ]
            file.write(",".join(cells) + "," * blanks + "\n")


if __name__ == "__main__":
    for name in FILES:
        write(name)
        earlier = (HISTORIES / f"{name}.json").read_text()
        saved = pathlib.Path(name, "history.json")
        saved.parent.mkdir()
        saved.write_text(earlier)
        command = [os.environ["PROGRAM"], "check", f"{name}.csv", "--history", name]
        subprocess.run(command, check=True, stdout=subprocess.DEVNULL)
        assert json.loads(saved.read_text()) == json.loads(earlier), saved.read_text()

        saved.write_text(earlier)
        write(name, newline="\r\n", longer="o" * 50)
        os.rename(f"{name}.csv", "stale.csv")
        command[2] = "stale.csv"
        done = subprocess.run(command, capture_output=True, text=True)
        assert f"sent again: its figures are those of {name}.csv" in done.stdout, done.stdout[-500:]
        assert done.returncode == 1 and saved.read_text() == earlier
        os.remove("stale.csv")
