"""Writes the load that the program is tuned on: python3 slow/load.py PROGRAM FOLDER

FOLDER gets healthy.csv and rejected.csv, of 20 million rows and 2.5 GB each, and a history of 30
smaller files. Time `PROGRAM check FOLDER/healthy.csv --history COPY --allow-size` on a copy of
FOLDER/history.
"""
import multiprocessing
import os
import random
import subprocess
import sys

HEADER = "time,site,count,bytes,temp,wind,pressure,volts,flow,tilt,lat,lon,ratio,leak\n"
SITES = ["Oslo", "Nairobi", "Lima", "Harbor-2", "Northfield", "Lakeside", "S117", "East Ridge"]
PART_ROWS = 100_000


def part(seed, is_faulty=False):
    rng = random.Random(seed)
    gauss, chance = rng.gauss, rng.random
    lines = []
    for row in range(PART_ROWS):
        second = (seed * PART_ROWS + row) // 232 % 86_400
        temp = gauss(12, 8)
        cells = [
            str(rng.randrange(500)),
            str(rng.randrange(2_000_000)),
            f"{temp * 1.8 + 32 if is_faulty else temp:.1f}",
            f"{abs(gauss(6, 3)):.2f}",
            "9999" if is_faulty and chance() < 0.0001 else f"{gauss(1013, 8):.2f}",
            f"{gauss(3.3, 0.05):.3f}",
            str(round(gauss(40, 25), 3)),  # This one drops its trailing zeros.
            f"{gauss(0, 4):.4f}",
            f"{gauss(48, 3):.5f}",
            f"{gauss(-100, 15):.6f}",
            repr(chance()),
            f"{rng.lognormvariate(-12, 0.6):.3e}",
        ]
        cells = [rng.choice(["", "NA"]) if chance() < 0.02 else cell for cell in cells]
        time = f"2027-01-06T{second // 3600:02}:{second // 60 % 60:02}:{second % 60:02}Z"
        site = '"Hill, north"' if chance() < 0.05 else rng.choice(SITES)
        lines.append(f"{time},{site},{','.join(cells)}\n")
    return "".join(lines)


def faulty_part(seed):
    return part(seed, is_faulty=True)


def write(path, parts):
    with open(path, "w") as file:
        file.write(HEADER)
        file.writelines(parts)


if __name__ == "__main__":
    program, folder = sys.argv[1:]
    with multiprocessing.Pool() as pool:
        day = f"{folder}/day.csv"
        for text in pool.imap(part, range(1000, 1030)):
            write(day, [text])
            command = [program, "check", day, "--history", f"{folder}/history"]
            subprocess.run(command, check=True, stdout=subprocess.DEVNULL)
        os.remove(day)
        write(f"{folder}/healthy.csv", pool.imap(part, range(200)))
        write(f"{folder}/rejected.csv", pool.imap(faulty_part, range(200, 400)))
