#!/usr/bin/env python3
# worst.py PROGRAM
#
# Times the worst shoots that have been found at the limit of 20,000 pairs. Every pair has both
# marks, so their systems have to be factored. It takes six minutes, and 6 GB of memory.
import os
import random
import subprocess
import sys
import tempfile
import time

PAIRS, WHITE = 20000, 65535


def write_pairs(path, spread_every):
    """One pair in `spread_every` is from anywhere, and the others are readings of one dress."""
    rng = random.Random(1)
    with open(path, "w") as file:
        file.write("from_r,from_g,from_b,to_r,to_g,to_b,skin,important\n")
        for at in range(PAIRS):
            low, span = (0, 1) if at % spread_every == 0 else (0.8, 0.015)
            red, green, blue = (low + span * rng.random() for _ in range(3))
            typo = 0.1 if at % 5000 == 7 else 0
            values = [red, green, blue, 1.3 * red, green + typo, blue - 0.1]
            file.writelines(f"{min(WHITE, max(0, round(WHITE * x)))}," for x in values)
            file.write("yes,yes\n")


for name, spread_every in [("all over the cube", 1), ("mostly one dress", 3)]:
    with tempfile.TemporaryDirectory() as folder:
        write_pairs(f"{folder}/pairs.csv", spread_every)
        start = time.monotonic()
        args = [f"{folder}/pairs.csv", f"{folder}/out", "--bits", "16", "--drop-suspects"]
        _, status, usage = os.wait4(subprocess.Popen([sys.argv[1], *args]).pid, 0)
        assert status == 0
        print(f"{name}: {time.monotonic() - start:.0f} s, {usage.ru_maxrss / 2**20:.1f} GB", flush=True)
