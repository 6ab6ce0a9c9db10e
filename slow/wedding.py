#!/usr/bin/env python3
# wedding.py FOLDER
#
# Makes up a whole wedding's samples, for timing: pairs.csv, with 3,000 pairs of which a dozen are
# spoiled, and six 24-megapixel photos, 1.ppm to 6.ppm, of which the last three have 16 bits.
import array
import math
import os
import random
import sys

PAIRS, WIDTH, HEIGHT = 3000, 6000, 4000
rng = random.Random(1)


def reference(color):
    """The other camera differs in white balance, color mix and tone curve."""
    red, green, blue = (value / 255 for value in color)
    mixed = [0.92 * red + 0.08 * green, 0.03 * red + 0.92 * green + 0.05 * blue, blue]
    balanced = [min(1, gain * x) for gain, x in zip([1.04, 1, 0.95], mixed)]
    return [255 * (0.8 * x + 0.2 * x * x * (3 - 2 * x)) for x in balanced]


def noisy(color):
    return [min(255, max(0, round(rng.gauss(value, 1)))) for value in color]


def write_pairs(path):
    rows = []
    for at in range(PAIRS):
        is_skin = at % 4 == 0
        red = rng.uniform(90, 240)
        skin = [red, red * rng.uniform(0.7, 0.8), red * rng.uniform(0.55, 0.7)]
        seen = skin if is_skin else rng.choices(range(256), k=3)
        rows.append([noisy(seen), noisy(reference(seen)), [int(is_skin), int(rng.random() < 0.1)]])
    spoiled = rng.sample(rows, 12)
    for row in spoiled[:6]:
        row[1] = [min(255, value + 60) for value in row[1]]
    for first, second in zip(spoiled[6:9], spoiled[9:]):
        first[1], second[1] = second[1], first[1]
    with open(path, "w") as file:
        file.write("from_r,from_g,from_b,to_r,to_g,to_b,skin,important\n")
        file.writelines(",".join(map(str, sum(row, []))) + "\n" for row in rows)


def write_photo(path, full_scale):
    """Each row is a piece of one long band of grainy, slowly changing color."""
    periods = [rng.uniform(500, 3000) for _ in range(3)]
    band = array.array("B" if full_scale == 255 else "H", (
        round(full_scale * min(1, max(0, rng.gauss(0.5 + 0.45 * math.sin(x / period), 0.01))))
        for x in range(WIDTH + 25 * HEIGHT) for period in periods))
    if sys.byteorder == "little":
        band.byteswap()
    with open(path, "wb") as file:
        file.write(b"P6\n%d %d\n%d\n" % (WIDTH, HEIGHT, full_scale))
        for y in range(HEIGHT):
            file.write(band[75 * y:75 * y + 3 * WIDTH])


os.makedirs(sys.argv[1], exist_ok=True)
os.chdir(sys.argv[1])
write_pairs("pairs.csv")
for number in range(1, 7):
    write_photo(f"{number}.ppm", 255 if number <= 3 else 65535)
