#!/usr/bin/env python3
# Runs the built program, $PROGRAM, with --sample on two 24-megapixel photos of 16 bits, which have
# twelve tilted charts of 26x26 and one vast patch. What it measures is compared with a plain
# version that shares none of its code. It runs in an empty folder.
import math
import os
import random
import struct
import subprocess
import time
from fractions import Fraction

WIDTH, HEIGHT, MAXIMUM, FULL_SCALE = 6000, 4000, 65535, 4095
CHARTS, SIDE, SIZE, VAST_SIZE = 12, 26, 3, 2999
BACKGROUND = [40000, 30000, 20000]
rng = random.Random(1)


def rounded(fraction):
    return math.floor(fraction + Fraction(1, 2))


def center(corners, column, row):
    across, down = Fraction(column, SIDE - 1), Fraction(row, SIDE - 1)
    weights = [(1 - across) * (1 - down), across * (1 - down), across * down, (1 - across) * down]
    return [rounded(sum(w * value for w, value in zip(weights, axis))) for axis in zip(*corners)]


def reading(pixels):
    """Returns the color as a list, or the word for what's wrong with the patch."""
    dropped = len(pixels) // 4
    channels = [sorted(values)[dropped:len(pixels) - dropped] for values in zip(*pixels)]
    if any(0 in kept or MAXIMUM in kept for kept in channels):
        return "clipped"
    if any(kept[-1] - kept[0] > MAXIMUM / 8 for kept in channels):
        return "uneven"
    return [rounded(Fraction(sum(kept) * FULL_SCALE, len(kept) * MAXIMUM)) for kept in channels]


def paint(photo, middle, color):
    """Paints a grainy patch, with a speck in it, and returns its reading."""
    grain = 20000 if rng.random() < 0.01 else 200
    pixels = [
        [min(MAXIMUM, max(0, round(rng.gauss(value, grain)))) for value in color]
        for _ in range(SIZE * SIZE)
    ]
    pixels[rng.randrange(len(pixels))] = [rng.choice([0, MAXIMUM])] * 3
    for at, pixel in enumerate(pixels):
        x, y = middle[0] + at % SIZE - SIZE // 2, middle[1] + at // SIZE - SIZE // 2
        struct.pack_into(">3H", photo, 6 * (y * WIDTH + x), *pixel)
    return reading(pixels)


def joined(cells, separator=","):
    return separator.join(map(str, cells))


photos = {name: bytearray(struct.pack(">3H", *BACKGROUND)) * (WIDTH * HEIGHT) for name in "ab"}
places = ["name,from_photo,from_at,to_photo,to_at,size,chart,skin"]
measured, left_out = ["name,from_r,from_g,from_b,to_r,to_g,to_b,skin,important"], []
for chart in range(CHARTS):
    upright = [
        (450 * chart + x + rng.randrange(60), y + rng.randrange(60))
        for x, y in [(10, 10), (350, 10), (350, 350), (10, 350)]
    ]
    turned = upright[2:] + upright[:2]
    from_at, to_at = joined(sum(upright, ()), " "), joined(sum(turned, ()), " ")
    places.append(f"c{chart},a.ppm,{from_at},b.ppm,{to_at},{SIZE},{SIDE}x{SIDE},A1 Z26")
    for at in range(SIDE * SIDE):
        row, column = divmod(at, SIDE)
        name = f"c{chart} {chr(ord('A') + row)}{column + 1}"
        red, green, blue = rng.choices(range(MAXIMUM), k=3)
        source = paint(photos["a"], center(upright, column, row), [red, green, blue])
        target = paint(photos["b"], center(turned, column, row), [1.03 * red, green, 0.9 * blue])
        if isinstance(source, str) or isinstance(target, str):
            flaw = f"{source} in a.ppm" if isinstance(source, str) else f"{target} in b.ppm"
            left_out.append(f'Left out line {len(places)} "{name}": {flaw}.')
        else:
            skin = "yes" if at in (0, SIDE * SIDE - 1) else ""
            measured.append(joined([name, *source, *target, skin, ""]))

places.append(f"wall,a.ppm,4500 2500,b.ppm,1499 2500,{VAST_SIZE},,")
measured.append(joined(["wall", *reading([BACKGROUND]) * 2, "", ""]))
with open("places.csv", "w") as file:
    file.write("\n".join(places))
for name, raster in photos.items():
    with open(f"{name}.ppm", "wb") as file:
        file.writelines([b"P6 %d %d %d\n" % (WIDTH, HEIGHT, MAXIMUM), raster])


def run(*args):
    command = [os.environ["PROGRAM"], *args, "--bits", str(FULL_SCALE.bit_length())]
    return subprocess.run(command, check=True, stdout=subprocess.PIPE, text=True).stdout.splitlines()


start = time.monotonic()
printed = run("places.csv", "out", "--sample")
print(f"took {time.monotonic() - start:.1f} s")
assert open("out/measured.csv").read().splitlines() == measured
assert printed == left_out + run("out/measured.csv", "again")
assert open("out/match.cube").read() == open("again/match.cube").read()
