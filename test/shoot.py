#!/usr/bin/env python3
# shoot.py [PAIRS WIDTH HEIGHT]
#
# Runs the built program, $PROGRAM, on made-up pairs and a photo, and checks what it writes with
# readers that share none of its code. It runs in an empty folder.
import csv
import filecmp
import os
import random
import struct
import subprocess
import sys
import time
import zlib

PAIRS, WIDTH, HEIGHT = map(int, sys.argv[1:] or [600, 2400, 1600])
SPOILED_LINES = {100, PAIRS // 2 + 1, PAIRS - 1}
rng = random.Random(1)


def reference(color):
    """The other camera is warmer, and clips its highlights."""
    red, green, blue = (value / 255 for value in color)
    mixed = [1.08 * (0.92 * red + 0.08 * green), 0.95 * green + 0.05 * blue, 0.95 * blue]
    return [255 * min(1, 0.8 * x + 0.2 * x * x * (3 - 2 * x)) for x in mixed]


def write_pairs():
    """Returns how far each line is from the truth, in 8-bit steps."""
    misses = {}
    with open("pairs.csv", "w") as file:
        file.write("from_r,from_g,from_b,to_r,to_g,to_b,skin\n")
        for line in range(2, PAIRS + 2):
            is_skin = line % 5 == 0
            red = rng.uniform(80, 240)
            source = [red, red * 0.76, red * 0.62] if is_skin else rng.choices(range(256), k=3)
            target = reference(source)
            if line in SPOILED_LINES:
                target[1] = (target[1] + 128) % 256
            cells = [min(255, max(0, round(rng.gauss(x, 0.7)))) for x in source + target]
            file.write(",".join(map(str, cells + [int(is_skin)])) + "\n")
            misses[line] = distance(cells[3:], reference(cells[:3]))
    return misses


def read_png(path):
    """Returns the width, the height and the scanlines, after testing every checksum."""
    data, at, chunks = open(path, "rb").read(), 8, {}
    while at < len(data):
        end = at + 8 + int.from_bytes(data[at:at + 4], "big")
        assert zlib.crc32(data[at + 4:end]) == int.from_bytes(data[end:end + 4], "big")
        chunks.setdefault(data[at + 4:at + 8], []).append(data[at + 8:end])
        at = end + 4
    width, height = struct.unpack(">II", chunks[b"IHDR"][0][:8])
    lines = zlib.decompress(b"".join(chunks[b"IDAT"]))
    assert len(lines) == height * (1 + 3 * width)
    return width, height, lines


def trilinear(table, color):
    positions = [value / 255 * 32 for value in color]
    cells = [min(int(position), 31) for position in positions]
    total = [0, 0, 0]
    for corner in range(8):
        weight, node = 255, 0
        for axis in range(3):
            step, offset = corner >> axis & 1, positions[axis] - cells[axis]
            weight *= offset if step else 1 - offset
            node += (cells[axis] + step) * 33**axis
        total = [part + weight * value for part, value in zip(total, table[node])]
    return total


def distance(first, second):
    return max(abs(a - b) for a, b in zip(first, second))


misses = write_pairs()
pixels = rng.randbytes(3 * WIDTH * HEIGHT)
with open("photo.ppm", "wb") as file:
    file.write(b"P6 %d %d 255\n" % (WIDTH, HEIGHT) + pixels)

start = time.monotonic()
subprocess.run([os.environ["PROGRAM"], "pairs.csv", "out", "--preview", "photo.ppm"], check=True)
print(f"took {time.monotonic() - start:.1f} s")

table = [list(map(float, line.split())) for line in open("out/match.cube").readlines()[2:]]
assert len(table) == 33**3 and all(0 <= value <= 1 for entry in table for value in entry)

ramp = [[round(value, 6) for value in trilinear(table, [gray] * 3)] for gray in range(256)]
for channel in zip(*ramp):
    assert list(channel) == sorted(channel)

colors = [rng.choices(range(256), k=3) for _ in range(2000)]
error = sum(distance(trilinear(table, color), reference(color)) for color in colors) / len(colors)
assert error < 1.5, error

# Among thousands of pairs, the noise itself puts a few visibly off, and only those may follow.
suspects = [int(row["line"]) for row in csv.DictReader(open("out/suspects.csv"))]
assert set(suspects[:3]) == SPOILED_LINES
assert all(misses[line] > 2.5 for line in suspects[3:]) and len(suspects[3:]) <= PAIRS // 1000

read_png("out/swatches.png")
width, height, lines = read_png("out/preview-1.png")
assert (width, height) == (WIDTH, HEIGHT)
for pixel in rng.choices(range(WIDTH * HEIGHT), k=2000) + [0, WIDTH * HEIGHT - 1]:
    at = 3 * pixel + pixel // WIDTH + 1
    assert distance(lines[at:at + 3], trilinear(table, pixels[3 * pixel:3 * pixel + 3])) < 1

# --drop-suspects gives what deleting their rows does.
with open("rest.csv", "w") as file:
    file.writelines(row for line, row in enumerate(open("pairs.csv"), 1) if line not in suspects)
for args in [["pairs.csv", "dropped", "--drop-suspects"], ["rest.csv", "deleted"]]:
    subprocess.run([os.environ["PROGRAM"], *args, "--preview", "photo.ppm"], check=True)
for name, other in [("match.cube", "deleted"), ("preview-1.png", "deleted"), ("suspects.csv", "out")]:
    assert filecmp.cmp(f"dropped/{name}", f"{other}/{name}", shallow=False), name
