#!/usr/bin/env python3
# Photographs a herbarium sheet with a simulated 24-megapixel camera, has the built program find its
# marks and flatten it, and then measures the ruler in the result. That's done with one byte to a
# sample, with two, with the marks' size given, and upside down with twelve check marks and a report.
import math
import os
import re
import subprocess

WIDTH, HEIGHT = 4000, 6000
PAPER, INK, TABLE = (238, 230, 210), (28, 26, 30), (70, 52, 40)
LEAF, BERRY = (78, 92, 48), (90, 30, 34)
MARKS = [(10, 10), (280, 10), (280, 410), (10, 410)]
CHECKS = [(40, 50 + 55 * i) for i in range(6)] + [(262, 75 + 52 * i) for i in range(6)]
DPI = 300


def turned(a, b, degrees):
    cos, sin = math.cos(math.radians(degrees)), math.sin(math.radians(degrees))
    return a * cos - b * sin, a * sin + b * cos


def see(x, y):
    y, z = turned(y - 210, 0, -22)
    x, z = turned(x - 145, z, 14)
    x, y = turned(x, y, 6)
    scale = 6300 / (620 + z)
    return WIDTH / 2 + x * scale, HEIGHT / 2 + y * scale


def box(left, top, width, height):
    return [(left, top), (left + width, top), (left + width, top + height), (left, top + height)]


def oval(x, y, long, short, degrees=0):
    angles = [math.tau * i / 64 for i in range(64)]
    offsets = [turned(long * math.cos(a), short * math.sin(a), degrees) for a in angles]
    return [(x + dx, y + dy) for dx, dy in offsets]


# Paints a convex shape, whose corners are in millimetres on the sheet.
def paint(photo, shape, colour):
    corners = [see(x, y) for x, y in shape]
    crossings = {}
    for (x0, y0), (x1, y1) in zip(corners, corners[1:] + corners[:1]):
        for row in range(math.ceil(min(y0, y1)), math.ceil(max(y0, y1))):
            crossings.setdefault(row, []).append(x0 + (x1 - x0) * (row - y0) / (y1 - y0))
    for row, xs in crossings.items():
        start, end = row * WIDTH + math.ceil(min(xs)), row * WIDTH + math.ceil(max(xs))
        photo[start * 3 : end * 3] = bytes(colour) * (end - start)


def take_photo():
    photo = bytearray(bytes(TABLE) * (WIDTH * HEIGHT))
    paint(photo, box(0, 0, 290, 420), PAPER)
    for x, y in MARKS:
        paint(photo, oval(x, y, 3, 3), INK)
    paint(photo, box(144, 60, 2, 290), LEAF)
    for i in range(8):
        side = 1 if i % 2 else -1
        paint(photo, oval(145 + side * 34, 80 + i * 32, 40, 13, side * -32), LEAF)
        paint(photo, oval(145 - side * 90, 70 + i * 35, 3, 3), BERRY)
    for left in range(40, 250, 20):
        paint(photo, box(left, 380, 10, 5), INK)
    for top in range(40, 370, 20):
        paint(photo, box(20, top, 5, 10), INK)
    return photo


# With two bytes to a sample, the low ones are all alike, so reading the wrong ones shows nothing.
def save_photo(photo, sample_size):
    raster = bytearray(b"\x80") * (len(photo) * sample_size)
    raster[::sample_size] = photo
    with open("photo.ppm", "wb") as file:
        file.write(b"P6\n%d %d\n%d\n" % (WIDTH, HEIGHT, 256**sample_size - 1))
        file.write(raster)


# Expects ink to start or stop at each of these millimetres, to within a tenth, and nowhere else.
def expect_edges(reds, millimetres):
    edges = [i * 25.4 / DPI for i in range(1, len(reds)) if (reds[i - 1] < 170) != (reds[i] < 170)]
    edges = [edge for edge in edges if edge > 1 and edge < len(reds) * 25.4 / DPI - 1]
    assert len(edges) == len(millimetres), edges
    assert all(abs(edge - mm) < 0.1 for edge, mm in zip(edges, millimetres)), edges


def check_flattening(sample_size, more_options, place=see):
    options = f"photo.ppm --sheet 290x420 --inset 10 --dpi {DPI} -o flat.ppm {more_options}"
    run = subprocess.run([os.environ["PROGRAM"], *options.split()], capture_output=True, text=True)
    assert run.returncode == 0, run.stderr

    found = re.findall(r"mark at (\S+),(\S+): reprojection error 0.000000 px", run.stderr)
    assert len(found) == 4, run.stderr
    for (x, y), mark in zip(found, MARKS):
        assert math.dist((float(x), float(y)), place(*mark)) < 0.2, run.stderr

    with open("flat.ppm", "rb") as file:
        magic, size, maxval, raster = file.read().split(b"\n", 3)
    assert (magic, size, maxval) == (b"P6", b"3425 4960", b"%d" % (256**sample_size - 1))
    assert len(raster) == 3425 * 4960 * 3 * sample_size
    reds = raster[:: 3 * sample_size]
    row, column = int(382.5 * DPI / 25.4), int(22.5 * DPI / 25.4)
    expect_edges(reds[row * 3425 : (row + 1) * 3425], range(40, 251, 10))
    expect_edges(reds[column::3425], range(40, 371, 10))
    return run.stderr


photo = take_photo()
for sample_size, more_options in [(1, ""), (2, ""), (1, "--mark-size 6")]:
    save_photo(photo, sample_size)
    check_flattening(sample_size, more_options)


def see_upside_down(x, y):
    across, down = see(x, y)
    return WIDTH - 1 - across, HEIGHT - 1 - down


for x, y in CHECKS:
    paint(photo, oval(x, y, 3, 3), INK)
photo.reverse()
photo[0::3], photo[2::3] = photo[2::3], photo[0::3]
save_photo(photo, 1)
checks = " ".join(f"--check {x},{y}" for x, y in CHECKS)
more_options = f"--mark-size 6 --tolerance 0.02 {checks} --report flat.txt"
report = check_flattening(1, more_options, see_upside_down)
assert re.findall(r"check mark (\d+),(\d+) at", report) == [(str(x), str(y)) for x, y in CHECKS]
assert report.endswith("sheet turned 180 degrees clockwise in the photo\n"), report
with open("flat.txt") as file:
    assert file.read() == "sheet 290 x 420 mm\nscale 300 dpi\n" + report
