#!/usr/bin/env python3
"""Traces full-size scans with the built program, and checks the rules on the SVG that it writes."""
import os
import random
import re
import subprocess
from itertools import product
from pathlib import Path


def run(*args):
    # A release takes about a second, so this limit leaves room for a slow machine.
    done = subprocess.run([os.environ["PROGRAM"], *args], capture_output=True, timeout=30)
    assert done.returncode == 0, done.stderr[-500:]
    return done.stdout


def ink_of(pbm):
    _, size, rows = pbm.split(b"\n", 2)
    row_bytes = int(size.split()[0]) // 8
    return {
        (i % row_bytes * 8 + bit, i // row_bytes)
        for i, byte in enumerate(rows) if byte
        for bit in range(8) if byte & 128 >> bit
    }


def save_scan(width, height, ink):
    rows = bytearray(width // 8 * height)
    for x, y in ink:
        rows[(y * width + x) // 8] |= 128 >> x % 8
    Path("scan.pbm").write_bytes(b"P4\n%d %d\n" % (width, height) + rows)


def trace(tolerance, *options):
    """Returns the two ends of each piece."""
    command = ["trace", "--dpi", "300", "--tolerance", str(tolerance), *options]
    drawing = run(*command, "scan.pbm", "-").decode()
    pieces = []
    for polyline in re.findall('<polyline points="(.*)"/>', drawing):
        points = [tuple(map(int, point.split(","))) for point in polyline.split(" ")]
        pieces += zip(points, points[1:])
    return pieces


def pixels_under(start, end):
    """The pixels that a piece passes through, in order: one between each two edges that it meets."""
    dx, dy = end[0] - start[0], end[1] - start[1]
    steps = 4 * max(abs(dx), 1) * max(abs(dy), 1)
    edges = {(2 * i + 1) * steps // (2 * n) for n in (abs(dx), abs(dy)) for i in range(n)}
    return [
        (start[0] + round(dx * (edge + 1) / steps), start[1] + round(dy * (edge + 1) / steps))
        for edge in [0, *sorted(edges)]
    ]


def is_within(start, end, pixel, tolerance):
    along, to_pixel = complex(*end) - complex(*start), complex(*pixel) - complex(*start)
    share = min(max((to_pixel / along).real, 0), 1) if along else 0
    return abs(to_pixel - share * along) <= tolerance + 1e-9


def around(x, y):
    return product((x - 1, x, x + 1), (y - 1, y, y + 1))


def marks_of(ink):
    left = set(ink)
    while left:
        mark = [left.pop()]
        for pixel in mark:
            touching = left.intersection(around(*pixel))
            left -= touching
            mark += touching
        yield mark


def links_of(lines):
    for x, y in lines:
        for u, v in [(x + 1, y), (x, y + 1), (x + 1, y + 1), (x + 1, y - 1)]:
            if (u, v) in lines and (u == x or v == y or lines.isdisjoint([(u, y), (x, v)])):
                yield [(x, y), (u, v)]


def links_cut_by(pieces):
    for piece in pieces:
        pixels = pixels_under(*piece)
        yield from map(sorted, zip(pixels, pixels[1:]))


def check_rules(ink, marks, lines, *options):
    for tolerance in [0, 1, 100]:
        pieces = trace(tolerance, *options)
        cut = {pixel for piece in pieces for pixel in pixels_under(*piece)}
        assert cut <= ink
        assert not any(cut.isdisjoint(mark) for mark in marks)
        if tolerance == 0:
            assert lines <= cut and sorted(links_cut_by(pieces)) == sorted(links_of(lines))
        if tolerance == 1:
            missed = lines - cut
            for piece in pieces:
                nearby = {near for pixel in pixels_under(*piece) for near in around(*pixel)}
                missed -= {pixel for pixel in nearby & missed if is_within(*piece, pixel, 1)}
            assert not missed


# The trial's lettering, with 100,000 specks of dust. Thinning erases those that are 2 by 2.
run("trial", "--sheet", "sheet.pbm")
ink, rng = ink_of(Path("sheet.pbm").read_bytes()), random.Random(1)
for _ in range(100_000):
    x, y, width, height = rng.randrange(4095), rng.randrange(4095), *rng.choices([1, 2], k=2)
    ink.update((x + across, y + down) for across in range(width) for down in range(height))
save_scan(4096, 4096, ink)
lines, marks = ink_of(run("thin", "scan.pbm", "-")), list(marks_of(ink))
assert sum(lines.isdisjoint(mark) for mark in marks) > 10_000
check_rules(ink, marks, lines)

# With 100,000 pinholes, the lettering keeps a clean sheet's lines wherever there's still ink. The
# trial's sheet isn't quite clean, since it has holes of one pixel where some strokes meet.
ink = ink_of(Path("sheet.pbm").read_bytes())
ink |= {(595, 407), (1201, 1737), (2632, 2310), (1501, 2937), (1019, 3078)}
save_scan(4096, 4096, ink)
lines, places, pinholes = ink_of(run("thin", "scan.pbm", "-")), list(ink), 0
while pinholes < 100_000:
    x, y = rng.choice(places)
    hole = rng.choice([[(x, y)], [(x, y), (x + 1, y)], [(x, y), (x, y + 1)]])
    if all(ink.issuperset(around(*pixel)) for pixel in hole):
        ink.difference_update(hole)
        pinholes += 1
save_scan(4096, 4096, ink)
assert len(lines - ink) > 1000
check_rules(ink, list(marks_of(ink)), lines & ink, "--pinholes", "2")

# A zigzag is split one bend at a time, which mustn't take quadratic time or run out of stack.
zigzag = [(x, x % 2) for x in range(200_000)]
save_scan(200_000, 2, zigzag)
assert trace(1) == list(zip(zigzag, zigzag[1:]))
