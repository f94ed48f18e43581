"""Prints the ground of a made-up polder, 12 km by 9 km, as an ESRI ASCII grid.

usage: python3 ground.py CELL_METRES
"""
import csv
import math
import os
import sys

WEST, SOUTH, WIDTH, HEIGHT = 460_000, 2_700_000, 12_000, 9_000

with open(os.path.join(os.path.dirname(__file__), "places.csv"), encoding="utf-8") as places:
    MOUNDS = [
        (float(place["x"]) - WEST, float(place["y"]) - SOUTH)
        for place in csv.DictReader(places)
        if place["kind"] != "junction"
    ]


def bump(distance, radius):
    return math.exp(-((distance / radius) ** 2))


def height(x, y):
    """Metres above the datum, or None for the river and its embankment in the west."""
    inland = x - 700 - 350 * math.sin(y / 1400)
    if inland < 0:
        return None

    # The land falls away from the river's bank, and rises to a terrace in the north-east.
    level = 10.4 + 1.5 * math.exp(-inland / 1800) + y / 15_000
    level += 4.5 * bump(math.hypot(x - 12_000, y - 8_500), 3600)
    level += 0.25 * math.sin(x / 610 + 2 * math.sin(y / 900)) * math.sin(y / 470 + x / 1700)

    # There are two marshes, a creek that drains them to the south, and a mound under each village.
    level -= 1.3 * bump(math.hypot(x - 4800, (y - 5600) * 1.4), 1300)
    level -= 1.0 * bump(math.hypot(x - 8300, y - 2600), 1400)
    if y < 5600:
        level -= 1.0 * bump(x - 4800 - (5600 - y) * 0.55 - 380 * math.sin((5600 - y) / 520), 140)
    for mound_x, mound_y in MOUNDS:
        if abs(x - mound_x) < 700 and abs(y - mound_y) < 700:
            level += 0.7 * bump(math.hypot(x - mound_x, y - mound_y), 230)
    return level


cell = int(sys.argv[1])
columns, rows = WIDTH // cell, HEIGHT // cell
print(f"ncols {columns}\nnrows {rows}\nxllcorner {WEST}\nyllcorner {SOUTH}\ncellsize {cell}")
print("NODATA_value -9999")
for row in reversed(range(rows)):
    levels = (height((column + 0.5) * cell, (row + 0.5) * cell) for column in range(columns))
    print(" ".join("-9999" if level is None else f"{level:.2f}" for level in levels))
