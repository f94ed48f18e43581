"""Writes a made-up polder, 15 km by 12 km in 30 m cells, with 300 places and 500 roads. It's the
load that the program was tuned on. Three quarters of it goes under, and then drains.

usage: python3 district.py FOLDER
It prints the options to flood it with.
"""
import math
import random
import sys

COLUMNS, ROWS, CELL, SILL = 500, 400, 30, 2.0
folder = sys.argv[1]
rng = random.Random(1)


def height(x, y):
    """Metres above the datum, or None for the river and its embankment in the west."""
    inland = x - 500 - 300 * math.sin(y / 1500)
    if inland < 0:
        return None

    level = 1.25 + 0.8 * math.exp(-inland / 2500) + (y / 12_000) ** 2 * (0.3 + x / 4300)
    level += 0.35 * math.sin(x / 810 + 2 * math.sin(y / 1100)) * math.sin(y / 670 + x / 1900)
    level += 0.12 * math.sin(x / 190 + y / 310) * math.sin(y / 230 - x / 410)
    return level + rng.uniform(-0.03, 0.03)


def save(name, lines):
    with open(f"{folder}/{name}", "w", encoding="utf-8") as out:
        out.writelines(f"{line}\n" for line in lines)


header = [f"ncols {COLUMNS}", f"nrows {ROWS}", "xllcorner 0", "yllcorner 0", f"cellsize {CELL}"]
rows = (
    (height((column + 0.5) * CELL, (row + 0.5) * CELL) for column in range(COLUMNS))
    for row in reversed(range(ROWS))
)
lines = [" ".join("-9999" if level is None else f"{level:.2f}" for level in row) for row in rows]
save("ground.asc", header + ["NODATA_value -9999"] + lines)


def river(hour):
    return SILL - 0.5 + 4 * math.exp(-(((hour - 15) / (20 if hour < 15 else 24)) ** 2))


save("river.csv", ["hour,level"] + [f"{hour},{river(hour):.2f}" for hour in range(0, 73, 3)])

# The places are on a shaken grid, and most neighbors have a road between them.
spots = [(i, j) for i in range(20) for j in range(15)]
points = {
    (i, j): (1250 + 700 * i + rng.randint(-250, 250), 400 + 800 * j + rng.randint(-250, 250))
    for i, j in spots
}
kinds = ["village"] * 180 + ["shelter"] * 20 + ["junction"] * 100
rng.shuffle(kinds)
places = [f"p{i}-{j},{kind},{points[i, j][0]},{points[i, j][1]}" for (i, j), kind in zip(spots, kinds)]
save("places.csv", ["name,kind,x,y"] + places)

links = [(a, b) for a in spots for b in ((a[0] + 1, a[1]), (a[0], a[1] + 1)) if b in points]
roads = []
for number, (a, b) in enumerate(rng.sample(links, 500)):
    level = f"{height(*points[a]) + rng.uniform(0.5, 1.5):.2f}" if number % 2 else ""
    roads.append(f"Road {number},p{a[0]}-{a[1]},p{b[0]}-{b[1]},{level}")
save("roads.csv", ["name,from,to,level"] + roads)

print(f"--ground {folder}/ground.asc --river {folder}/river.csv --places {folder}/places.csv")
print(f"--roads {folder}/roads.csv --breach 200,6970,200,7170 --sill {SILL} --thickness 90")
print("--open-edge south")
