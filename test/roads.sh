#!/bin/sh
# Has the built program, $PROGRAM, flood a district of 40 km with about 100,000 roads. It mustn't
# take many times as long as when the roads are raised so that none closes. The times are of one
# core's work, so they hold on a machine that's slow or busy.
set -e

STET_CORES=1 python3 - <<'END'
import csv, os, subprocess

side = 224
spots = [(i, j) for i in range(side) for j in range(side)]
grid = [((i, j), (a, b)) for i, j in spots for a, b in ((i + 1, j), (i, j + 1)) if a < side > b]
shelters = {(i, j) for i, j in spots if i % 20 == j % 20 == 9}

with open("ground.asc", "w") as ground:
    ground.write("ncols 200\nnrows 200\nxllcorner 0\nyllcorner 0\ncellsize 200\n")
    ground.write((" ".join(f"{3 - column / 100:.2f}" for column in range(200)) + "\n") * 200)


def flood(river, shelters, roads, level=""):
    """Returns the seconds that it took, and the villages' rows."""
    with open("river.csv", "w") as out:
        out.write("hour,level\n" + river)
    with open("places.csv", "w") as out:
        out.write("name,kind,x,y\n")
        for i, j in spots:
            kind = "village" if i % 6 == j % 6 == 0 else "junction"
            kind = "shelter" if (i, j) in shelters else kind
            out.write(f"p{i}-{j},{kind},{1000 + 169 * i},{1000 + 169 * j}\n")
    with open("roads.csv", "w") as out:
        out.write("name,from,to,level\n")
        out.writelines(f"r,p{i}-{j},p{a}-{b},{level}\n" for (i, j), (a, b) in roads)

    options = """--ground ground.asc --river river.csv --places places.csv --roads roads.csv
      --breach 100,19500,100,20500 --sill 3 --out maps"""
    before = os.times().children_user
    subprocess.run([os.environ["PROGRAM"], *options.split()], capture_output=True, check=True)
    villages = list(csv.DictReader(open("maps/village-times.csv", encoding="utf-8-sig")))
    return os.times().children_user - before, villages


steady = "0,7\n72,7\n"
raised, villages = flood(steady, shelters, grid, level=8)
assert not any(village["cut_off_hour"] for village in villages)


def expect_quick(name, *district):
    seconds, villages = flood(*district)
    assert seconds < 5 * raised, f"{name} took {seconds:.1f} s, and {raised:.1f} s when raised"
    assert any(village["last_road"].startswith("r (") for village in villages), name
    return villages


villages = expect_quick("the grid", steady, shelters, grid)
assert [(village["village"], village["last_road"]) for village in villages[:2]] == [
    ("p0-114", "r (p0-114 to p0-115)"),
    ("p0-108", "r (p0-108 to p1-108)"),
]

# With one shelter, at the far side, every route is long, and each closing could change many.
far = {(side - 1, side // 2 + 1)}
expect_quick("the grid with one shelter", steady, far, grid)

# The same places, along a single road that winds from row to row.
order = sorted(spots, key=lambda spot: (spot[1], spot[0] * (-1) ** spot[1]))
expect_quick("the chain", steady, far, list(zip(order, order[1:])))

# The tide opens these low causeways as well as closing them.
tide = "0,9\n6,9\n12,0\n30,0\n36,9\n42,0\n72,0\n"
villages = expect_quick("the tide", tide, shelters, grid, 3)
assert any(village["route_back_hour"] for village in villages)
END
