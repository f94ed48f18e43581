#!/bin/sh
# Has the built program, $PROGRAM, plan for 2,000 villages, 300 shelters and 5,000 roads, and then
# follows each row of the plan, with and without --together. Every village must leave, the shelters
# are all on a terrace at the far end, and they all fill up, so the searches are many and long.
set -e

python3 - <<'END'
import collections, csv, math, os, random, subprocess

rng = random.Random(1)


def save(name, rows):
    with open(name, "w", newline="") as out:
        csv.writer(out).writerows(rows)


def times_in(table, column):
    """One column of a printed table, in minutes, by each row's name."""
    rows = [line.split() for line in table.splitlines()[1:]]
    clocks = {row[0]: row[column].replace("washed", "0:00").split(":") for row in rows}
    return {name: 60 * int(hours) + int(minutes) for name, (hours, minutes) in clocks.items()}


with open("ground.asc", "w") as ground:
    ground.write("ncols 46\nnrows 50\nxllcorner 0\nyllcorner 0\ncellsize 100\n")
    ground.write(("1 " * 40 + "9 " * 6 + "\n") * 50)
save("river.csv", [("hour", "level"), (0, 4), (12, 4)])

spots = {f"p{i}-{j}": (50 + 100 * i, 50 + 100 * j) for i in range(46) for j in range(50)}
villages = {name: rng.randint(1, 2000) for name, (x, _) in spots.items() if x < 4000}
shelters = {name: rng.randint(1, 12_000) for name in spots if name not in villages}
places = [(name, "village", *spots[name], people) for name, people in villages.items()]
places += [(name, "shelter", *spots[name], room) for name, room in shelters.items()]
save("places.csv", [("name", "kind", "x", "y", "people")] + places)

steps = [(0, 1), (1, 0), (1, 1)]
pairs = [(f"p{i}-{j}", f"p{i + a}-{j + b}") for a, b in steps for i in range(46) for j in range(50)]
roads = {f"r{n}": pair for n, pair in enumerate([p for p in pairs if p[1] in spots][:5000])}
rows = [(name, *ends, f"{rng.uniform(1, 3):.2f}") for name, ends in roads.items()]
save("roads.csv", [("name", "from", "to", "level")] + rows)
assert (len(villages), len(shelters), len(roads)) == (2000, 300, 5000)

options = """--ground ground.asc --river river.csv --places places.csv --roads roads.csv
  --breach 50,2400,50,2600 --sill 1 --out maps --walk 3"""


def follow_plan(*more_options):
    """Returns the report as far as the plan, and how many villages are split."""
    command = [os.environ["PROGRAM"], *options.split(), *more_options]
    report = subprocess.check_output(command, encoding="utf-8")
    tables = report.replace(" - ", " 12:00 ").split("\n\n")  # A dash is as good as the run's end.
    under, closes = times_in(tables[2], 2), times_in(tables[3], 3)

    plan = list(csv.DictReader(open("maps/evacuation-plan.csv", encoding="utf-8-sig")))
    people, room = dict(villages), dict(shelters)
    for row in plan:
        people[row["village"]] -= int(row["people"])
        if row["route"] == "no room":
            continue

        room[row["shelter"]] -= int(row["people"])
        at, start = row["village"], int(row["leave_by_minute"])
        time, least_spare = start, under[at] - start
        for road in row["route"].split(" > "):
            a, b = roads[road]
            at = {a: b, b: a}[at]
            time += math.ceil(round(math.dist(spots[a], spots[b])) / 50)
            least_spare = min(least_spare, closes[road] - time)

        # They're in time, and wouldn't be if they left a minute later.
        wanted = (row["shelter"], int(row["walk_minutes"]), 0)
        assert (at, time - start, least_spare) == wanted, row

    assert not any(people.values()) and not any(room.values())
    rows_of = collections.Counter(row["village"] for row in plan)
    return tables[:4], sum(count > 1 for count in rows_of.values())


flood, split = follow_plan()
flood_together, split_together = follow_plan("--together")
assert flood_together == flood and split_together < split, (split_together, split)
END
