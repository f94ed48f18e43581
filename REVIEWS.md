# Reviews

## 2027-01-07, of d15113c
I found three bugs. None of them gives a wrong map or plan.

The small cases below use these, unless they say otherwise:

    g.asc  ncols 6, nrows 3, corner at 0 0, cellsize 100, and three rows of: 1 1 1 1 1 9
    r.csv  hour,level / 0,3 / 2,3
    p.csv  name,kind,x,y,people / Home,village,250,150,100 / School,shelter,550,150,
    d.csv  name,from,to / Lane,Home,School

    tmp/main --ground g.asc --river r.csv --places p.csv --roads d.csv \
      --breach 50,140,50,160 --sill 1 --out o

### Bugs, worst first
**1. A large road network takes minutes, where the flood takes seconds.** This writes a district
40 km across, with 199,080 stretches of road, each 120 m long:

    n = 316
    s = 38000 // n
    spots = [(i, j) for i in range(n) for j in range(n)]
    def kind(i, j):
        return "shelter" if i % 20 == j % 20 == 9 else "village" if i % 6 == j % 6 == 0 else "junction"
    row = " ".join(f"{3 - c / 100:.2f}" for c in range(200)) + "\n"
    open("g.asc", "w").write("ncols 200\nnrows 200\nxllcorner 0\nyllcorner 0\ncellsize 200\n" + row * 200)
    open("r.csv", "w").write("hour,level\n0,7\n72,7\n")
    open("p.csv", "w").write("name,kind,x,y\n" + "".join(
        f"p{i}-{j},{kind(i, j)},{1000 + s * i},{1000 + s * j}\n" for i, j in spots))
    open("d.csv", "w").write("name,from,to\n" + "".join(
        f"r,p{i}-{j},p{a}-{b}\n" for i, j in spots for a, b in ((i + 1, j), (i, j + 1)) if a < n > b))

Run it with `--breach 100,19500,100,20500 --sill 3`, and no `--walk`.
- Right: seconds. With a `level` of 8 on every road, so that none closes, the same flood takes 2 s.
  No limit on roads is stated, and a district's roads from a GIS can come in this many stretches,
  though it's far more than the tickets' 5,000.
- Seen: 4 minutes, on four cores. It was 1.4 s for 4,900 roads (n = 50), 7 s for 25,000, 24 s for
  51,000 and 81 s for 100,000 (n = 224).

**2. An input that's reached through a link is refused, if the link is in the `--out` folder and
leads out of it.** Keep the ground in the folder above, run `ln -s ../g.asc g.asc`, and give
`--out .`. A linked folder does the same, as with `ln -s .. data` and `--ground data/g.asc`.
- Right: the usual run. The file is readable and is none of the seven results. The same command works
  with `--out maps`, or with `--ground ../g.asc`.
- Seen: exit 2 and `floodmap: "g.asc": access is denied`, after advice to edit package.stet.

**3. An old result that's a link out of the folder stops the run.** After one run, do
`mv o/depth.asc kept.asc; ln -s ../kept.asc o/depth.asc`, and run again.
- Right: the link is replaced, and kept.asc is left alone. NOTES.md says of an old result, "If it's a
  link, only the link is removed."
- Seen: exit 3 and `floodmap: "o/depth.asc": access is denied`, with no flood run and nothing removed.
  A dangling link that leads out fails too, and so does a link to itself, with another message. A
  link to another name in the same folder is replaced, as it should be.

### For the owner to decide
These follow README.md and NOTES.md, but could hurt someone. The plans are with `--walk 3`, unless
they give another speed.
- **A village can be left out of the plan though it has nowhere to go.** With rows of
  `1 1 9 1 1 9`, `1 1 1 1 1 9` and `1 1 1 1 1 9`, Home is on the mound at 250,250. Its road to the
  dry shelter closes at 0:10. A raised road leads to another, at 150,150, which has room for 0 and
  goes under at 0:01. So Home is never cut off and gets no row. The shelter's warning doesn't name it.
- **The plan can prefer a shelter that floods to a dry one.** Put Home at 150,150, with roads at level
  4 to Low (350,150) and Hill (550,150), and give `--walk 5`. Both let it leave at 0:01. It's sent to
  Low, which is nearer, and goes under two minutes after they arrive. Hill stays dry and empty. Low
  does get its warning.
- **A route's names may not say which road is safe.** Raise Home's cell to 2.5, and add a second
  `Lane` to School at level 4, via `400 290`. The plan says to leave at 0:41 by `Lane`. That's the
  raised one, but the straight one closed at 0:12.
- **Too small a `--thickness` can hide the whole flood, with no warning.** With rows of
  `1 9 9 1 1 1 9`, Home at 450,150, School at 650,150 and `--breach 150,140,150,160`, only the river's
  side floods, and nobody has to leave. With `--thickness 300`, Home is cut off at 0:11 and is 2 m
  deep. Rows of `-9999 9 2.9 1 1 1 9` also leave it safe with no warning. README.md lists both.
- **A river file that's cut short at a line just ends the run early.** The example's first two
  readings, with 200 m cells, give one village cut off. Only the "6:00 hours" in the report's first
  line and the maps' titles shows why. The CSV files and the grids don't say how long the run was.
- **In a small closed basin, a surge can rise well above the river.** Take 3 rows of 30 cells of 10 m,
  all at 1 m but the last column, at 7.5 m. With the river at 7 m and `--breach 5,5,5,25`, that column
  gets 0.86 m of water. It errs toward danger, and real surges do run up.

### What I tried, and found right
- 5,000 random small districts, with and without `--together`, against a model of my own that tries
  every route from the printed times. All 16,778 rows of the plans matched, with their ties and
  order, as did the shelters' warnings. `--together` changed nothing else.
- 500 random grounds with cells of 2 m to 1 km, each also turned around and transposed. The depths
  agreed to a millimetre. The example gives the same files on one core and on four, and README.md's
  numbers.
- Names in Bangla, and with markup, quotes, line breaks, control characters and formulas. Files that
  are doubled, cut short, piped in, in UTF-16 or with lone CRs. No roads, a road twice, a loop, and
  10,000,000 people. The extreme levels, widths and `--hours`. Nothing panicked.
- An output as an input, an odd or linked `--out`, a full standard output, and 300 runs that were
  killed at random. Of those, 137 left files missing, and none left a mix of two runs.
