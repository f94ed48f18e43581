# Reviews

## 2027-01-07, of d15113c
I found three bugs. None of them gives a wrong map or plan.

The small cases below use these, unless they say otherwise:

    g.asc  ncols 6, nrows 3, corner at 0 0, cellsize 100, and three rows of: 1 1 1 1 1 9
    r.csv  hour,level / 0,3 / 2,3
    p.csv  name,kind,x,y,people / Home,village,250,150,100 / School,shelter,550,150,
    d.csv  name,from,to / Lane,Home,School

    tmp/main --ground g.asc --river r.csv --places p.csv --roads d.csv \
      --breach 50,140,50,160 --sill 1 --out o

### Bugs, worst first
**1. A large road network takes minutes, where the flood takes seconds.** This writes a district
40 km across, with 199,080 stretches of road, each 120 m long:

    n = 316
    s = 38000 // n
    spots = [(i, j) for i in range(n) for j in range(n)]
    def kind(i, j):
        return "shelter" if i % 20 == j % 20 == 9 else "village" if i % 6 == j % 6 == 0 else "junction"
    row = " ".join(f"{3 - c / 100:.2f}" for c in range(200)) + "\n"
    open("g.asc", "w").write("ncols 200\nnrows 200\nxllcorner 0\nyllcorner 0\ncellsize 200\n" + row * 200)
    open("r.csv", "w").write("hour,level\n0,7\n72,7\n")
    open("p.csv", "w").write("name,kind,x,y\n" + "".join(
        f"p{i}-{j},{kind(i, j)},{1000 + s * i},{1000 + s * j}\n" for i, j in spots))
    open("d.csv", "w").write("name,from,to\n" + "".join(
        f"r,p{i}-{j},p{a}-{b}\n" for i, j in spots for a, b in ((i + 1, j), (i, j + 1)) if a < n > b))

Run it with `--breach 100,19500,100,20500 --sill 3`, and no `--walk`.
- Right: seconds. With a `level` of 8 on every road, so that none closes, the same flood takes 2 s.
  No limit on roads is stated, and a district's roads from a GIS can come in this many stretches,
  though it's far more than the tickets' 5,000.
- Seen: 4 minutes, on four cores. It was 1.4 s for 4,900 roads (n = 50), 7 s for 25,000, 24 s for
  51,000 and 81 s for 100,000 (n = 224).

**2. An input that's reached through a link is refused, if the link is in the `--out` folder and
leads out of it.** Keep the ground in the folder above, run `ln -s ../g.asc g.asc`, and give
`--out .`. A linked folder does the same, as with `ln -s .. data` and `--ground data/g.asc`.
- Right: the usual run. The file is readable and is none of the seven results. The same command works
  with `--out maps`, or with `--ground ../g.asc`.
- Seen: exit 2 and `floodmap: "g.asc": access is denied`, after advice to edit package.stet.

**3. An old result that's a link out of the folder stops the run.** After one run, do
`mv o/depth.asc kept.asc; ln -s ../kept.asc o/depth.asc`, and run again.
- Right: the link is replaced, and kept.asc is left alone. NOTES.md says of an old result, "If it's a
  link, only the link is removed."
- Seen: exit 3 and `floodmap: "o/depth.asc": access is denied`, with no flood run and nothing removed.
  A dangling link that leads out fails too, and so does a link to itself, with another message. A
  link to another name in the same folder is replaced, as it should be.

### For the owner to decide
These follow README.md and NOTES.md, but could hurt someone. The plans are with `--walk 3`, unless
they give another speed.
- **A village can be left out of the plan though it has nowhere to go.** With rows of
  `1 1 9 1 1 9`, `1 1 1 1 1 9` and `1 1 1 1 1 9`, Home is on the mound at 250,250. Its road to the
  dry shelter closes at 0:10. A raised road leads to another, at 150,150, which has room for 0 and
  goes under at 0:01. So Home is never cut off and gets no row. The shelter's warning doesn't name it.
- **The plan can prefer a shelter that floods to a dry one.** Put Home at 150,150, with roads at level
  4 to Low (350,150) and Hill (550,150), and give `--walk 5`. Both let it leave at 0:01. It's sent to
  Low, which is nearer, and goes under two minutes after they arrive. Hill stays dry and empty. Low
  does get its warning.
- **A route's names may not say which road is safe.** Raise Home's cell to 2.5, and add a second
  `Lane` to School at level 4, via `400 290`. The plan says to leave at 0:41 by `Lane`. That's the
  raised one, but the straight one closed at 0:12.
- **Too small a `--thickness` can hide the whole flood, with no warning.** With rows of
  `1 9 9 1 1 1 9`, Home at 450,150, School at 650,150 and `--breach 150,140,150,160`, only the river's
  side floods, and nobody has to leave. With `--thickness 300`, Home is cut off at 0:11 and is 2 m
  deep. Rows of `-9999 9 2.9 1 1 1 9` also leave it safe with no warning. README.md lists both.
- **A river file that's cut short at a line just ends the run early.** The example's first two
  readings, with 200 m cells, give one village cut off. Only the "6:00 hours" in the report's first
  line and the maps' titles shows why. The CSV files and the grids don't say how long the run was.
- **In a small closed basin, a surge can rise well above the river.** Take 3 rows of 30 cells of 10 m,
  all at 1 m but the last column, at 7.5 m. With the river at 7 m and `--breach 5,5,5,25`, that column
  gets 0.86 m of water. It errs toward danger, and real surges do run up.

### What I tried, and found right
- 5,000 random small districts, with and without `--together`, against a model of my own that tries
  every route from the printed times. All 16,778 rows of the plans matched, with their ties and
  order, as did the shelters' warnings. `--together` changed nothing else.
- 500 random grounds with cells of 2 m to 1 km, each also turned around and transposed. The depths
  agreed to a millimetre. The example gives the same files on one core and on four, and README.md's
  numbers.
- Names in Bangla, and with markup, quotes, line breaks, control characters and formulas. Files that
  are doubled, cut short, piped in, in UTF-16 or with lone CRs. No roads, a road twice, a loop, and
  10,000,000 people. The extreme levels, widths and `--hours`. Nothing panicked.
- An output as an input, an odd or linked `--out`, a full standard output, and 300 runs that were
  killed at random. Of those, 137 left files missing, and none left a mix of two runs.

## 2027-01-07, a second review, of 2041daf
The code is the same as above, so those three bugs stand. I looked elsewhere and found one more. The
small cases use the files and the command above, unless they say otherwise.

### Bug
**4. A second `--breach` silently replaces the first, and a flooded village is shown as safe.** Give
the ground three rows of `1 1 9 9 1 1`, and put Home at 150,150 and School at 250,150. With
`--walk 3`, Home is cut off at 0:02, is 2.04 m deep, and has to leave at 0:00. Now rehearse a second
failure too, by adding `--breach 550,140,550,160` to the end of the command.
- Right: exit 2, with a message that names `--breach`, since the program takes only one. Rule 6 in
  NOTES.md says that a mistake is refused, and "never turns into a map that looks safe". Nothing in
  README.md, NOTES.md or `--help` says that the last one wins, and a repeated `--open-edge` adds up.
- Seen: exit 0 and no warning. Only the second breach is run, so Home is dry and never cut off, and
  the plan is empty. Other options do the same: `--roads nosuch.csv --roads d.csv` exits with 0.

### For the owner to decide
These follow README.md and NOTES.md, or a file's exact words, but could hurt or mislead someone.
- **A wrong mark for no data can drain the flood away, with no warning.** In the example's ground
  (50 m cells), change the cells' `-9999` to `0` or `-99`, and leave the header. The river becomes a
  trench that carries the water off the south edge. No village is cut off, where four should be, and
  the plan is empty. The report's "at most 3.64 m" (3.66 m for `0`) looks ordinary. It's the same
  with `NODATA_value -99.9` and cells of `-99.900002`, which is that number as a 32-bit float.
- **A village that stays dry can take the room of one that goes 2 m under.** Make the last row
  `1 9 1 1 1 9`, and put Mound (100 people) at 150,50 and Home at 450,150. Give each a road to School,
  which has room for 100, and add `--walk 3`. Mound is only cut off, but has further to walk, so it
  chooses first. Home is told `no room`, and gets no time to leave by and no route.
- **A road along the embankment can stay open across the breach.** Use rows of `-9999 9 9 1 1 1`,
  with Home at 150,50, School at 150,250 and `--breach 250,140,250,160`. The land floods, but the
  bank's other cell still carries Lane, so Home is never cut off, and there's no warning. With
  `--thickness 300`, Lane is washed out and Home has to leave before the breach.
- **Two runs at once into one folder leave a mix, and both exit with 0.** That was so in 49 of 200
  tries, with `--sill 1` and `--sill 2.9`. NOTES.md excepts this case, but README.md says "never a
  mix of two floods" and doesn't.
- **The warnings are only on standard error.** With `2>/dev/full` they're lost, and the run still
  saves its files and exits with 0. Someone who's handed the maps doesn't see them either, and a
  shelter that goes under is drawn as the same green triangle as a dry one.
- **`--open-edge` does nothing where the grid has a rim of no data,** and doesn't say so. With
  `--open-edge south`, Home is 0.42 m deep. Add a last row of `-9999` (`nrows 4`, `yllcorner -100`),
  and it's 2.03 m deep.
- **A Bangla name that's typed in two ways is refused as missing.** With য় as U+09DF in the places
  file and as U+09AF U+09BC in the roads file, the message is `there's no place called "নয়াহাট"`,
  though the two look the same.

### What I tried, and found right
- The flow, against a solver of my own, for 12 hours of the example's ground, with n = 0.02, n = 0.05
  and a patchy `--roughness-map`. The inflow agreed to 5%, the area to 2%, the median depth to 3 cm
  and the median arrival to 3%.
- 1,350 breaches at any angle, through banks with and without data. Each let in 91% to 100% of the
  weir formula's flow.
- 1,296 random floods on maps up to 1,900 cells long, with holes, open edges and roughness maps. Each
  gave the same bytes with three values of `STET_CORES`, from 1 to 8. Both pictures' shading, the
  villages' depths and Under times, and the roads' depths agreed with the grids.
- 1,500 road networks under a slow tide, against times worked out from the river's levels. All 6,258
  villages had the right cut-off, last road and Route back.
- Negative coordinates and levels, odd option values, spreadsheets' stray rows, columns and quotes,
  and other marks for no data. Nothing panicked.
- Thirty days of tides over 4,900 roads took 2 s. A plan for 2,000 villages along one chain of 5,000
  roads took 2 s, or 10 s and 2 GB with long Bangla names. A map of 25 million cells took at most
  README.md's 600 MB, but 1.1 GB when its heights were written with 20 digits.
