#!/bin/sh
# Runs the built program, $PROGRAM, on a district: 4 million cells, 2,500 places and 4,900 roads.
# The land is flat, so it's known where the water has to get to.
set -e

python3 - <<'END'
cells, places = 2000, 50
with open("ground.asc", "w") as ground:
    ground.write(f"ncols {cells}\nnrows {cells}\nxllcorner 0\nyllcorner 0\ncellsize 30\n")
    ground.write(("5.00 " * cells + "\n") * cells)
with open("places.csv", "w") as out:
    out.write("name,kind,x,y\n")
    for i in range(places):
        for j in range(places):
            kind = "shelter" if i % 10 == j % 10 == 9 else "village"
            out.write(f"p{i}-{j},{kind},{600 + 1200 * i},{600 + 1200 * j}\n")
with open("roads.csv", "w") as out:
    out.write("name,from,to\n")
    for i in range(places - 1):
        for j in range(places):
            out.write(f"East,p{i}-{j},p{i + 1}-{j}\nNorth,p{j}-{i},p{j}-{i + 1}\n")
END
printf 'hour,level\n0,9\n1,9\n' > river.csv

"$PROGRAM" --ground ground.asc --river river.csv --places places.csv --roads roads.csv \
  --breach 30010,29800,30010,30200 --sill 5 --out maps > report

test "$(wc -l < maps/depth.asc)" -eq 2006
test "$(wc -c < maps/depth.svg)" -lt 3000000

# The four villages around the breach are cut off, and the far corner is dry.
for village in p24-24 p24-25 p25-24 p25-25; do
  grep -q "^$village,0\.[0-9]*,0\.[0-9]*," maps/village-times.csv
done
grep -q '^p0-0,,,0.000,,' maps/village-times.csv
