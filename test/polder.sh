#!/bin/sh
# Floods the example polder with the built program, $PROGRAM, on one core and on all of them.
set -e
example=$(dirname "$0")/../example

flood() {
  "$PROGRAM" --ground ground.asc --river "$example/river.csv" --places "$example/places.csv" \
    --roads "$example/roads.csv" --breach 460560,2704910,460520,2705090 --sill 11.5 \
    --thickness 40 --open-edge south --walk 3 "$@"
}

python3 "$example/ground.py" 100 > ground.asc
flood --out all > all.txt 2> all.err
STET_CORES=1 flood --out one > one.txt
diff all.txt one.txt
diff -r all one

# The village on the low road is cut off, and the one on the terrace stays dry.
grep -q '^Kheyaghat,[0-9]' all/village-times.csv
grep -q '^Uttar Danga,,,0.000,,' all/village-times.csv

# Only the first of those is in the plan.
grep -q '^Kheyaghat,950,[0-9]' all/evacuation-plan.csv
test "$(grep -c 'Uttar Danga' all/evacuation-plan.csv)" -eq 0

# The river is marked as no data. If that mark is lost, the flood drains down it, with a warning.
test "$(grep -c 'ground on both sides' all.err)" -eq 0
sed -i '7,$s/-9999/0/g' ground.asc
flood --out drained > drained.txt 2> drained.err
grep -q 'the breach has ground on both sides' drained.err
