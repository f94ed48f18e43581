#!/bin/sh
# Tests the output and exit codes of the built program, $PROGRAM. It runs in an empty folder.
set -e
set -u

# Runs a command, saves what it prints in the files out and err, and checks its exit code.
expect_exit() {
  expected_code=$1
  shift
  code=0
  "$@" > out 2> err || code=$?
  if [ "$code" != "$expected_code" ]; then
    echo "$*: expected exit code $expected_code, but got $code: $(cat err)"
    exit 1
  fi
}

expect_text() {
  grep -qF -- "$2" "$1" || { echo "expected '$2' in $1, but got: $(cat "$1")"; exit 1; }
}

printf 'ncols 3\nnrows 1\nxllcorner 0\nyllcorner 0\ncellsize 100\n1 2 4\n' > ground.asc
printf 'hour,level\n0,3\n6,3\n' > river.csv
printf 'name,kind,x,y\nHome,village,150,50\nSchool,shelter,250,50\n' > places.csv
printf 'name,from,to\nLane,Home,School\n' > roads.csv
flood='--river river.csv --places places.csv --roads roads.csv --breach 50,40,50,60 --sill 1 --out maps'

expect_exit 0 "$PROGRAM" --ground ground.asc $flood
expect_text out '0.02 km² went under'
expect_text out 'Lane (Home to School)'
expect_text maps/arrival.asc 'ncols 3'

# A warning isn't lost when nobody reads the report, as after `| head`.
without_reader() {
  python3 -c '
import os, signal, sys
reader, writer = os.pipe()
os.close(reader)
os.dup2(writer, 1)
signal.signal(signal.SIGPIPE, signal.SIG_DFL)
os.execv(sys.argv[1], sys.argv[1:])' "$@"
}

expect_exit 141 without_reader "$PROGRAM" --ground ground.asc $flood --open-edge west
expect_text err 'the breach is on an open edge'

# A link that leads out of the --out folder is refused, whether it's an input or an old result.
ln -s ../ground.asc maps/linked.asc
expect_exit 2 "$PROGRAM" --ground maps/linked.asc $flood
expect_text err '"maps/linked.asc": access is denied'
mv maps/depth.asc kept.asc
ln -s ../kept.asc maps/depth.asc
expect_exit 3 "$PROGRAM" --ground ground.asc $flood
expect_text err '"maps/depth.asc": access is denied'
mv kept.asc maps/depth.asc

# A run that's stopped during the flood, which here would take minutes, leaves the old results.
cp -r maps before
printf 'hour,level\n0,3\n500000,3\n' > river.csv
expect_exit 124 timeout 1 "$PROGRAM" --ground ground.asc $flood
diff -r before maps

expect_exit 2 "$PROGRAM" --ground missing $flood
expect_text err 'no such file or folder'

expect_exit 0 "$PROGRAM" --help
expect_text out usage
