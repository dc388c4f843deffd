#!/bin/sh
# Tests the built caller, whose path is the argument, and through it the library's C interface.
set -e
simplify=$1
work=$(mktemp -d)
trap 'rm -r "$work"' EXIT

# check NAME LANDMARKS POSITIONS STATUS OUTPUT [OPTIONS]
check() {
  name=$1 status=0
  printf '%b' "$2" > "$work/landmarks"
  printf '%b' "$3" > "$work/positions"
  printf '%bstatus %s\n' "$5" "$4" > "$work/expected"
  shift 5
  "$simplify" "$@" "$work/landmarks" < "$work/positions" > "$work/actual" 2>&1 || status=$?
  echo "status $status" >> "$work/actual"
  diff -u "$work/expected" "$work/actual" || { echo "failed: $name"; exit 1; }
}

bulge='0 0\n5000 400\n10000 0\n'

check 'an empty walk' '' '' 0 ''
check 'a bulge within the tolerance' '' "$bulge" 0 '#0 (0, 0) -> #2 (10000, 0)\n'
check 'a bulge beyond the tolerance' '' "$bulge" 0 \
  '#0 (0, 0) -> #1 (5000, 400)\n#1 (5000, 400) -> #2 (10000, 0)\n' -t 399
check 'a bulge around a well' '# A well\n\n5000 200\n' "$bulge" 0 \
  '#0 (0, 0) -> #1 (5000, 400)\n#1 (5000, 400) -> #2 (10000, 0)\n'
check 'a monument at the corner of the grid' '' '0 0\r\n-1000000000000 1000000000000 monument' 0 \
  '#0 (0, 0) -> #1 (-1000000000000, 1000000000000) monument\n'
check 'a pause' '' '0 0\n100 9\n100 0\n100 -9\n200 0\n' 0 \
  '#0 (0, 0) -> #4 (200, 0)\n  pause #1 to #3\n' -t 1 -r 18 -n 3
check 'a retracing' '' '0 0\n100 0\n100 30\n101 0\n200 0\n' 0 \
  '#0 (0, 0) -> #4 (200, 0)\n  retracing #1 to #2\n' -t 1 -l 31 -w 1

off_grid='has a coordinate outside -1000000000000 to 1000000000000'
check 'a position off the grid' '' '0 0\n9223372036854775807 0\n7 7\n' 1 \
  "stdin:2: the position $off_grid\n#0 (0, 0) -> #1 (7, 7)\n"
check 'a landmark off the grid' '0 0\n0 1000000000001\n' '' 1 "the landmark at index 1 $off_grid\n"
check 'a bad tolerance' '' '' 1 'the tolerance must be from 0 to 1000000\n' -t -1
check 'a garbled position' '' '0 0\n9000 0\n9000 nan\n9000 9000 monument\n' 1 \
  'stdin:3: expected X Y [monument], in whole numbers\n#0 (0, 0) -> #1 (9000, 0)\n#1 (9000, 0) -> #2 (9000, 9000) monument\n'
for line in '1' '1.5 2' '1 2 monumnet' '1 2 monument 3' '99999999999999999999 0'; do
  check "the line $line" '' "$line\n" 1 'stdin:1: expected X Y [monument], in whole numbers\n'
done
