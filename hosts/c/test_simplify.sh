#!/bin/sh
# Tests the built caller, whose path is the argument, and through it the library's C interface.
set -e
simplify=$1
work=$(mktemp -d)
trap 'rm -r "$work"' EXIT

# check NAME LANDMARKS POSITIONS STATUS OUTPUT [OPTIONS]
check() {
  name=$1 status=0
  printf '%b' "$2" > "$work/landmarks"
  printf '%b' "$3" > "$work/positions"
  printf '%bstatus %s\n' "$5" "$4" > "$work/expected"
  shift 5
  "$simplify" "$@" "$work/landmarks" < "$work/positions" > "$work/actual" 2>&1 || status=$?
  echo "status $status" >> "$work/actual"
  diff -u "$work/expected" "$work/actual" || { echo "failed: $name"; exit 1; }
}

bulge='0 0\n5000 400\n10000 0\n'

check 'an empty walk' '' '' 0 ''
check 'a bulge within the tolerance' '' "$bulge" 0 '#0 (0, 0) -> #2 (10000, 0)\n'
check 'a bulge beyond the tolerance' '' "$bulge" 0 \
  '#0 (0, 0) -> #1 (5000, 400)\n#1 (5000, 400) -> #2 (10000, 0)\n' -t 399
check 'a bulge around a well' '# A well\n\n5000 200\n' "$bulge" 0 \
  '#0 (0, 0) -> #1 (5000, 400)\n#1 (5000, 400) -> #2 (10000, 0)\n'
check 'a monument at the corner of the grid' '' '0 0\r\n-1000000000000 1000000000000 monument' 0 \
  '#0 (0, 0) -> #1 (-1000000000000, 1000000000000) monument\n'
check 'a pause' '' '0 0\n100 9\n100 0\n100 -9\n200 0\n' 0 \
  '#0 (0, 0) -> #4 (200, 0)\n  pause #1 to #3\n' -t 1 -r 18 -n 3
check 'a retracing' '' '0 0\n100 0\n100 30\n101 0\n200 0\n' 0 \
  '#0 (0, 0) -> #4 (200, 0)\n  retracing #1 to #2\n' -t 1 -l 31 -w 1

# east [NUMBER...] prints a walk of 41 positions, with the given ones lifted 40 m to the north.
east() {
  for i in $(seq 0 40); do
    case " $* " in *" $i "*) y=40000 ;; *) y=0 ;; esac
    echo "$((1000 * i)) $y"
  done
}

straight='#0 (0, 0) -> #40 (40000, 0)\n'
out='#0 (0, 0) -> #19 (19000, 0)\n#19 (19000, 0) -> #20 (20000, 40000)\n'
back='#20 (20000, 40000) -> #21 (21000, 0)\n#21 (21000, 0) -> #40 (40000, 0)\n'
check 'a wild reading, by default' '' "$(east 20)" 0 "$out$back"
check 'a burst' '' "$(east 20 21 22)" 0 "$straight  wild #20 to #22\n" -b 3
check 'a reading within the jump distance' '' "$(east 20)" 0 "$out$back" -b 3 -j 41000
check 'just beyond the default jump distance' '' '0 0\n0 3001\n0 0\n' 0 \
  '#0 (0, 0) -> #2 (0, 0)\n  wild #1 to #1\n' -b 3
check 'at the default jump distance' '' '0 0\n0 3000\n0 0\n' 0 \
  '#0 (0, 0) -> #2 (0, 0)\n  retracing #1 to #1\n' -b 3
check 'a wild reading in a pause' '' '0 0\n100 9\n100 0\n100 9000\n100 -9\n200 0\n' 0 \
  '#0 (0, 0) -> #5 (200, 0)\n  pause #1 to #2\n  wild #3 to #3\n  pause #4 to #4\n' -t 1 -r 18 -n 3 -b 1
check 'a held burst' '5000 9000\n20000 20000\n20000 10000\n' "$(east 20 22)" 0 \
  "$out  held #20 to #20 by landmark 1\n$back  wild #22 to #22\n" -b 3
check 'a held burst comes after the reports' '20000 0\n' '0 0\n0 9000\n1000 0\n19000 0\n20000 4000\n21000 0\n' 0 \
  '#0 (0, 0) -> #4 (20000, 4000)\n  wild #1 to #1\n  held #4 to #4 by landmark 0\n#4 (20000, 4000) -> #5 (21000, 0)\n' \
  -b 1 -t 5000 -l 0

for length in 31 -1; do
  check "the burst length $length" '' '' 1 'the burst length must be from 0 to 30\n' -b $length
done
for distance in 1000001 -1; do
  check "the jump distance $distance" '' '' 1 'the jump distance must be from 0 to 1000000\n' -j $distance
done
check 'the largest burst settings' '' '' 0 '' -b 30 -j 1000000
check 'the smallest burst settings' '' '' 0 '' -b 1 -j 0

off_grid='has a coordinate outside -1000000000000 to 1000000000000'
check 'a position off the grid' '' '0 0\n9223372036854775807 0\n7 7\n' 1 \
  "stdin:2: the position $off_grid\n#0 (0, 0) -> #1 (7, 7)\n"
check 'a landmark off the grid' '0 0\n0 1000000000001\n' '' 1 "the landmark at index 1 $off_grid\n"
check 'a bad tolerance' '' '' 1 'the tolerance must be from 0 to 1000000\n' -t -1

# Wherever a line is garbled, it's named, and the walk comes out as if it weren't there. A landmark
# can't be skipped like that, since the line might then be drawn on its wrong side.
garbled='expected X Y [monument], in whole numbers'
check 'a garbled position' '' '0 0\n9000 0\n9000 nan\n9000 9000 monument\n' 1 \
  "stdin:3: $garbled\n#0 (0, 0) -> #1 (9000, 0)\n#1 (9000, 0) -> #2 (9000, 9000) monument\n"
for line in '1' '1.5 2' '1 2 monumnet' '1 2 monument 3' '99999999999999999999 0' \
    '1 2\0 monument' '\0 1 2 monument' '# A note\0 1 2 monument'; do
  check "the line $line" '' "$line\n" 1 "stdin:1: $garbled\n"
  check "$line first" '' "$line\n0 0\n7 7\n" 1 "stdin:1: $garbled\n#0 (0, 0) -> #1 (7, 7)\n"
  check "$line between" '' "0 0\n$line\n7 7\n" 1 "stdin:2: $garbled\n#0 (0, 0) -> #1 (7, 7)\n"
  check "$line last" '' "0 0\n7 7\n$line" 1 "stdin:3: $garbled\n#0 (0, 0) -> #1 (7, 7)\n"
  check "the landmark $line" "$line\n" '0 0\n7 7\n' 1 "$work/landmarks:1: $garbled\n"
done

# A read that fails still leaves the walk so far. This pipe stays open, and fails once it's empty.
mkfifo "$work/receiver"
exec 3<> "$work/receiver"
printf '0 0\n7 7\n' >&3
dd iflag=nonblock count=0 <&3 2> /dev/null
status=0
"$simplify" /dev/null <&3 > "$work/actual" 2> "$work/errors" || status=$?
[ "$status $(cat "$work/actual")" = '1 #0 (0, 0) -> #1 (7, 7)' ] && grep -q '^stdin: ' "$work/errors" ||
  { echo 'failed: a read that fails'; exit 1; }
