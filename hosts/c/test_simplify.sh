#!/bin/sh
# Tests the built caller, whose path is the argument, and through it the library's C interface.
set -e
simplify=$1
work=$(mktemp -d)
trap 'rm -r "$work"' EXIT

# check NAME LANDMARKS POSITIONS STATUS OUTPUT [OPTIONS]
check() {
  name=$1 status=0
  printf '%b' "$2" > "$work/landmarks"
  printf '%b' "$3" > "$work/positions"
  printf '%bstatus %s\n' "$5" "$4" > "$work/expected"
  shift 5
  "$simplify" "$@" "$work/landmarks" < "$work/positions" > "$work/actual" 2>&1 || status=$?
  echo "status $status" >> "$work/actual"
  diff -u "$work/expected" "$work/actual" || { echo "failed: $name"; exit 1; }
}

bulge='0 0\n5000 400\n10000 0\n'

check 'an empty walk' '' '' 0 ''
check 'a bulge within the tolerance' '' "$bulge" 0 '#0 (0, 0) -> #2 (10000, 0)\n'
check 'a bulge beyond the tolerance' '' "$bulge" 0 \
  '#0 (0, 0) -> #1 (5000, 400)\n#1 (5000, 400) -> #2 (10000, 0)\n' -t 399
check 'a bulge around a well' '# A well\n\n5000 200\n' "$bulge" 0 \
  '#0 (0, 0) -> #1 (5000, 400)\n#1 (5000, 400) -> #2 (10000, 0)\n'
check 'a monument at the corner of the grid' '' '0 0\r\n-1000000000000 1000000000000 monument' 0 \
  '#0 (0, 0) -> #1 (-1000000000000, 1000000000000) monument\n'
check 'a pause' '' '0 0\n100 9\n100 0\n100 -9\n200 0\n' 0 \
  '#0 (0, 0) -> #4 (200, 0)\n  pause #1 to #3\n' -t 1 -r 18 -n 3
check 'a retracing' '' '0 0\n100 0\n100 30\n101 0\n200 0\n' 0 \
  '#0 (0, 0) -> #4 (200, 0)\n  retracing #1 to #2\n' -t 1 -l 31 -w 1

# east [NUMBER...] prints a walk of 41 positions, with the given ones lifted 40 m to the north.
east() {
  for i in $(seq 0 40); do
    case " $* " in *" $i "*) y=40000 ;; *) y=0 ;; esac
    echo "$((1000 * i)) $y"
  done
}

straight='#0 (0, 0) -> #40 (40000, 0)\n'
out='#0 (0, 0) -> #19 (19000, 0)\n#19 (19000, 0) -> #20 (20000, 40000)\n'
back='#20 (20000, 40000) -> #21 (21000, 0)\n#21 (21000, 0) -> #40 (40000, 0)\n'
check 'a wild reading, by default' '' "$(east 20)" 0 "$out$back"
check 'a burst' '' "$(east 20 21 22)" 0 "$straight  wild #20 to #22\n" -b 3
check 'a scattered burst' '' "$(east 20 | sed 's/^21000 0/21000 10000/')" 0 "$straight  wild #20 to #21\n" -b 3
check 'a reading within the jump distance' '' "$(east 20)" 0 "$out$back" -b 3 -j 41000
check 'just beyond the default jump distance' '' '0 0\n0 3001\n0 0\n' 0 \
  '#0 (0, 0) -> #2 (0, 0)\n  wild #1 to #1\n' -b 3
check 'at the default jump distance' '' '0 0\n0 3000\n0 0\n' 0 \
  '#0 (0, 0) -> #2 (0, 0)\n  retracing #1 to #1\n' -b 3
check 'a wild reading in a pause' '' '0 0\n100 9\n100 0\n100 9000\n100 -9\n200 0\n' 0 \
  '#0 (0, 0) -> #5 (200, 0)\n  pause #1 to #2\n  wild #3 to #3\n  pause #4 to #4\n' -t 1 -r 18 -n 3 -b 1
check 'a held burst' '5000 9000\n20000 20000\n20000 10000\n' "$(east 20 22)" 0 \
  "$out  held #20 to #20 by landmark 1\n$back  wild #22 to #22\n" -b 3
check 'a held burst comes after the reports' '20000 0\n' '0 0\n0 9000\n1000 0\n19000 0\n20000 4000\n21000 0\n' 0 \
  '#0 (0, 0) -> #4 (20000, 4000)\n  wild #1 to #1\n  held #4 to #4 by landmark 0\n#4 (20000, 4000) -> #5 (21000, 0)\n' \
  -b 1 -t 5000 -l 0

for length in 31 -1; do
  check "the burst length $length" '' '' 1 'the burst length must be from 0 to 30\n' -b $length
done
for distance in 1000001 -1; do
  check "the jump distance $distance" '' '' 1 'the jump distance must be from 0 to 1000000\n' -j $distance
done
check 'the largest burst settings' '' '' 0 '' -b 30 -j 1000000
check 'the smallest burst settings' '' '' 0 '' -b 1 -j 0

off_grid='has a coordinate outside -1000000000000 to 1000000000000'
check 'a position off the grid' '' '0 0\n9223372036854775807 0\n7 7\n' 1 \
  "stdin:2: the position $off_grid\n#0 (0, 0) -> #1 (7, 7)\n"
check 'a landmark off the grid' '0 0\n0 1000000000001\n' '' 1 "the landmark at index 1 $off_grid\n"
check 'a bad tolerance' '' '' 1 'the tolerance must be from 0 to 1000000\n' -t -1

# east_with ROWS prints the walk of 41 positions, with other rows in place of (20000, 0).
east_with() { east | head -n 20; echo "$1"; east | tail -n 20; }
copies() { for _ in $(seq "$1"); do printf '%b\n' "$2"; done; }
repeats() { for number in "$@"; do printf 'stdin:%s: the position repeats the one before\\n' "$number"; done; }

frozen=$(east_with "$(copies 10 '20000 0')")
frozen_wild=$(east_with "$(copies 10 '20000 40000')")
named=$(repeats $(seq 22 30))
paused='#0 (0, 0) -> #49 (40000, 0)\n  pause #19 to #30\n'
check 'a frozen receiver' '' "$frozen" 0 "$named$straight" -s
check 'a frozen receiver, by default' '' "$frozen" 0 "$paused"
check 'frozen on a wild reading' '' "$frozen_wild" 0 "$named$straight  wild #20 to #20\n" -s -b 3
check 'frozen on a wild reading, by default' '' "$frozen_wild" 0 \
  "$out#20 (20000, 40000) -> #30 (21000, 0)\n  pause #21 to #29\n#30 (21000, 0) -> #49 (40000, 0)\n" -b 3
check 'frozen on a held burst' '20000 20000\n' "$frozen_wild" 0 \
  "$named$out  held #20 to #20 by landmark 0\n$back" -b 3 -s
check 'a stop with repeats' '' "$(east_with "$(copies 5 '20000 0\n20000 0\n20000 1\n20000 1')")" 0 \
  "$(repeats $(seq 22 2 40))$paused" -s
check 'nothing but repeats' '' '0 0\n0 0\n0 0\n' 0 "$(repeats 2 3)#0 (0, 0) -> #0 (0, 0)\n" -s
check 'back at an earlier place' '' '0 0\n0 1\n0 0\n1 0\n9000 0\n' 0 '#0 (0, 0) -> #4 (9000, 0)\n' -s
check 'a repeat after positions off the grid' '' '5 5\n2000000000000 0\n2000000000000 0\n5 5\n9000 5\n' 1 \
  "stdin:2: the position $off_grid\nstdin:3: the position $off_grid\n$(repeats 4)#0 (5, 5) -> #1 (9000, 5)\n" -s
check 'a monument among repeats' '' '0 0\n7 7\n7 7\n7 7 monument\n7 7\n' 0 \
  "$(repeats 3)#0 (0, 0) -> #2 (7, 7) monument\n$(repeats 5)" -s
[ "$(printf '0 0\n0 0\n' | "$simplify" -s /dev/null 2> /dev/null)" = '#0 (0, 0) -> #0 (0, 0)' ] ||
  { echo 'failed: repeats are named on standard error'; exit 1; }

# Wherever a line is garbled, it's named, and the walk comes out as if it weren't there. A landmark
# can't be skipped like that, since the line might then be drawn on its wrong side.
garbled='expected X Y [monument], in whole numbers'
check 'a garbled position' '' '0 0\n9000 0\n9000 nan\n9000 9000 monument\n' 1 \
  "stdin:3: $garbled\n#0 (0, 0) -> #1 (9000, 0)\n#1 (9000, 0) -> #2 (9000, 9000) monument\n"
for line in '1' '1.5 2' '1 2 monumnet' '1 2 monument 3' '99999999999999999999 0' \
    '1 2\0 monument' '\0 1 2 monument' '# A note\0 1 2 monument'; do
  check "the line $line" '' "$line\n" 1 "stdin:1: $garbled\n"
  check "$line first" '' "$line\n0 0\n7 7\n" 1 "stdin:1: $garbled\n#0 (0, 0) -> #1 (7, 7)\n"
  check "$line between" '' "0 0\n$line\n7 7\n" 1 "stdin:2: $garbled\n#0 (0, 0) -> #1 (7, 7)\n"
  check "$line last" '' "0 0\n7 7\n$line" 1 "stdin:3: $garbled\n#0 (0, 0) -> #1 (7, 7)\n"
  check "the landmark $line" "$line\n" '0 0\n7 7\n' 1 "$work/landmarks:1: $garbled\n"
done

# A read that fails still leaves the walk so far. This pipe stays open, and fails once it's empty.
mkfifo "$work/receiver"
exec 3<> "$work/receiver"
printf '0 0\n7 7\n' >&3
dd iflag=nonblock count=0 <&3 2> /dev/null
status=0
"$simplify" /dev/null <&3 > "$work/actual" 2> "$work/errors" || status=$?
[ "$status $(cat "$work/actual")" = '1 #0 (0, 0) -> #1 (7, 7)' ] && grep -q '^stdin: ' "$work/errors" ||
  { echo 'failed: a read that fails'; exit 1; }
