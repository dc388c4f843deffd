# Reviews

## 2027-01-08, at 5676957

Examples use the small caller's defaults and no landmarks, unless they say otherwise. "The east walk"
has 41 positions, with #i at (1000 i, 0).

### What I tried
- 5,000 random walks through the C interface, with ties, the grid's corners, monuments, landmarks,
  bursts, repeats and finishes along the way. A checker of my own found no fault in the monuments,
  the sides, the tolerance, the pauses that must be reported, or rules 7 and 8 of NOTES.md.
- 30 shapes of short and long side trip, built from a known answer, at random headings and at
  several strides and levels of noise: forked, repeated, bent, hesitating and with stops.
- 21 routes of 200,000 positions under 9 settings each, for speed, and README.md's examples.
- The caller with garbled and cut input, odd line ends, a full disk and its own output.

### Bugs
**1. A short side trip stays on the map if it forks, or leaves from the same place as another.**

    (-50000, 0) (0, 0) (0, 12000) (11000, 4000) (0, 12000) (-5000, 12000) (0, 12000) (0, 0) (50000, 0)

The right answer is `#0 (-50000, 0) -> #8 (50000, 0)`, with the trip reported as a retracing. It's
retraced exactly, and all within 13,000 of where it leaves the line, against a `retrace_length` of
15,000. NOTES.md excuses only a monument, a landmark, noise or a sharp angle with the border, and
there's none. The same walk in reverse, or turned by half a radian, does give one segment.

The program gives the vertices #0, #1, #4, #5, #6, #7 and #8, with only `retracing #2 to #3`. So
a 12 m stem and a 5 m branch are drawn as border. They also stay with a position every meter.

    (-50000, 0) (0, 0) (0, 12000) (10000, 6000) (0, 12000) (0, 0) (0, -8000) (0, 0) (50000, 0)

This should be one segment too, and is in reverse. The program keeps the straight 8 m trip to the
south, unreported: the vertices are #0, #5, #6, #7 and #8. Either trip alone is removed.

At a stride of 1 m, 12 of 300 random short forks stayed, and 6 of 300 walks with three trips from one
place kept one. None of 300 single trips stayed.

**2. Finishing on the way out costs a long retracing its end.** A field program pushes (-50000, 0),
(0, 0) and (0, 90000), and finishes, as for a break. It goes on with (0, 100000), (0, 90000), (0, 0)
and (50000, 0), and finishes again.

The right answer has the vertex #3 (0, 100000), as it does without the first finish. NOTES.md says
that a walk can go on after it's finished, and that a long retracing stays, tip and all. Both it and
README.md list what can cost one its end, and a finish is in neither list.

The program gives the vertices #0, #1, #2, #5 and #6, with `retracing #3 to #3`, so the last 10 m are
gone. The same happens with a position every meter, and with the finish at (0, 90000) on the way back.

### For the owner to decide
These follow the written rules, or are unlikely, but could hurt a user.

1. **A run of wild readings is often dropped only in part.** With `-b 3`, give the east walk
   (20000, 40000) as #20 and (21000, 10000) as #21. The shortest burst is #20 alone, so #21 stays as
   an unreported 10 m spike, though the two together are a burst. With wild readings scattered 10 to
   50 m off, a spike stayed for 177 of 500 runs of two, and 245 of 500 runs of three. The ticket on
   wild readings asked for the shortest burst. Is that still wanted?
2. **Real border can be dropped as wild even at `-b 3`.** Set y to 40000 for #10 to #13 and #17 to
   #20 of the east walk. The true #14 to #16 are reported as wild, and the line runs 40 m off.
3. **A few steps back can cost a long retracing its end.** (-50000, 0) (0, 0) (0, 100000) (0, 88000)
   (0, 91000) (0, 0) (50000, 0) ends its trip at (0, 91000), and reports the tip as a retracing. At a
   stride of 1 m, going back 1.5 m can do it. The report looks like that of any short side trip.
4. **A short side trip stays if the surveyor then goes back along the border,** as both count as one
   long retracing. Walk by 1000 through (-50000, 0) (0, 0) (0, 5000) (0, 0) (-30000, 0) (50000, 0).
   The 5 m trip is drawn as border.
5. **A monument marked while the receiver is frozen gets the stale place, with no warning.** With
   `-s`, push (20000, 0) ten times, and again as a monument. The push succeeds like any other, though
   the library has just skipped nine repeats. This bears on the open question in NOTES.md.
6. **Slow walking counts as a pause.** At 100 mm to a position, as from a 10 Hz receiver, all of a
   40 m walk is reported as pauses, so the tolerance is promised for none of it.
7. **The line can cross itself, with no notice.** (0, 0) (50000, -450) (100000, 0) (100000, 20000)
   (70000, 20000) (50000, -200) (30000, 20000) doesn't cross itself, but its line does.
8. **The caller trusts two kinds of damaged file, with status 0.** A last line that's cut short, as
   `20000 40` for `20000 40000`, becomes the last vertex. A landmarks file that begins with a comment
   and ends its lines with a bare carriage return is read as empty, so its landmarks can change sides.
9. **Nothing but monuments is slow if `pause_positions` is huge.** With `-n 1000000000`, 50,000 in a
   row take 9 s and 100,000 take 33 s, against 0.3 s at the default. No real border has that many.

## 2027-01-08, at b68c652

This looks where the review above didn't, and its examples have the same defaults.

### What I tried
- 30 shapes built from a known answer, such as trips at a monument, a corner or an end of the walk,
  going back for a missed monument, arcs, notches and small parcels. Each had random headings,
  strides from 100 mm to 8 m, and doubled, missing or rounded readings.
- Stops, bursts and freezes around the bends of retracings, with `pause_radius` above
  `retrace_width`, as the defaults have it. Landmarks beside stops and side trips.
- About 50 routes of up to 450,000 positions for speed: long stops, drift, spirals and pacing.
- From C: eight walks on eight threads, moving a walk, freeing its arguments, and a heap limit under
  `boundary_TRY`. Their answers agreed, and Valgrind found nothing.

### Bugs
**1. A stop near a bend costs a long retracing its end.** Give (0, 48600) eight times, as #2 to #9:

    (-50000, 0) (0, 0) (0, 48600)×8 (0, 50000) (2000, 50000) (10000, 50000) (2000, 50000) (0, 50000)
    (0, 0) (50000, 0)

The right answer has the tip, #12 (10000, 50000), as a vertex, as it does if (0, 48600) is given
once. The trip is 60 m long, turns one right angle, and is retraced exactly. NOTES.md says that a
long retracing stays, tip and all. Neither it nor README.md lists a stop among the exceptions.

The program gives the vertices #0, #1, #2, #13, #14, #15 and #16, with `pause #3 to #10` and
`retracing #11 to #12`. So the last 8 m are gone. The walk in reverse loses them too.

With strides of 0.9 to 1.4 m, 100 mm of noise and one stop within 3 m of the bend, this many of 500
walks lost their end. None did without the stop.

| Turn at the bend | Defaults | `-r 2000` | `-r 3000` |
|-|-|-|-|
| 90° | 8 | 72 | 300 |
| 110° | 74 | 146 | 359 |

**2. A dropped burst at a bend costs a long retracing its end.** With `-b 3`, walk by 1000 through

    (-50000, 0) (0, 0) (0, 50000) (10000, 50000) (0, 50000) (0, 0) (50000, 0)

and replace #99 to #101, at the bend, with (-40000, 50000) (-40100, 50000) (-40200, 50000).

The right answer has the vertex #110 (10000, 50000), as it does without the wild readings. README.md
says, of what can cost a long retracing its end, "A dropped burst doesn't interrupt it."

The program gives the vertices #0, #50, #98, #119, #120, #170 and #220, with `wild #99 to #101` and
`retracing #102 to #118`. So the last 9 m are gone. It's the same with `-s`, if the receiver freezes
at #98 for those three readings. Rule 7 of NOTES.md does hold here, so it may be README.md's promise
that has to give way.

With the strides and noise above, a burst of one, two or three over the bend cost 12, 232 and 365 of
500 walks their end.

**3. A stop near a bend keeps a short side trip on the map.** Give (0, 8600) eight times:

    (-50000, 0) (0, 0) (0, 8600)×8 (0, 10000) (2000, 10000) (8000, 10000) (2000, 10000) (0, 10000)
    (0, 0) (50000, 0)

The right answer is `#0 (-50000, 0) -> #16 (50000, 0)`. The trip is retraced exactly, doesn't fork,
and is all within 13,000 of its foot. It does give one segment if (0, 8600) is given once.

The program gives the vertices #0, #1, #2, #13, #14, #15 and #16, so a 10 m stem is drawn as border.

### For the owner to decide
1. **A stop just short of a corner takes the corner with it.** (-50000, 0), then (-1400, 0) eight
   times, then (0, 0) (0, 50000) reports the corner as part of the pause. The line misses it by
   1.4 m, at a tolerance of 0.5 m.
2. **With `-s`, a stop whose readings seldom change is drawn as border.** On a walk east by 2000,
   give each of (20000, 0) (20000, 700) (20400, -600) (19700, 650) (20100, -700) ten times. All five
   are vertices, with no report. Without `-s` they're one pause, and the line is one segment. The
   ticket asks for this, but README.md warns only of a stop whose readings are all the same.
3. **An interruption can cost a whole straight stretch,** as none of it has settled. After 5 km due
   east, Ctrl-C ends the small caller with nothing printed. Running out of memory in `boundary_TRY`
   with a heap loses the walk too, which README.md doesn't say: finishing gives `boundary_HEAP_LOST`.
4. **The caller takes its two files the wrong way round, with status 0.** It accepts `monument` in
   the landmarks file, so `simplify demo/walk.txt < demo/landmarks.txt` joins up the landmarks.
5. **Two unlikely inputs are far slower than README.md says.** A stop of 28,800 positions takes 5 s
   where two rows of 50,000 landmarks cross, one along each axis. Pacing by 1000 through the points
   ((-1)ⁱ 50 i, 0) takes 12 s for 200,000 positions, and over a minute for 450,000.
