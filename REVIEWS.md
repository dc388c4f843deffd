# Reviews

## 2027-01-08, at 5676957

Examples use the small caller's defaults and no landmarks, unless they say otherwise. "The east walk"
has 41 positions, with #i at (1000 i, 0).

### What I tried
- 5,000 random walks through the C interface, with ties, the grid's corners, monuments, landmarks,
  bursts, repeats and finishes along the way. A checker of my own found no fault in the monuments,
  the sides, the tolerance, the pauses that must be reported, or rules 7 and 8 of NOTES.md.
- 30 shapes of short and long side trip, built from a known answer, at random headings and at
  several strides and levels of noise: forked, repeated, bent, hesitating and with stops.
- 21 routes of 200,000 positions under 9 settings each, for speed, and README.md's examples.
- The caller with garbled and cut input, odd line ends, a full disk and its own output.

### Bugs
**1. A short side trip stays on the map if it forks, or leaves from the same place as another.**

    (-50000, 0) (0, 0) (0, 12000) (11000, 4000) (0, 12000) (-5000, 12000) (0, 12000) (0, 0) (50000, 0)

The right answer is `#0 (-50000, 0) -> #8 (50000, 0)`, with the trip reported as a retracing. It's
retraced exactly, and all within 13,000 of where it leaves the line, against a `retrace_length` of
15,000. NOTES.md excuses only a monument, a landmark, noise or a sharp angle with the border, and
there's none. The same walk in reverse, or turned by half a radian, does give one segment.

The program gives the vertices #0, #1, #4, #5, #6, #7 and #8, with only `retracing #2 to #3`. So
a 12 m stem and a 5 m branch are drawn as border. They also stay with a position every meter.

    (-50000, 0) (0, 0) (0, 12000) (10000, 6000) (0, 12000) (0, 0) (0, -8000) (0, 0) (50000, 0)

This should be one segment too, and is in reverse. The program keeps the straight 8 m trip to the
south, unreported: the vertices are #0, #5, #6, #7 and #8. Either trip alone is removed.

At a stride of 1 m, 12 of 300 random short forks stayed, and 6 of 300 walks with three trips from one
place kept one. None of 300 single trips stayed.

**2. Finishing on the way out costs a long retracing its end.** A field program pushes (-50000, 0),
(0, 0) and (0, 90000), and finishes, as for a break. It goes on with (0, 100000), (0, 90000), (0, 0)
and (50000, 0), and finishes again.

The right answer has the vertex #3 (0, 100000), as it does without the first finish. NOTES.md says
that a walk can go on after it's finished, and that a long retracing stays, tip and all. Both it and
README.md list what can cost one its end, and a finish is in neither list.

The program gives the vertices #0, #1, #2, #5 and #6, with `retracing #3 to #3`, so the last 10 m are
gone. The same happens with a position every meter, and with the finish at (0, 90000) on the way back.

### For the owner to decide
These follow the written rules, or are unlikely, but could hurt a user.

1. **A run of wild readings is often dropped only in part.** With `-b 3`, give the east walk
   (20000, 40000) as #20 and (21000, 10000) as #21. The shortest burst is #20 alone, so #21 stays as
   an unreported 10 m spike, though the two together are a burst. With wild readings scattered 10 to
   50 m off, a spike stayed for 177 of 500 runs of two, and 245 of 500 runs of three. The ticket on
   wild readings asked for the shortest burst. Is that still wanted?
2. **Real border can be dropped as wild even at `-b 3`.** Set y to 40000 for #10 to #13 and #17 to
   #20 of the east walk. The true #14 to #16 are reported as wild, and the line runs 40 m off.
3. **A few steps back can cost a long retracing its end.** (-50000, 0) (0, 0) (0, 100000) (0, 88000)
   (0, 91000) (0, 0) (50000, 0) ends its trip at (0, 91000), and reports the tip as a retracing. At a
   stride of 1 m, going back 1.5 m can do it. The report looks like that of any short side trip.
4. **A short side trip stays if the surveyor then goes back along the border,** as both count as one
   long retracing. Walk by 1000 through (-50000, 0) (0, 0) (0, 5000) (0, 0) (-30000, 0) (50000, 0).
   The 5 m trip is drawn as border.
5. **A monument marked while the receiver is frozen gets the stale place, with no warning.** With
   `-s`, push (20000, 0) ten times, and again as a monument. The push succeeds like any other, though
   the library has just skipped nine repeats. This bears on the open question in NOTES.md.
6. **Slow walking counts as a pause.** At 100 mm to a position, as from a 10 Hz receiver, all of a
   40 m walk is reported as pauses, so the tolerance is promised for none of it.
7. **The line can cross itself, with no notice.** (0, 0) (50000, -450) (100000, 0) (100000, 20000)
   (70000, 20000) (50000, -200) (30000, 20000) doesn't cross itself, but its line does.
8. **The caller trusts two kinds of damaged file, with status 0.** A last line that's cut short, as
   `20000 40` for `20000 40000`, becomes the last vertex. A landmarks file that begins with a comment
   and ends its lines with a bare carriage return is read as empty, so its landmarks can change sides.
9. **Nothing but monuments is slow if `pause_positions` is huge.** With `-n 1000000000`, 50,000 in a
   row take 9 s and 100,000 take 33 s, against 0.3 s at the default. No real border has that many.
