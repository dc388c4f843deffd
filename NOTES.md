# Notes

## Open questions
- Should the rule below on when segments settle give way, or the code? A walk that has just come
  back to an earlier place can very rarely settle later than it says. With `-t 0 -r 0 -n 2 -l 1
  -w 0`, push (2, 2) (2, 3) (0, 0) (1, 0) (3, 4) (2, 3) (3, 4) (2, 2) (0, 0). The segment from #2 to
  #3 is due by the last push, but doesn't come until the finish. The line itself is right.

## Rules that must always hold
1. Every monument is a vertex of the line, with its exact coordinates. It's never skipped as a
   repeat, or dropped as wild.
2. No listed landmark changes sides, judged against every position pushed, including scribbles, side
   trips and wild positions. "On the line" is a third side: a landmark that's exactly on the walk
   stays on the line, and no other is put on it.
3. Every position that isn't reported as a pause, a retracing or wild is within the tolerance of the
   line.
4. The line is unbroken. It runs from the first position to the last, through positions that were
   really walked, in their order, and a settled segment is never taken back.
5. Real border isn't thrown away. Only standing still, as the settings define it, is reported as a
   pause, and only a short there-and-back as a retracing. The positions reported as wild are exactly
   those of the bursts that are taken and that no landmark holds. A long retracing keeps its end,
   apart from what README.md lists under "What to check on the map". So neither a pause near a bend
   nor a finish on the way out costs it that, though rarely a stop that's too brief for a pause
   does, or the first readings of one that a finish cuts short.
6. Bad input is refused, and costs neither the field program nor the walk so far.
7. What's dropped or skipped changes nothing else.
   - A skipped repeat doesn't count as a position in any rule. The line, its numbers, its reports
     and its held bursts are what they'd be if it had never been pushed.
   - Apart from the numbering, the wild reports and the held bursts, the line and its reports are
     what the same walk gives without its wild positions, at a burst length of 0. That walk has no
     repeats to skip: a step from A to a B at the same place stays a step.

## Other rules
- A pause collapses to its position nearest the mean, or to the monument or end of the walk at which
  it begins or ends.
- The readings of a stop before a monument or a finish are a pause only if there are enough of them
  by then. If not, they count as walked, and can be stray readings.
- A pause may overlap the one before. It then needs no position of its own while it stays within
  `pause_radius` of the one that was kept.
- A surveyor who stands over a listed well, while the readings circle it, leaves a knot in the line,
  of about 10 vertices for 60 readings. Choosing a side for the well is the commission's job.
- A pause or a retracing is reported in parts around a wild position or a vertex. Pauses that touch
  are reported as one, and a pause during a retracing is still reported as a pause.
- A side trip's length is measured from where its two ways part, and takes in its branches and the
  readings of any stop along it. One that reaches exactly `retrace_length` is short.
- A there-and-back no deeper than twice `retrace_width` is a corner, and only the tolerance applies.
- A side trip stays if it reaches a monument, or if removing it would move a landmark. A branch of
  it that does neither can still go.
- Segments settle in order, each by the time that the walk has left behind as many unreported
  positions again as it covers. Positions are left behind in order too, at twice `retrace_length` as
  the crow flies, plus up to twice `retrace_width` and twice `pause_radius`. Until the surveyor is
  known not to be pausing, that's measured from the position before. Looking for bursts adds the
  delay that README.md gives.
- The line is short, but not the shortest possible.
- A segment can have no length, as between two monuments at one place, or for a walk of one
  position.
