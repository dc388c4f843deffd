# Notes

## Open questions
None.

## Rules that must always hold
1. Every monument is a vertex of the line, with its exact coordinates. A monument is never skipped
   as a repeat, even one that repeats a monument.
2. No listed landmark changes sides, judged against every position pushed, including scribbles, side
   trips and wild positions. "On the line" is a third side: a landmark that's exactly on the walk
   stays on the line, and no other is put on it.
3. Every position that isn't reported as a pause, a retracing or wild is within the tolerance of the
   line.
4. The line is unbroken. It runs from the first position to the last, through positions that were
   really walked, in their order, and a settled segment is never taken back.
5. Real border isn't thrown away: only standing still is reported as a pause, and only a short
   there-and-back as a retracing. The positions reported as wild are exactly those of the bursts
   that are taken and that no landmark holds. Neither a stop near a bend nor a finish on the way out
   costs a long retracing its end.
6. Bad input is refused, and costs neither the field program nor the walk so far.
7. Apart from the numbering, the wild reports and the held notices, the line and what's reported are
   what the same walk gives without its wild positions, at a burst length of 0. That walk has no
   repeats to skip: a step from A to a B at the same place stays a step.
8. A skipped repeat changes nothing: the line, its numbers, its reports and its held notices are what
   they'd be if it had never been pushed. So the other rules don't count it as a position. With
   `skip_repeats` off, nothing is skipped.

## Other rules
- With `skip_repeats` on, a position is a repeat if it isn't a monument and has exactly the
  coordinates of the last position accepted, even a wild one or a monument. Neither a refused
  position nor a finish changes which that is.
- A repeat's push fails with `repeated_position`. The small caller names its line, but doesn't count
  it as an error.
- A burst is a run of positions, from one up to `burst_length`, between a position A and a position
  B. Each is more than `jump_distance` from both, and farther from both than A is from B. None is a
  monument, or a position at which the walk was finished, though A or B may be.
- Each position is tried as A in turn, from the walk's first, and the longest burst that follows it
  is taken. If that's held, no shorter one is tried. After a burst, dropped or held, its B is the
  next A.
- A burst is held if stepping straight from A to B would move a landmark, and its positions then
  count as walked. The segment that first reaches or passes its first position gives its numbers,
  and the lowest index among those landmarks. Any other burst is wild.
- Wild positions keep their numbers, are never vertices, and may be any distance from the line. The
  rules below don't count them, and a pause or a retracing is reported in parts around them.
- The caller sets how long a pause is and how short a short retracing is. There's no clock, so a
  pause is measured in positions.
- A surveyor who stands over a listed well, while the readings circle it, leaves a knot in the line,
  of about 10 vertices for 60 readings. Choosing a side for the well is the commission's job.
- A pause collapses to its position nearest the mean, or to the monument or end of the walk at which
  it begins or ends. A monument settles the line at once, so the positions before it are a pause
  only if there are enough of them by then.
- A pause may overlap the one before. It then needs no position of its own while it stays within
  `pause_radius` of the one that was kept.
- A pause that holds a vertex is reported in parts, one with each segment. Pauses that touch are
  reported as one.
- A there-and-back no deeper than twice `retrace_width` is a corner, and only the tolerance applies.
- A long retracing stays, tip and all, but it ends at a monument, or wherever its two ways are more
  than `retrace_width` apart, as at a side trip or a stray reading that isn't dropped. A place where
  it turns very sharply or meets itself can end it too. The part beyond is then a retracing of its
  own. If that's short, it goes and is reported, while the side trip or stray reading stays.
- A finish settles the line at once, like a monument, so the readings of a stop before it are a
  pause only if there are enough of them by then. If not, they count as walked, and can be stray
  readings.
- A side trip is short if all of it, with any branches, is within `retrace_length` of where its two
  ways part. The readings of a stop along it count too. One exactly that far off is short.
- Very rarely, noise or a sharp angle with the border hides a short retracing. It then stays.
- A side trip stays if it reaches a monument, or if removing it would move a landmark.
- A pause during a retracing is still reported as a pause.
- A position in a pause or a retracing is within `tolerance + retrace_length` of its segment, plus
  twice `pause_radius` if it's in a pause.
- Segments settle in order, each by the time that the walk has left behind as many unreported
  positions again as it covers. Positions are left behind in order too, at twice `retrace_length` as
  the crow flies, plus up to twice `retrace_width` and twice `pause_radius`. Until the surveyor is
  known not to be pausing, that's measured from the position before. Looking for bursts delays a
  segment by up to `burst_length` more pushes, but never past a monument or a finish.
- The line is short, but not the shortest possible.
- The line may cross itself where the walk didn't, if two parts of the border are within about the
  tolerance of each other.
- A segment can have no length, as between two monuments at one place, or for a walk of one position.
- A walk can go on after it's finished, from its last position. A refused position gets no number.
