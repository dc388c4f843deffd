# Notes

## Open questions
- **Does a scribble or a side trip count when deciding a landmark's side?** We say yes: sides are
  judged against every position pushed. So a surveyor who stands over a listed well, while the
  readings circle it, leaves a knot in the line, of about 10 vertices for 60 readings. Untying it
  would mean choosing a side for the well, which is the commission's job.
- **What about a landmark exactly on the walk?** We treat "on the line" as a third side. Such a
  landmark stays on the line, and no other is put on it.
- **How long is a pause, and how short is a short retracing?** The spec gives no sizes and no clock,
  so the caller sets them, and a pause is measured in positions.
- **Where does a long retracing end, if something happens near its tip?** We say that it ends at a
  monument, or wherever its two ways are more than `retrace_width` apart. So a monument, a wild
  reading or a side trip on the way back makes the part beyond it a short retracing. Up to
  `retrace_length` of the end then goes, and is reported, while the wild reading or side trip stays.
  Keeping the end would also keep the overshoot of a surveyor who comes back to a monument.
- **May the line cross itself where the walk didn't?** We say yes, which can happen where two parts
  of the border are within about the tolerance of each other. The later part may not have been walked
  when the earlier one settles, so preventing it would mean settling nothing until the end.

## Rules that must always hold
1. Every monument is a vertex of the line, with its exact coordinates.
2. No listed landmark changes sides.
3. Every position that isn't reported as a pause or a retracing is within the tolerance of the line.
4. The line is unbroken. It runs from the first position to the last, through positions that were
   really walked, in their order, and a settled segment is never taken back.
5. Real border isn't thrown away: only standing still is reported as a pause, and only a short
   there-and-back as a retracing.
6. Bad input is refused, and costs neither the field program nor the walk so far.

## Other rules
- A pause collapses to its position nearest the mean, or to the monument or end of the walk at which
  it begins or ends. A monument settles the line at once, so the positions before it are a pause
  only if there are enough of them by then.
- A pause may overlap the one before. It then needs no position of its own while it stays within
  `pause_radius` of the one that was kept.
- A pause that holds a vertex is reported in parts, one with each segment. Pauses that touch are
  reported as one.
- A there-and-back no deeper than twice `retrace_width` is a corner, and only the tolerance applies.
- A long retracing stays, tip and all, apart from the open question above. A place where it turns
  very sharply or meets itself can end it too.
- Very rarely, noise or a sharp angle with the border hides a short retracing. It then stays.
- A side trip stays if it reaches a monument, or if removing it would move a landmark.
- A pause during a retracing is still reported as a pause.
- A reported position is within `tolerance + retrace_length` of its segment, plus twice
  `pause_radius` if it's in a pause.
- Segments settle in order, each by the time that the walk has left behind as many unreported
  positions again as it covers. Positions are left behind in order too, at twice `retrace_length` as
  the crow flies, plus up to twice `retrace_width` and twice `pause_radius`. Until the surveyor is
  known not to be pausing, that's measured from the position before.
- The line is short, but not the shortest possible.
- A segment can have no length, as between two monuments at one place, or for a walk of one position.
- A walk can go on after it's finished, from its last position. A refused position gets no number.
