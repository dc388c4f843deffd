# Boundary Walk Simplifier

A library for C programs that turns a surveyor's positions into a boundary line as they arrive. It
collapses pauses, removes short retraced stretches and drops vertices within a tolerance, while
keeping every monument on the line and every listed landmark on its side.

## Build it and try it

```sh
stet build --lib c boundary.stet -o dist/c
cc -O2 -Idist/c hosts/c/simplify.c dist/c/libboundary.a -pthread -o dist/simplify
dist/simplify demo/landmarks.txt < demo/walk.txt
```
```text
#0 (0, 0) monument -> #15 (40000, 0) monument
  pause #2 to #9
  retracing #10 to #13
#15 (40000, 0) monument -> #16 (40400, 10000)
#16 (40400, 10000) -> #19 (40000, 40000) monument
```
Positions are numbered from 0. Each segment comes with the pauses and retracings that it stands for.
This caller names and skips a position that's garbled or off the grid, and then ends with status 1.
A bad landmark stops it before the walk begins.

## Call it from C

```c
#include "boundary.h"
#include <inttypes.h>
#include <stdio.h>

static void draw(boundary_SegmentList segments) {
  for (size_t i = 0; i < segments.size; i++) {
    boundary_Point a = segments.data[i].from.point, b = segments.data[i].to.point;
    printf("%" PRId64 " %" PRId64 " to %" PRId64 " %" PRId64 "\n", a.x, a.y, b.x, b.y);
  }
  boundary_drop_SegmentList(&segments);
}

int main(void) {
  boundary_Settings settings = {.tolerance = 500, .pause_radius = 1500, .pause_positions = 8,
                                .retrace_length = 15000, .retrace_width = 1000};
  boundary_Landmark well = {.x = 5000, .y = 200};
  boundary_WalkOrProblem walk = boundary_Walk_new(&settings, (boundary_LandmarkSlice){&well, 1});
  if (walk.kind != boundary_WalkOrProblem_ok) return 1;

  for (int64_t x = 0; x <= 20000; x += 1000) {
    bool is_monument = x == 12000;
    boundary_SegmentListOrProblem pushed = boundary_Walk_push(&walk.ok, x, 0, is_monument);
    if (pushed.kind == boundary_SegmentListOrProblem_ok) draw(pushed.ok);
    else fputs("that position is off the grid\n", stderr);
  }

  draw(boundary_Walk_finish(&walk.ok));
  boundary_drop_Walk(&walk.ok);
}
```
Coordinates are whole numbers within ±10¹², in a unit of your choice, such as millimeters. Distances
are in the same unit, up to 10⁶. Those limits keep the geometry exact.

| Setting | Meaning |
|-|-|
| `tolerance` | How far a position may be from its segment, unless it's reported. |
| `pause_radius` | A pause stays this near its first position. Allow for the scribble's full width. |
| `pause_positions` | The fewest positions in a pause. Choose more than a slow walker makes within the radius, even when turning back, or walking will count as pausing. |
| `retrace_length` | A retracing is short if it's all this near to where it leaves the line. 0 keeps them all. |
| `retrace_width` | How far the way back may be from the way out. |

Use a walk from one thread at a time. It holds the positions since the last settled vertex. With
settings like the example's, a million positions among 100,000 landmarks take under a second. It's
slower if thousands of positions fit in one distance: 6 s, with 10,000 to a `retrace_length`. Running
out of memory aborts the process, unless you use the header's `boundary_TRY`.

## What's proved

The claims are in boundary.stet, and src/meaning.stet defines the words that they use.

- Every monument is a vertex, with its exact coordinates, and pushing one settles the line up to it.
- No segment moves a listed landmark to the other side, onto the line or off it. That's judged
  against every position that the segment stands for, including pauses and retracings.
- Every position that isn't reported is within the tolerance of its own segment. One that's reported
  is within `tolerance + retrace_length` of it, plus twice `pause_radius` for a pause.
- A position is reported as a pause only if it's in a run of at least `pause_positions` that all stay
  within `pause_radius` of the first.
- A position is reported as a retracing only if it's on a short there-and-back, where it's the tip,
  or is within `retrace_width` of a leg that was walked on the other way. The trip's foot is beside
  the other way too, and is more than that width from the tip. All of the trip is within
  `retrace_length` of the foot. Pauses don't count toward that length, and a leg may cut across one.
- A segment's reports are in order, don't overlap, and are strictly between its vertices. So every
  number in a segment is that of a position that was pushed, and is safe to use as an index.
- The segments join up, from the first position to the last once the walk is finished, and their
  vertices are positions that were pushed, in order.
- A walk is begun exactly when its distances and landmarks are within the limits above and
  `pause_positions` is at least 2. A refusal names a setting or a landmark that's really wrong.
- A position is refused exactly when it's off the grid, and that changes nothing.
- Every call ends, and none panics. That leaves out running out of memory or stack, and a caller that
  misuses a pointer or a handle.

## What's checked at run time

Either of these aborts the process.

- Pushing more than 2⁵⁶ positions. At a million a second, that would take 2,000 years.
- Asking for the message of a `Problem` that isn't a valid one.

## What's only tested

The proofs limit what may be dropped, so a line that kept every position would satisfy them. These
are tested on generated walks and on examples:

- That any `pause_positions` in a row that stay within `pause_radius` of the first are reported or
  are vertices. If a monument is among them, that covers only the ones after it.
- That a stop whose scribble is no wider than `pause_radius` leaves one vertex at most. A landmark or
  a monument can add more.
- That short retracings are removed, straight or winding. The search isn't perfect: of 300,000
  generated straight side trips, with noise and uneven strides, 3 stayed in the line.
- That a long retracing keeps its end, straight or winding. The proofs would let it lose
  `retrace_length` of that, and NOTES.md says when it does.
- That segments settle as soon as NOTES.md says.

Only examples test that the line has few vertices, which position stands for a pause, the speed, and
the C caller.
