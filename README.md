# Boundary Walk Simplifier

A surveyor who walks a border with a satellite receiver collects far more positions than a map can
use. This library, which a C program calls, turns those positions into a boundary line while they
arrive. It keeps every *monument*, or fixed boundary post, exactly on the line. It also keeps every
listed *landmark*, such as a well or a house, on its own side of the line.

The line is made of straight *segments* between *vertices*, which are positions that were really
walked. A segment is *settled* once nothing can change it, and the library then gives it out. Every
position is within a chosen *tolerance* of its segment, unless the segment reports it as one of
these:

- A *pause* is the scribble that a receiver makes while the surveyor stands still. There's no clock,
  so it's known by having enough positions in a row within a small radius.
- A *retracing* is a stretch that the surveyor walked out along and then came back along, such as a
  side trip to fetch a hat. Its *tip* is where the surveyor turned back. A short one is removed, but
  a long one is taken for real border, and stays.
- A *wild* reading is one that jumped far away for a moment. These are dropped only if you ask.

## Build it and try it

The library comes with a small caller, which reads a walk from standard input and prints the line.
Run these commands in this folder, with `stet` and a C compiler installed:

```sh
stet build --lib c boundary.stet -o dist/c
cc -O2 -Idist/c hosts/c/simplify.c dist/c/libboundary.a -pthread -o dist/simplify
dist/simplify demo/landmarks.txt < demo/walk.txt
```
```text
#0 (0, 0) monument -> #15 (40000, 0) monument
  pause #2 to #9
  retracing #10 to #13
#15 (40000, 0) monument -> #16 (40400, 10000)
#16 (40400, 10000) -> #19 (40000, 40000) monument
```
Positions are numbered from 0, and each segment is followed by its reports.

Each line of the walk is one position, written as `X Y` or `X Y monument`. The coordinates are whole
numbers within ±10¹², in a unit of your choice. Each line of the landmarks file is `X Y`, and you
can give `/dev/null` if there are none. Both files may have blank lines, and comment lines that
begin with `#`.

The caller names and skips a position that's garbled or off the grid, and then ends with status 1. A
bad landmark or setting stops it before the walk begins.

## Settings

The small caller takes these options before the landmarks file, and its defaults suit millimeters
and about one position a second. A C program sets the same things by name. Distances are in the
coordinates' unit, from 0 to 10⁶. That limit and the one on coordinates keep the geometry exact.

| Option | Default | Name | Meaning |
|-|-|-|-|
| `-t` | 500 | `tolerance` | How far a position may be from its segment, unless it's reported. |
| `-r` | 1500 | `pause_radius` | A pause stays this near its first position. Allow for the scribble's full width. |
| `-n` | 8 | `pause_positions` | The fewest positions in a pause, from 2 up. Choose more than a slow walker makes within the radius, even when turning back, or walking will count as pausing. |
| `-l` | 15000 | `retrace_length` | A retracing is short if it's all this near to where it leaves the line. 0 keeps them all. |
| `-w` | 1000 | `retrace_width` | How far the way back may be from the way out. |
| `-b` | 0 | `burst_length` | The most wild readings in a row that are dropped, up to 30. 0 keeps them all. |
| `-j` | 3000 | `jump_distance` | A wild reading is more than this from the positions before and after its run. Choose more than the longest real stride. |
| `-s` | off | `skip_repeats` | Whether to skip a position that's exactly where the last one accepted was, unless it's a monument. |

## Call it from C

```c
#include "boundary.h"
#include <inttypes.h>
#include <stdio.h>

static void draw(boundary_SegmentList segments) {
  for (size_t i = 0; i < segments.size; i++) {
    boundary_Point a = segments.data[i].from.point, b = segments.data[i].to.point;
    printf("%" PRId64 " %" PRId64 " to %" PRId64 " %" PRId64 "\n", a.x, a.y, b.x, b.y);
  }
  boundary_drop_SegmentList(&segments);
}

int main(void) {
  boundary_Settings settings = {.tolerance = 500, .pause_radius = 1500, .pause_positions = 8,
                                .retrace_length = 15000, .retrace_width = 1000,
                                .burst_length = 3, .jump_distance = 3000, .skip_repeats = true};
  boundary_Landmark well = {.x = 5000, .y = 200};
  boundary_WalkOrProblem walk = boundary_Walk_new(&settings, (boundary_LandmarkSlice){&well, 1});
  if (walk.kind != boundary_WalkOrProblem_ok) return 1;

  for (int64_t x = 0; x <= 20000; x += 1000) {
    bool is_monument = x == 12000;
    boundary_SegmentListOrProblem pushed = boundary_Walk_push(&walk.ok, x, 0, is_monument);
    if (pushed.kind == boundary_SegmentListOrProblem_ok) draw(pushed.ok);
    else if (pushed.failed.kind == boundary_Problem_repeated_position) fputs("a repeat\n", stderr);
    else fputs("that position is off the grid\n", stderr);
  }

  draw(boundary_Walk_finish(&walk.ok));
  boundary_drop_Walk(&walk.ok);
}
```
Each push returns the segments that it settles, which are usually none. Pushing a monument settles
the line up to it. So does a *finish*, which the small caller does at the end of its input. A walk
can go on after a finish, from its last position. A position that's refused gets no number.

Use a walk from one thread at a time. It holds the positions since the last settled vertex, and
after a finish, those that a retracing could still go back over. Running out of memory aborts the
process, unless you use the header's `boundary_TRY`.

## Wild readings

Under trees, a receiver can jump away for a few readings and then jump back. Set a burst length to
drop those:

```sh
dist/simplify -b 3 -j 3000 demo/landmarks.txt < demo/under_trees.txt
```
```text
#0 (22000, 0) -> #5 (25000, 0)
  wild #2 to #3
#5 (25000, 0) -> #6 (25000, -30000)
  held #6 to #6 by landmark 1
#6 (25000, -30000) -> #7 (26000, 0)
#7 (26000, 0) -> #8 (27000, 0)
```
A *burst* is a run of up to that many positions, between a position A and a position B. Each is more
than the jump distance from both A and B, and farther from both than A is from B.

A burst is reported as wild. Its positions keep their numbers, but all else is worked out as though
they were never pushed. If dropping it would move a landmark, it's *held* instead, and counts as
walked. The commission has to check that spot, so the segment that first reaches or passes its first
position has it in `held`, with the lowest index among those landmarks. It can end beyond that
segment.

- A run that's longer than the burst length stays.
- So does a wild first or last position, and a run that has no B by the next monument or finish. A
  monument or the position at a finish is never wild, though it can be an A or a B.
- Each position is tried as A in turn, and the longest burst after it is taken. If a landmark holds
  that, all of it counts as walked, and no shorter one is tried. Either way, its B is the next A.
- Real border between two losses of signal can be taken for a burst, if it's no longer than one.
- A segment can come up to a burst length of pushes later. A monument or a finish still settles the
  line at once.

## A frozen receiver

A receiver that loses its signal may give its last reading again and again. That looks like a pause,
and can make a run of wild readings too long to be a burst. Turn on `skip_repeats` to skip those:

```sh
dist/simplify -s -b 3 demo/landmarks.txt < demo/frozen.txt
```
```text
stdin:5: the position repeats the one before
stdin:6: the position repeats the one before
stdin:7: the position repeats the one before
#0 (0, 0) -> #4 (4000, 0)
  wild #2 to #2
```
A *repeat* has exactly the coordinates of the last position accepted, even if that one turns out to
be wild. It gets no number, and all is as though it were never pushed. Its push fails with
`boundary_Problem_repeated_position`, so that the field program's log can keep the same numbers.
The small caller names it on standard error, but it doesn't change the exit status.

- A real stop whose readings are all the same then counts as one position, so it isn't reported as a
  pause. One whose readings seldom change can be left with too few for a pause, and is then drawn as
  border.
- A monument is never skipped, since every monument has to be on the line. It gets its own number,
  even at the same place as the position before. So one that's marked while the receiver is frozen
  gets the stale place, with no warning.
- Coming back to an earlier place is no repeat, and neither is a move of one unit.
- Neither a position off the grid nor a finish changes which position was the last accepted.

## What to check on the map

- The line can cross itself where the walk didn't, if two parts of the border are within about the
  tolerance of each other.
- A stop just short of a corner can take the corner into its pause, and the line then cuts it.
- A long retracing can lose its end if something interrupts it within `retrace_length` of its tip.
  That can be a monument, a few steps back, or a place where it turns very sharply or meets itself.
  It can also be a place where its two ways are more than `retrace_width` apart, as at a side trip
  or a stray reading that isn't dropped. The part beyond is then a short retracing of its own, so it
  goes and is reported, while the side trip or the stray reading stays.
- A dropped burst doesn't interrupt a long retracing, unless it hides a bend. Nor does a pause, or a
  finish on the way out. A stop that's too brief for a pause can, though rarely, and so can the
  first readings of one that a finish cuts short.
- A finish on the way *back* judges by what has been walked so far, since nothing yet shows how far
  back the surveyor will go. So a retracing that's still short by then goes, however long it later
  turns out to be. To keep its end, don't finish until you're more than `retrace_length` from the
  tip, as the crow flies.
- A finish settles the line, so what's been walked of a short side trip by then stays on the map.
- A short side trip stays if it forks into two branches that each reach more than `retrace_length`
  from the fork.
- A short side trip stays if the surveyor then goes back along the border, since the two count as
  one long retracing.

## What can go wrong in the field

- An interruption, such as Ctrl-C or running out of memory, loses all that hasn't settled. That can
  be a whole straight stretch, however long.
- The small caller doesn't notice a last line that's cut short, as `20000 40` for `20000 40000`.
- If a file's lines end with bare carriage returns, it takes all that follows a comment as part of
  that comment. A landmarks file can then be read as empty.
- It doesn't notice if its two files are swapped.

## Speed

With settings like the defaults, a million positions among 100,000 landmarks take under a second.
It's slower if thousands of positions fit in one distance: a million take 6 s, with 10,000 to a
`retrace_length`. A burst that jumps past most of the landmarks is checked against them all, and
10,000 of those add 4 s.

Three unlikely inputs are far slower than that:

- A walk of nothing but monuments is slow if `pause_positions` is huge. With `-n 1000000000`,
  100,000 of them have taken 33 s.
- A long stop is slow where two long rows of landmarks cross, one along each axis. With 50,000 in
  each row, 28,800 positions have taken 5 s.
- Pacing to and fro is slow if each turn is a little farther out than the last. With 50 mm more each
  time, 200,000 positions have taken 12 s, and 450,000 over a minute.

## What's proved

`stet prove` checks that the rules below hold for every walk. They're stated as claims in
boundary.stet, and src/meaning.stet defines the words that they use. They're about the library, and
not the small caller. A position that's refused or skipped has no number, and doesn't count in these
rules.

These are proved of the line:
- Every monument is a vertex, with its exact coordinates, and pushing one settles the line up to it.
- No segment moves a listed landmark to the other side, onto the line or off it. That's judged
  against every position that the segment stands for, including pauses, retracings and wild ones.
- Every position that isn't reported is within the tolerance of its own segment. One in a retracing
  is within `tolerance + retrace_length` of it, and one in a pause is within that plus twice
  `pause_radius`.
- The segments join up, from the first position to the last once the walk is finished, and their
  vertices are positions that were pushed, in order.
- A segment's reports are in order, don't overlap, and are strictly between its vertices. Every
  position number in a segment is safe to use as an index into a log of the accepted positions.

These are proved of wild readings:
- The positions reported as wild are exactly those of the bursts that are taken and that no landmark
  holds. None is a vertex, and later pushes can't change which settled positions are wild. Where
  bursts overlap, the earliest and then the longest is taken.
- Each held burst is given once, with the first segment that reaches or passes its first position.
  They come in order, each with its numbers and the lowest index of a landmark that holds it.

These are proved of pauses and retracings, which are judged without the wild positions:
- A position is reported as a pause only if it's in a run of at least `pause_positions` that all stay
  within `pause_radius` of the first. Slow walking can meet that rule too.
- A position is reported as a retracing only if it's on a short there-and-back, and is either its tip
  or within `retrace_width` of the other way. The two ways come within that width of each other at a
  position, the *foot*, that's more than that width from the tip. *Short* means that all of the trip
  is within `retrace_length` of the foot. Here, a way may cut straight across a pause, and a pause
  may be any distance from the foot.
- The end of a long retracing can meet that rule too, and so can the tip of a sharp corner. So it
  isn't proved that those stay on the line.

These are proved of each call:
- A walk is begun exactly when its distances, burst length and landmarks are within the limits above
  and `pause_positions` is at least 2. A refusal names a setting or a landmark that's really wrong.
- A position is refused exactly when it's off the grid. It's skipped as a repeat exactly when
  `skip_repeats` is on, it isn't a monument, and it has the coordinates of the last one accepted.
  Either leaves the walk just as it was. Every other position is accepted.
- Every call ends, and none panics, apart from the two checks below. That leaves out running out of
  memory or stack, and a caller that misuses a pointer or a handle.

## What's checked at run time

Either of these aborts the process.

- Pushing more than 2⁵⁶ positions. At a million a second, that would take 2,000 years.
- Asking for the message of a `Problem` that isn't a valid one.

## What's only tested

Apart from wild positions, the proofs only limit what may be dropped, so a line that kept all the
rest would satisfy them. `stet test --scripts` tests these, on generated walks and on examples:

- That the line and its reports are what the same walk gives without its wild positions, at a burst
  length of 0 and with nothing more skipped, apart from the numbering, the wild reports and the held
  bursts.
- That a walk that skips repeats gives the same segments, at the same calls, as one that has the
  setting off and is never given them.
- That any `pause_positions` in a row that stay within `pause_radius` of the first are reported or
  are vertices. If a monument is among them, that covers only the ones after it.
- That a stop whose scribble is no wider than `pause_radius` leaves one vertex at most. A landmark or
  a monument can add more.
- That short retracings are removed, whether they're straight, wind, fork, leave from one place,
  have a stop near a bend or are only just short. Very rarely, noise or a sharp angle with the
  border hides one: of 300,000 generated straight side trips, with noise and uneven strides, 2
  stayed in the line. About 1 in 100 stays if pauses take in both a sharp bend and the tip.
- That a long retracing keeps its end, straight or winding, with stops near its bends or finishes on
  its way out, and that one that's only just long stays. The proofs would let it lose
  `retrace_length` of its end, and "What to check on the map" says when it does.
- That no spike is left by a run of wild readings that are each far off, however they're scattered.
- That segments settle as soon as NOTES.md says, with or without bursts. Its open question gives a
  rare walk on which one comes later.

Only examples test that the line has few vertices, which position stands for a pause, the speed, and
the C caller.
