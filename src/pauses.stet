// Collapses the scribbles that a receiver makes while the surveyor stands still.
//
// A pause is a long enough run of positions that are all within a radius of the first of them.
// That may be a step on the way to the stop, and the run then ends partway through the scribble. So
// the next run may begin among its last few positions.

import ./grid { Distance, Point }
import ./landmarks { Landmarks }
import ./limits { PauseSize }
import ./meaning { History, Run, are_near, is_in_pause, is_pause }
import ./trail { Rank, Trail, leads }

pub type Pauses {
  radius: Distance,
  min_positions: PauseSize,
  // The latest position that was kept. The walk's first always is.
  pub readonly last_kept: Rank = 0,
  // The latest position that was kept or left out.
  decided: Rank = 0,
  // The positions in start..end may yet become a pause. The first few may be decided already, if
  // they're the end of the last pause, lead up to a monument, or begin the walk.
  pub readonly start: Rank = 0,
  end: Rank = 0,
  // Positions that have lately kept a run from being a pause.
  strays: List<Rank> = [],
}

pub spec fn Pauses.fit(self, trail: Trail) -> Bool {
  trail.first <= @last_kept <= @decided
    and trail.first <= @start <= @end <= trail.end()
    and (max(@start, @decided) < trail.end() or @start == @decided == 0)
    and (@decided == @last_kept or @decided < trail.end() - 1)
    and @is_true_to(trail)
}

// Whether the run is near its first position and would be a pause only with some that are
// undecided, and only pauses have been left out.
spec fn Pauses.is_true_to(self, trail: Trail) -> Bool {
  History { limits, points, .. } = trail.history
  @radius == limits.pause_radius
    and @min_positions == limits.pause_positions
    and @start <= @decided + 1 < @start + @min_positions
    and @end <= points.size
    and every rank in @start..@end { are_near(@radius, points[rank], points[@start]) }
    and every rank in @last_kept + 1..@decided + 1 { is_in_pause(rank, trail.history) }
}

pub fn Pauses.new(radius: Distance, min_positions: PauseSize) -> Pauses {
  Pauses { radius, min_positions }
}

// Decides as many of the trail's positions as it can, and returns the ranks of those that it
// keeps. If `is_closing`, it decides them all, and keeps the last.
pub fn Pauses.sift(
  edit self,
  edit trail: Trail,
  landmarks: Landmarks,
  is_closing: Bool,
) -> List<Rank> {
  proved require trail.end() > 0 and @fit(trail)
  claim trail.history == old trail.history and trail.first == old trail.first
  claim @fit(trail) and leads(result, old @last_kept, @last_kept)
  claim every rank in old @last_kept + 1..@last_kept {
    result.has(rank) or is_in_pause(rank, trail.history)
  }

  claim if is_closing { @last_kept == trail.end() - 1 }

  started = @start
  var kept = List<Rank>()
  while not is_closing or @decided < trail.end() - 1 {
    decreases trail.end() - @start
    invariant trail.history == old trail.history and trail.first == old trail.first
    invariant trail.first <= @last_kept <= @decided < trail.end()
    invariant trail.first <= @start <= @end <= trail.end()
    invariant @decided == @last_kept or @decided < trail.end() - 1
    invariant is_closing or @start < trail.end()
    invariant leads(kept, old @last_kept, @last_kept) and @is_true_to(trail)
    invariant every rank in old @last_kept + 1..@decided + 1 {
      kept.has(rank) or is_in_pause(rank, trail.history)
    }

    @extend_run(trail, is_closing)
    if @end == trail.end() and not is_closing { break }

    if @end - @start >= @min_positions {
      prove is_pause(Run { first: @start, last: @end - 1 }, trail.history)
      prove every rank in @start..@end { is_in_pause(rank, trail.history) }
      for rank in @decided + 1..@end { trail.set_role(rank, :scribble) }
      for rank in @collapse(trail, landmarks) {
        trail.set_role(rank, :standing)
        kept.push(rank)
      }

      @decided = @end - 1
      @start = @end - @min_positions
    } else if @start > @decided {
      kept.push(@start)
      @decided = @start
    }

    @start += 1
    @end = @start
    if kept.last() is some(rank) { @last_kept = rank }
  }

  // A pause can go on after a monument, so the runs that may have reached it get another turn.
  if is_closing {
    @start = max(min(started, @decided), @decided + 2 - @min_positions)
    @end = @start
  }

  kept
}

// Takes the run as far as it goes, unless it's sure to fall short of a pause.
fn Pauses.extend_run(edit self, trail: Trail, is_closing: Bool) {
  proved require @fit(trail) and trail.end() > 0
  claim @fit(trail) and identical(self, Pauses { ..old self, end: @end, strays: @strays })
  claim is_closing or @end == trail.end() or @start + 1 < trail.end()

  if is_closing and trail.end() - @start < @min_positions { return }

  // Each position of a long stop gets a turn as the anchor, so one that fails has to fail at once.
  // What's too far from it is likely to be the same as for an earlier anchor, or else the newest.
  anchor = trail.point(@start)
  needed = @start + min(@min_positions, trail.end() - @start)
  if @strays.any(
    stray => @end <= stray < needed and not trail.point(stray).is_near(anchor, @radius)
  ) {
    return
  }

  for rank in reverse @end..needed {
    if not trail.point(rank).is_near(anchor, @radius) {
      start = @start
      @strays.retain(stray => stray > start)
      @strays.push(rank)
      return
    }
  }

  @end = max(@end, needed)
  while @end < trail.end() and trail.point(@end).is_near(anchor, @radius) {
    invariant @is_true_to(trail)

    @end += 1
  }
}

// Returns the positions that are left of the pause. Only a landmark can make that more than one.
fn Pauses.collapse(self, trail: Trail, landmarks: Landmarks) -> List<Rank> {
  proved require @fit(trail) and @end - @start >= @min_positions
  claim leads(result, @last_kept, result.last() else @last_kept)
  claim every rank in result { @decided < rank < @end }
  claim if @end == trail.end() { result.last() == @end - 1 }

  // If the pause ends at a monument, or at the end of the walk, that position stands for it.
  first = @decided + 1
  if @end == trail.end() {
    return pull_tight(trail, landmarks, @last_kept, first, @end - 1) + [@end - 1]
  }

  // If it carries on from a monument, the walk's start or another pause, what was kept of that
  // stands for this too, for as long as it's near.
  var rest = first
  if @start < first {
    while rest < @end and trail.point(rest).is_near(trail.point(@last_kept), @radius) { rest += 1 }
    if rest == @end { return pull_tight(trail, landmarks, @last_kept, first, @end) }
  }

  middle = rest + find_middle(trail.path(rest, @end - 1))
  pull_tight(trail, landmarks, @last_kept, first, middle)
    + [middle]
    + pull_tight(trail, landmarks, middle, middle + 1, @end)
}

// Returns the index of the point that's nearest to their mean.
fn find_middle(points: [Point]) -> Size {
  proved require points.size > 0
  claim result < points.size

  var x = i128(0), y = i128(0)
  for point in points { (x, y) = (x + point.x, y + point.y) }

  mean = Point { x: Int(x / points.size), y: Int(y / points.size) }
  points.find_min_by(point => point.squared_distance(mean)) else panic("a pause isn't empty")
}

// Think of a string that runs from `from`, through start..to, and on to `to`. This pulls it tight,
// and returns the positions in between that are still needed to take it around the landmarks.
fn pull_tight(trail: Trail, landmarks: Landmarks, from: Rank, start: Rank, to: Rank) -> List<Rank> {
  proved require trail.first <= from < start <= to < trail.end()
  claim every i, rank in result {
    start <= rank < to and every j in 0..i { result[j] < rank }
  }

  var string: List<Rank> = [from]
  for next in start..to + 1 {
    invariant string.first() == from and (next == start or string.size >= 2)
    invariant every i in 1..string.size {
      start <= string[i] < next and every j in 0..i { string[j] < string[i] }
    }

    while string is [.., before, corner] and landmarks.allow_shortcut([
      trail.point(before),
      trail.point(corner),
      trail.point(next),
    ]) {
      string.pop()
    }

    string.push(next)
  }

  string[1..string.size - 1]
}
