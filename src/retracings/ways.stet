// The way from one step to the next, which isn't always the straight line between them.
//
// A pause takes in the walking on either side of its stop, which may turn a corner. So a way is a
// line between its two ends, and also the path through any pause between them.
//
// A foot stands for a whole retracing, and the line to it is a shortcut that nobody walked. So next
// to a foot, a way has to end somewhere else. Matching and measuring choose differently, on
// purpose.

part of retracings

type Way { from: Rank, to: Rank, through_pause: [Rank] }

// The way to a step for matching, which stops where a foot's retracing begins or ends. A match is
// reported as passed twice, so this has only what was really walked.
fn Retracings.walked_way(self, to: Size) -> Way {
  proved require 0 < to < @steps.size

  Way { from: @steps[to - 1].last, to: @steps[to].first, through_pause: @steps[to].through_pause }
}

// The way to a step for measuring, which goes on to a foot's junction. The walked way can stop
// short of that, and the gap would be taken for a place where two ways part. This one may cut a
// corner, which is safe, since it's only used for a guess that's then checked.
fn Retracings.way_between_junctions(self, to: Size) -> Way {
  proved require 0 < to < @steps.size

  Way { ..@walked_way(to), from: @steps[to - 1].junction, to: @steps[to].junction }
}

// Whether some part of the way is at most `limit` from a point. This is exact.
fn Way.passes(self, point: Point, limit: Distance, trail: Trail) -> Bool {
  spec run = Run { first: @from, last: @to }
  proved require @is_on(trail) and @from < @to and goes_along(@through_pause, run)
  claim if result { goes_by(run, point, limit, trail.history) }

  if point.is_near_segment(trail.point(@from), trail.point(@to), limit) { return true }
  for at in 1..@through_pause.size {
    (a, b) = (@through_pause[at - 1], @through_pause[at])
    if point.is_near_segment(trail.point(a), trail.point(b), limit) {
      prove is_part_within(Run { first: a, last: b }, run, point, limit, trail.history)
      return true
    }
  }

  false
}

// How near the way comes to a point. This rounds.
fn Way.distance_to(self, point: Point, trail: Trail) -> F64 {
  proved require @is_on(trail)

  var distance = point.distance_to_segment(trail.point(@from), trail.point(@to))
  for at in 1..@through_pause.size {
    (a, b) = (@through_pause[at - 1], @through_pause[at])
    distance = min(distance, point.distance_to_segment(trail.point(a), trail.point(b)))
  }

  distance
}

// Returns the two ends, and the positions between that got farther from the first than any before.
// That leaves out nearly all of a long stop. If there's no pause between them, it returns nothing.
fn path_through_pause(trail: Trail, from: Rank, to: Rank) -> List<Rank> {
  proved require trail.has(from) and trail.has(to)
  claim goes_along(result, Run { first: from, last: to })

  if to <= from + 1 { return [] }

  var path: List<Rank> = [from], farthest = i128(0)
  for rank in from + 1..to {
    reach = trail.point(rank).squared_distance(trail.point(from))
    if reach > farthest {
      path.push(rank)
      farthest = reach
    }
  }

  path + [to]
}
