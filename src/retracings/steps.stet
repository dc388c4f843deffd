// The positions that have been kept so far, and how a foot comes to stand for a whole retracing.

part of retracings

// A position that's been kept so far. If it's a foot, it stands for those from `first` to `last`.
type Step {
  rank: Rank,
  point: Point,
  first: Rank,
  last: Rank,
  // The outline of the others that it stands for, so that a long or a wide stretch can't be eaten
  // away a little at a time.
  covers: List<Point> = [],
  // The position where the walk really went through: the step's own, or a foot's junction.
  junction: Rank,
  // If a pause comes just before it, the path through that from the step before.
  through_pause: List<Rank>,
}

fn Step.is_foot(self) -> Bool { @first < @last }

fn Step.absorb(edit self, other: Step) {
  claim @holds(old self) and @holds(other)

  if other.first < @first {
    (@first, @through_pause) = (other.first, other.through_pause)
  }

  @last = max(@last, other.last)
  @covers.push(other.point)
  @covers.extend(other.covers)
}

// Ends a run of `absorb`s.
fn Step.close(edit self, junction: Rank) {
  claim @holds(old self)

  @junction = junction
  keep_corners(edit @covers)
}

// Whether all that it stands for, apart from pauses, is at most `limit` from the center.
fn Step.is_near(self, center: Point, limit: Distance) -> Bool {
  @point.is_near(center, limit) and @covers.all(corner => corner.is_near(center, limit))
}

fn Retracings.add(edit self, trail: Trail, rank: Rank) {
  proved require @fit(trail) and trail.has(rank) and (@steps.is_empty() or rank > @last_given())
  proved require @steps.is_empty()
    or is_leg(Run { first: @last_given(), last: rank }, trail.history)
  proved require @are_true_to(trail.history)
  claim @fit(trail) and @are_true_to(trail.history)

  point = trail.point(rank)
  through_pause = path_through_pause(trail, @steps.last()?.last else rank, rank)
  @steps.push(Step { rank, point, first: rank, last: rank, junction: rank, through_pause })
}

fn Retracings.is_near(self, a: Size, b: Size, limit: Int) -> Bool {
  proved require a < @steps.size and b < @steps.size

  @steps[a].point.is_near(@steps[b].point, limit)
}
