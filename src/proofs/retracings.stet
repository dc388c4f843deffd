// What's always true of the steps and the zip, and why a zip that's removed is a retracing.

part of retracings

spec fn Retracings.steps_fit(self, trail: Trail) -> Bool {
  every i, step in @steps {
    trail.first <= step.first <= step.rank <= step.last < trail.end()
      and step.first <= step.junction <= step.last <= @last_given()
      and every j in 0..i { @steps[j].last < step.first }
  }
    and every to in 1..@steps.size {
      goes_along(@steps[to].through_pause, @steps[to - 1].leg_to(@steps[to]))
    }
}

// Whether the positions are all in the run, in order.
spec fn goes_along(path: [Rank], run: Run) -> Bool {
  every rank in path { run.has(rank) } and every at in 1..path.size { path[at - 1] < path[at] }
}

spec fn Way.is_on(self, trail: Trail) -> Bool {
  trail.has(@from) and trail.has(@to) and every rank in @through_pause { trail.has(rank) }
}

// Whether the line between some two positions of the run is at most `limit` from a point.
spec fn goes_by(run: Run, point: Point, limit: Int, history: History) -> Bool {
  any part: Run { is_part_within(part, run, point, limit, history) }
}

spec fn is_part_within(part: Run, run: Run, point: Point, limit: Int, history: History) -> Bool {
  0 <= run.first <= part.first < part.last <= run.last < history.points.size
    and is_within(limit, point, history.points[part.first], history.points[part.last])
}

spec fn Retracings.zip_fits(self) -> Bool {
  Zip { first, tip, bend, foot, last, scope } = @zip
  @settled < min(tip, max(@steps.size, 1))
    and (scope is :whole or @settled <= first)
    and first <= tip <= last
    and first <= bend <= last
    and first <= foot <= last
    and (last < @steps.size or first == last == @settled + 1)
}

// Whether there's also a step after the tip.
spec fn Retracings.can_zip(self, trail: Trail) -> Bool {
  @fit(trail) and @zip.tip < @steps.size - 1
}

// Each turn of the search makes this smaller.
spec fn Retracings.work_left(self) -> (Int, Int, Int, Int) {
  Zip { first, tip, last, scope, .. } = @zip
  (@steps.size, @steps.size - tip, 2 - Int(scope), @steps.size - (last - first))
}

spec fn Step.run(self) -> Run { Run { first: @first, last: @last } }

spec fn Step.is_true_to(self, history: History) -> Bool {
  is_short(@run(), @rank, history)
    and @point == history.points[@rank]
    and every rank in @first..@last + 1 {
      is_in_pause(rank, history) or @surrounds(history.points[rank])
    }
}

// Whether a point is within the step's outline.
spec fn Step.surrounds(self, point: Point) -> Bool {
  opaque
  surround(@covers + [@point], point)
}

// Whether it covers all that the other does.
spec fn Step.holds(self, other: Step) -> Bool {
  every point: Point {
    if other.surrounds(point) { @surrounds(point) }
  }
}

// The leg that was really walked between two steps.
spec fn Step.leg_to(self, next: Step) -> Run { Run { first: @last, last: next.first } }

// That needn't hold among the settled steps, since some of those may have been forgotten.
spec fn Retracings.has_legs(self, history: History) -> Bool {
  every to in @settled + 1..@steps.size { is_leg(@steps[to - 1].leg_to(@steps[to]), history) }
}

// The positions between the zip's neighbors.
spec fn Retracings.zipped(self) -> Run {
  Run {
    first: (@steps.get(max(@zip.first - 1, @settled))?.last else 0) + 1,
    last: (@steps.get(min(@zip.last + 1, @steps.size - 1))?.first else 0) - 1,
  }
}

spec fn Retracings.is_next_to_zip(self, index: Int) -> Bool {
  (before, after) = @zip_neighbors()
  (index == before and before < @zip.first) or (index == after and after > @zip.last)
}

// Whether a step was passed on the zip's other way too. That isn't needed of a zip over the whole
// way out, which removes nothing.
spec fn Retracings.is_matched(self, index: Int, history: History) -> Bool {
  @is_checking() or is_passed_twice(@steps[index].rank, @zipped(), @steps[@zip.tip].rank, history)
}

spec fn Retracings.zip_is_matched(self, history: History) -> Bool {
  Zip { first, tip, last, .. } = @zip
  first == last
    or (1 <= tip < @steps.size - 1
      and first < last < @steps.size
      and every i in first..last + 1 { i == tip or @is_matched(i, history) })
}

// Whether the way that leads to step `to` is on the other side of the tip from a step, and is
// between the zip's neighbors.
spec fn Retracings.is_across(self, index: Int, to: Int) -> Bool {
  (before, after) = @zip_neighbors()
  (0 <= index < @zip.tip < to <= after) or (before < to <= @zip.tip < index < @steps.size)
}

// Whether the zip is short and deep from a step of its own.
spec fn Retracings.is_trip_from(self, foot: Int) -> Bool {
  (before, after) = @zip_neighbors()
  @zip.first <= foot <= @zip.last
    and not are_near(@width, @steps[foot].point, @steps[@zip.tip].point)
    and every i in before + 1..after { @steps[i].is_near(@steps[foot].point, @length) }
}

// Whether it takes the tip, and only steps that have been matched.
spec fn Retracings.can_cut(self, cut: Cut) -> Bool {
  (before, after) = @zip_neighbors()
  before <= cut.before < @zip.tip < cut.after <= after
    and cut.before <= cut.foot <= cut.after
    and cut.foot != @zip.tip
    and @is_trip_from(cut.foot)
}

// The indexes of the steps that become one. The foot can be one of the two ends.
spec fn Cut.start(self) -> Int { min(@before + 1, @foot) }
spec fn Cut.end(self) -> Int { max(@after - 1, @foot) + 1 }

// Whether a step is the cut's foot, and stands for all that it cuts.
spec fn Step.is_merger_of(self, steps: [Step], cut: Cut) -> Bool {
  @rank == steps[cut.foot].rank
    and @point == steps[cut.foot].point
    and @first == steps[cut.start()].first
    and @through_pause == steps[cut.start()].through_pause
    and @last == steps[cut.end() - 1].last
    and @first <= @junction <= @last
    and every i in cut.start()..cut.end() { @holds(steps[i]) }
}

// The foot can be one of the neighbors, and the trip then takes it in too.
spec fn Retracings.trip(self, index: Int) -> Trip {
  foot = @steps[index]
  run = Run { first: min(@zipped().first, foot.first), last: max(@zipped().last, foot.last) }
  Trip { run, tip: @steps[@zip.tip].rank, foot: foot.rank }
}

// A step that's beside part of a leg across the tip has been passed twice.
proof fn beside_is_matched(retracings: Retracings, trail: Trail, index: Int, to: Int) {
  spec steps = retracings.steps
  spec leg = steps[to - 1].leg_to(steps[to])

  require retracings.can_zip(trail), retracings.are_true_to(trail.history)
  require retracings.is_across(index, to)

  claim if goes_by(leg, steps[index].point, retracings.width, trail.history) {
    retracings.is_matched(index, trail.history)
  }
}

// So has one that's near a position across the tip, since some leg ends there.
proof fn near_is_matched(retracings: Retracings, trail: Trail, index: Int, other: Int) {
  spec rank = retracings.steps[index].rank
  spec tip = retracings.steps[retracings.zip.tip].rank
  spec points = trail.history.points

  require retracings.can_zip(trail), retracings.are_true_to(trail.history)
  require 0 <= index < retracings.steps.size
  require retracings.is_checking() or retracings.zipped().has(other)
  require rank < tip <= other or other <= tip < rank
  require are_near(retracings.width, points[rank], points[other])

  claim retracings.is_matched(index, trail.history)

  leg = if rank < tip {
    Run { first: other, last: other + 1 }
  } else {
    Run { first: other - 1, last: other }
  }

  if not retracings.is_checking() {
    ends_are_within(retracings.width, points[rank], points[leg.first], points[leg.last])
    prove is_beside(rank, leg, trail.history)
  }
}

proof fn matches_stay(was: Run, now: Run, tip: Int, history: History) {
  require now.first <= was.first, was.last <= now.last
  claim every rank: Int {
    if is_passed_twice(rank, was, tip, history) { is_passed_twice(rank, now, tip, history) }
  }
}

proof fn ends_are_within(limit: Int, p: Point, a: Point, b: Point) {
  claim if are_near(limit, p, a) { is_within(limit, p, a, b) } by {
    prove is_within_at(limit, p, a, b, Fraction { part: 0, whole: 1 })
  }

  claim if are_near(limit, p, b) { is_within(limit, p, a, b) } by {
    prove is_within_at(limit, p, a, b, Fraction { part: 1, whole: 1 })
  }
}

proof fn cut_is_retraced(retracings: Retracings, trail: Trail, cut: Cut) {
  require retracings.can_zip(trail), retracings.are_true_to(trail.history)
  require retracings.can_cut(cut), not retracings.is_checking()

  claim is_retracing(retracings.trip(cut.foot), trail.history)
  claim every i in cut.before + 1..cut.after {
    is_retraced(retracings.steps[i].rank, trail.history)
  }

  trip_is_short(retracings, trail, cut.foot)
}

proof fn trip_is_short(retracings: Retracings, trail: Trail, index: Int) {
  require retracings.can_zip(trail), retracings.are_true_to(trail.history)
  require retracings.is_trip_from(index), not retracings.is_checking()
  claim is_short(retracings.trip(index).run, retracings.trip(index).foot, trail.history)

  Retracings { steps, length, .. } = retracings
  (run, foot, points) = (retracings.trip(index).run, steps[index].point, trail.history.points)
  prove every rank in run.first..run.last + 1 {
    is_in_pause(rank, trail.history) or are_near(length, points[rank], foot)
  } by {
    stood_for(retracings, trail, rank, steps.size - 1)
    if steps.find_where(step => step.first <= rank <= step.last) is some(i) {
      inside_is_near(steps[i], points[rank], foot, length)
    }
  }
}

proof fn inside_is_near(step: Step, point: Point, center: Point, limit: Distance) {
  claim if step.surrounds(point) and step.is_near(center, limit) { are_near(limit, point, center) }
}

// The foot is still true to the walk once it has absorbed the other steps.
proof fn foot_is_true(retracings: Retracings, trail: Trail, cut: Cut, foot: Step) {
  spec steps = retracings.steps

  require retracings.can_zip(trail), retracings.are_true_to(trail.history)
  require retracings.can_cut(cut), not retracings.is_checking()
  require foot.is_merger_of(steps, cut)

  claim foot.is_true_to(trail.history)

  trip_is_short(retracings, trail, cut.foot)
  prove every rank in foot.first..foot.last + 1 {
    is_in_pause(rank, trail.history) or foot.surrounds(trail.history.points[rank])
  } by {
    stood_for(retracings, trail, rank, steps.size - 1)
  }
}

// With the foot in place of the cut, the steps are still in order and joined by the same legs.
proof fn foot_fills_gap(was: Retracings, now: Retracings, trail: Trail, cut: Cut, foot: Step) {
  require was.can_zip(trail), was.has_legs(trail.history)
  require was.settled <= cut.start() <= cut.foot < cut.end() <= was.steps.size
  require was.settled <= cut.before < cut.after < was.steps.size
  require foot.is_merger_of(was.steps, cut), now.settled == was.settled
  require now.steps == was.steps[..cut.start()] + [foot] + was.steps[cut.end()..]

  claim now.last_kept() == was.last_kept() and now.last_given() == was.last_given()
  claim now.steps_fit(trail) and now.has_legs(trail.history)
}

// Only pauses lie between the unsettled steps, so some step stands for any other position.
proof fn stood_for(retracings: Retracings, trail: Trail, rank: Int, upto: Int) {
  spec steps = retracings.steps

  require retracings.are_true_to(trail.history), retracings.settled <= upto < steps.size
  require steps[retracings.settled].first <= rank <= steps[upto].last

  claim is_in_pause(rank, trail.history) or any step in steps { step.first <= rank <= step.last }

  if upto > retracings.settled and rank <= steps[upto - 1].last {
    stood_for(retracings, trail, rank, upto - 1)
  }
}

pub proof fn steps_stay_true(retracings: Retracings, before: History, after: History) {
  require grows_into(before, after), retracings.are_true_to(before)
  claim retracings.are_true_to(after)

  pauses_and_legs_stay(before, after)
}
