// What's always true of the steps and the zip, and why a zip that's removed is a retracing.

part of retracings

spec fn Retracings.steps_fit(self, trail: Trail) -> Bool {
  every i, step in @steps {
    step.first <= step.number <= step.last <= @last_given()
      and trail.has(step.number)
      and every j in 0..i { @steps[j].last < step.first }
  }
}

spec fn Retracings.zip_fits(self) -> Bool {
  Zip { first, tip, bend, foot, last, .. } = @zip
  1 <= tip
    and first <= tip <= last
    and first <= bend <= last
    and first <= foot <= last
    and (last < @steps.size or first == last == 1)
}

// Whether there's also a step after the tip.
spec fn Retracings.can_zip(self, trail: Trail) -> Bool {
  @fit(trail) and @zip.tip < @steps.size - 1
}

spec fn Step.run(self) -> Run { Run { first: @first, last: @last } }

spec fn Step.is_true_to(self, history: History) -> Bool {
  is_short(@run(), @number, history)
    and @point == history.points[@number]
    and every number in @first..@last + 1 {
      is_in_pause(number, history) or @has(history.points[number])
    }
}

// Whether a point is within the step's outline.
spec fn Step.has(self, point: Point) -> Bool {
  every center: Point {
    every limit: Distance {
      if @is_near(center, limit) { are_near(limit, point, center) }
    }
  }
}

// Whether it covers all that the other does.
spec fn Step.holds(self, other: Step) -> Bool {
  @has(other.point) and every corner in other.covers { @has(corner) }
}

// The leg that was really walked between two steps.
spec fn Step.leg_to(self, next: Step) -> Run { Run { first: @last, last: next.first } }

spec fn Retracings.has_legs(self, history: History) -> Bool {
  every to in 1..@steps.size { is_leg(@steps[to - 1].leg_to(@steps[to]), history) }
}

// The positions that the steps between the zip's neighbors stand for.
spec fn Retracings.zipped(self) -> Run {
  Run {
    first: @steps.get(max(@zip.first, 1))?.first else 0,
    last: @steps.get(min(@zip.last, @steps.size - 2))?.last else 0,
  }
}

spec fn Retracings.zip_is_matched(self, history: History) -> Bool {
  Zip { first, tip, last, .. } = @zip
  first == last
    or (1 <= tip < @steps.size - 1 and first < last < @steps.size and every i in first..last + 1 {
      i == tip or is_passed_twice(@steps[i].number, @zipped(), @steps[tip].number, history)
    })
}

spec fn Retracings.zip_is_short_and_deep(self) -> Bool {
  (before, after) = @zip_neighbors()
  foot = @steps[@zip.foot].point
  not are_near(@width, foot, @steps[@zip.tip].point)
    and every i in before + 1..after { @steps[i].is_near(foot, @length) }
}

// The foot can be one of the neighbors, and the trip then takes it in too.
spec fn Retracings.trip(self) -> Trip {
  foot = @steps[@zip.foot]
  run = Run { first: min(@zipped().first, foot.first), last: max(@zipped().last, foot.last) }
  Trip { run, tip: @steps[@zip.tip].number, foot: foot.number }
}

proof fn zipped_is_retraced(retracings: Retracings, trail: Trail) {
  spec steps = retracings.steps
  spec zip = retracings.zip

  require retracings.can_zip(trail), retracings.are_true_to(trail.history)
  require retracings.zip_is_short_and_deep()

  claim is_retracing(retracings.trip(), trail.history)
  claim every i in max(zip.first, 1)..min(zip.last + 1, steps.size - 1) {
    is_retraced(steps[i].number, trail.history)
  }

  trip_is_short(retracings, trail)
}

proof fn trip_is_short(retracings: Retracings, trail: Trail) {
  require retracings.can_zip(trail), retracings.are_true_to(trail.history)
  require retracings.zip_is_short_and_deep()
  claim is_short(retracings.trip().run, retracings.trip().foot, trail.history)

  Retracings { steps, zip, length, .. } = retracings
  (run, foot, points) = (retracings.trip().run, steps[zip.foot].point, trail.history.points)
  prove every number in run.first..run.last + 1 {
    is_in_pause(number, trail.history) or are_near(length, points[number], foot)
  } by {
    stood_for(retracings, trail, number, steps.size - 1)
  }
}

// The foot is still true to the walk once it has absorbed the other steps.
proof fn foot_is_true(retracings: Retracings, trail: Trail, foot: Step) {
  spec steps = retracings.steps
  spec zip = retracings.zip

  require retracings.can_zip(trail), retracings.are_true_to(trail.history)
  require retracings.zip_is_short_and_deep()
  require foot.number == steps[zip.foot].number, foot.point == steps[zip.foot].point
  require foot.run() == retracings.trip().run, foot.holds(steps[zip.foot])
  require every i in max(zip.first, 1)..min(zip.last + 1, steps.size - 1) { foot.holds(steps[i]) }

  claim foot.is_true_to(trail.history)

  trip_is_short(retracings, trail)
  prove every number in foot.first..foot.last + 1 {
    is_in_pause(number, trail.history) or foot.has(trail.history.points[number])
  } by {
    stood_for(retracings, trail, number, steps.size - 1)
  }
}

// With the foot in place of the zip, the steps are still in order and joined by the same legs.
proof fn foot_fills_gap(was: Retracings, now: Retracings, trail: Trail, foot: Step) {
  spec start = min(max(was.zip.first, 1), was.zip.foot)
  spec end = max(min(was.zip.last, was.steps.size - 2), was.zip.foot) + 1

  require was.can_zip(trail), was.has_legs(trail.history)
  require foot.number == was.steps[was.zip.foot].number
  require foot.first == was.steps[start].first, foot.last == was.steps[end - 1].last
  require now.steps == was.steps[..start] + [foot] + was.steps[end..]

  claim now.last_kept() == was.last_kept() and now.last_given() == was.last_given()
  claim now.steps_fit(trail) and now.has_legs(trail.history)
}

// Only pauses lie between the steps, so some step stands for any other position.
proof fn stood_for(retracings: Retracings, trail: Trail, number: Int, upto: Int) {
  spec steps = retracings.steps

  require retracings.are_true_to(trail.history), 0 <= upto < steps.size
  require steps[0].first <= number <= steps[upto].last

  claim is_in_pause(number, trail.history)
    or any step in steps { step.first <= number <= step.last }

  if upto > 0 and number <= steps[upto - 1].last { stood_for(retracings, trail, number, upto - 1) }
}

pub proof fn steps_stay_true(retracings: Retracings, before: History, after: History) {
  require grows_into(before, after), retracings.are_true_to(before)
  claim retracings.are_true_to(after)

  pauses_and_legs_stay(before, after)
}
