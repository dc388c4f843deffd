// Why a segment that passes the test keeps the rules.

part of segment

pub proof fn permitted_is_faithful(
  rules: Rules,
  trail: Trail,
  readings: Readings,
  segment: Segment,
  from: Rank,
  to: Rank,
) {
  require rules.are_for(trail, readings)
  require segment.agrees_with(trail, from, to), trail.has_no_monument_between(from, to)
  require from <= to <= from + 1 or rules.permit(trail, from, to)

  claim is_faithful(segment, readings, trail.history)

  prove every number in segment.from.number + 1..segment.to.number {
    is_accounted_for(number, segment, readings, trail.history)
  } by {
    accounted_for(rules, trail, readings, segment, from, to, number, to)
  }

  prove every landmark in readings.landmarks {
    is_unmoved(landmark, readings.points[segment.from.number..segment.to.number + 1])
  } by {
    wild_moves_nothing(trail.history, readings, landmark, from, to)
  }
}

// All that `is_faithful` asks of one position.
spec fn is_accounted_for(
  number: Int,
  segment: Segment,
  readings: Readings,
  history: History,
) -> Bool {
  Segment { from, to, reports, .. } = segment
  readings.is_monument.get(number) == false
    and 0 <= number < readings.points.size
    and (is_reported(number, reports)
      or (is_within(readings.limits.tolerance, readings.points[number], from.point, to.point)
        and not is_wild(number, readings)))
    and every report in reports {
      if report.first <= number <= report.last {
        is_rightly_reported(report.reason, number, from.point, to.point, readings, history)
      }
    }
}

// This goes back along the trail from `rank`, until it reaches the position or passes it. If it
// passes it, the position is wild.
proof fn accounted_for(
  rules: Rules,
  trail: Trail,
  readings: Readings,
  segment: Segment,
  from: Rank,
  to: Rank,
  number: Int,
  rank: Rank,
) {
  require rules.are_for(trail, readings)
  require segment.agrees_with(trail, from, to), trail.has_no_monument_between(from, to)
  require to == from + 1 or rules.permit(trail, from, to)
  require from < rank <= to, trail.number_at(from) < number < trail.number_at(rank)

  claim is_accounted_for(number, segment, readings, trail.history)

  before = rank - 1
  if number == trail.number_at(before) {
    (point, role) = (trail.history.points[before], trail.role(before))
    prove gives(segment.reports, number, role.reason) and role.is_true_of(before, trail.history)

    // What's kept of a pause is reported too, though it's held to the tolerance.
    if role is :standing {
      within_wider(
        rules.limits.tolerance,
        farthest(:pause, rules.limits),
        point,
        segment.from.point,
        segment.to.point,
      )
    }
  } else if number < trail.number_at(before) {
    accounted_for(rules, trail, readings, segment, from, to, number, before)
  }
}

// A landmark is on the same side of the walk with its wild positions as without them.
proof fn wild_moves_nothing(
  history: History,
  readings: Readings,
  landmark: Point,
  from: Int,
  to: Int,
) {
  spec numbers = history.numbers

  require is_without_wild(history, readings), readings.landmarks.has(landmark)
  require 0 <= from <= to < numbers.size

  claim 0 <= numbers[from] and numbers[from] + (to - from) <= numbers[to] < readings.points.size
  claim to <= from + 1 or to < history.points.size
  claim are_on_one_side(
    landmark,
    readings.points[numbers[from]..numbers[to] + 1],
    history.points[from..to + 1],
  )

  if from < to {
    wild_moves_nothing(history, readings, landmark, from, to - 1)
    shortcut_keeps_side(
      readings.points[numbers[from]..numbers[to] + 1],
      numbers[to - 1] - numbers[from],
      history.points[from..to + 1],
      landmark,
    )
  }
}

// Later positions don't make a segment unfaithful.
pub proof fn stays_faithful(segment: Segment, readings: Readings, before: History, after: History) {
  require is_faithful(segment, readings, before), grows_into(before, after)
  require before.numbers.size == before.points.size, before.numbers.is_prefix_of(after.numbers)
  claim is_faithful(segment, readings, after)

  stays_justified(before, after)
}

proof fn within_wider(limit: Int, wider: Int, p: Point, a: Point, b: Point) {
  require 0 <= limit <= wider, is_within(limit, p, a, b)
  claim is_within(wider, p, a, b)

  prove every along: Fraction {
    if is_within_at(limit, p, a, b, along) { is_within_at(wider, p, a, b, along) }
  }
}
