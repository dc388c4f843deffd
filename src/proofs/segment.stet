// Why a segment that passes the test keeps the rules.

part of segment

pub proof fn permitted_is_faithful(rules: Rules, trail: Trail, segment: Segment) {
  spec from = segment.from.number
  spec to = segment.to.number

  require rules.limits == trail.history.limits
  require segment.agrees_with(trail), trail.has_no_monument_between(from, to)
  require to == from + 1 or rules.permit(trail, from, to)

  claim is_faithful(segment, trail.history, rules.landmarks.all())

  // What's kept of a pause is reported too, though it's held to the tolerance.
  prove every number in from + 1..to {
    if trail.role(number) is :standing {
      is_within(
        farthest(:pause, rules.limits),
        trail.history.points[number],
        segment.from.point,
        segment.to.point,
      )
    }
  } by {
    within_wider(
      rules.limits.tolerance,
      farthest(:pause, rules.limits),
      trail.history.points[number],
      segment.from.point,
      segment.to.point,
    )
  }
}

proof fn within_wider(limit: Int, wider: Int, p: Point, a: Point, b: Point) {
  require 0 <= limit <= wider, is_within(limit, p, a, b)
  claim is_within(wider, p, a, b)

  prove every along: Fraction {
    if is_within_at(limit, p, a, b, along) { is_within_at(wider, p, a, b, along) }
  }
}
