// Why the test for being near a segment is right.

part of grid

// The nearest point of a segment is one of its ends, or the foot of the perpendicular.
proof fn nearest_point_is_within(limit: Leeway, p: Point, a: Point, b: Point) {
  spec part = dot(a, b, p)
  spec whole = dot(a, b, b)
  spec area = cross(a, b, p)

  claim if p.is_near(a, limit) { is_within(limit, p, a, b) } by {
    prove is_within_at(limit, p, a, b, Fraction { part: 0, whole: 1 })
  }

  claim if p.is_near(b, limit) { is_within(limit, p, a, b) } by {
    prove is_within_at(limit, p, a, b, Fraction { part: 1, whole: 1 })
  }

  claim if part > 0 and dot(b, a, p) > 0 and area * area <= limit * limit * whole {
    is_within(limit, p, a, b)
  } by {
    foot_is_within(limit, p, a, b, Fraction { part, whole }, area)
  }
}

proof fn foot_is_within(limit: Int, p: Point, a: Point, b: Point, along: Fraction, area: Int) {
  require along.part == dot(a, b, p), along.whole == dot(a, b, b), area == cross(a, b, p)
  require 0 < along.part < along.whole, area * area <= limit * limit * along.whole
  claim is_within_at(limit, p, a, b, along)

  spec dx = along.whole * (p.x - a.x) - along.part * (b.x - a.x)
  spec dy = along.whole * (p.y - a.y) - along.part * (b.y - a.y)

  // The way from the foot to p is the segment, turned by a right angle and scaled by the area.
  prove dx == area * (a.y - b.y) and dy == area * (b.x - a.x)
  scaled_length(dx, dy, area, a.y - b.y, b.x - a.x, along.whole)
}

proof fn scaled_length(dx: Int, dy: Int, scale: Int, x: Int, y: Int, squared: Int) {
  require dx == scale * x, dy == scale * y, squared == x * x + y * y
  claim dx * dx + dy * dy == scale * scale * squared
}
