// The spec's geometry, worked out slowly with angles and floats. It calls none of the library's
// code, and is only accurate for small coordinates.

import math { tau }
import /src/grid { Coordinate, Point }

pub fn points(pairs: [(Coordinate, Coordinate)]) -> List<Point> {
  pairs.map(((x, y)) => Point { x, y })
}

pub const rounding_error = 1e-7

pub fn distance_to_segment(p: Point, a: Point, b: Point) -> F64 {
  (dx, dy, px, py) = (F64(b.x - a.x), F64(b.y - a.y), F64(p.x - a.x), F64(p.y - a.y))
  along = if a == b { 0.0 } else { ((px * dx + py * dy) / (dx * dx + dy * dy)).clamp(0.0, 1.0) }
  (px - along * dx).hypot(py - along * dy)
}

// Two lines between the same ends pass a landmark on the same side if someone who stands there
// turns through the same angle while watching each one being walked.
pub fn is_same_side(one: [Point], other: [Point], landmark: Point) -> Bool {
  match (angle_turned(one, landmark), angle_turned(other, landmark)) {
    (some(a), some(b)) => (a - b).abs() < tau / 2.0
    (none, none) => true
    else => false
  }
}

// Returns none if the line touches the landmark.
fn angle_turned(line: [Point], landmark: Point) -> F64? {
  var angle = 0.0
  for i in 1..line.size {
    (a, b) = (line[i - 1], line[i])
    if distance_to_segment(landmark, a, b) < rounding_error { return none }
    (ax, ay, bx, by) = (a.x - landmark.x, a.y - landmark.y, b.x - landmark.x, b.y - landmark.y)
    angle += F64(ax * by - ay * bx).atan2(F64(ax * bx + ay * by))
  }

  angle
}
