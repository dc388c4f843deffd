// Keeps just the corners of a set of points, which are enough to tell whether they're all near some
// place. So a surveyor can pace one spot all day, and each check stays as quick as the first.

import ./grid { Point, cross }

// Leaves the corners of the points' convex hull, by Graham's scan.
pub fn keep_corners(edit points: List<Point>) {
  pivot = points.min_by(point => (point.x, point.y)) else return
  points.sort_with((a, b) => comes_first(pivot, a, b))

  var corners: List<Point> = [pivot]
  for next in points {
    while corners is [.., before, corner] and is_in_triangle(corner, pivot, before, next) {
      corners.pop()
    }

    corners.push(next)
  }

  points = corners
}

// The order is counterclockwise around the pivot, and outward along each direction.
fn comes_first(pivot: Point, a: Point, b: Point) -> Bool {
  turn = cross(pivot, a, b)
  turn > 0 or (turn == 0 and pivot.squared_distance(a) < pivot.squared_distance(b))
}

// The corners go counterclockwise. If they're in line, the triangle is taken to run from a to c.
fn is_in_triangle(p: Point, a: Point, b: Point, c: Point) -> Bool {
  if cross(a, b, c) <= 0 { return p.is_near_segment(a, c, 0) }
  cross(a, b, p) >= 0 and cross(b, c, p) >= 0 and cross(c, a, p) >= 0
}
