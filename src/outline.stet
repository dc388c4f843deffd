// Keeps just the corners of a set of points, which are enough to tell whether they're all near some
// place. So a surveyor can pace one spot all day, and each check stays as quick as the first.

import ./grid { Point, cross }
import ./meaning { Fraction, is_within, is_within_at, squared_length }

part proofs/outline

// Whether, seen from anywhere, one of the corners is at least as far off as the point.
pub spec fn surround(corners: [Point], point: Point) -> Bool {
  every center: Point {
    any corner in corners {
      squared_length(point, center) <= squared_length(corner, center)
    }
  }
}

// Leaves the corners of the points' convex hull, by Graham's scan.
pub fn keep_corners(edit points: List<Point>) {
  claim every point in old points { surround(points, point) }

  pivot = points.min_by(point => (point.x, point.y)) else return
  points.sort_with((a, b) => comes_first(pivot, a, b))

  var corners: List<Point> = [pivot]
  for at, next in points {
    invariant corners.first() == pivot and every point in points[..at] { surround(corners, point) }

    while corners is [.., before, corner] and is_in_triangle(corner, pivot, before, next) {
      invariant corners.first() == pivot
      invariant every point in points[..at] { surround(corners + [next], point) }

      corners.pop()
    }

    corners.push(next)
  }

  points = corners
}

// The order is counterclockwise around the pivot, and outward along each direction.
fn comes_first(pivot: Point, a: Point, b: Point) -> Bool {
  turn = cross(pivot, a, b)
  turn > 0 or (turn == 0 and pivot.squared_distance(a) < pivot.squared_distance(b))
}

// The corners go counterclockwise. If they're in line, the triangle is taken to run from a to c.
fn is_in_triangle(p: Point, a: Point, b: Point, c: Point) -> Bool {
  claim if result { surround([a, b, c], p) }

  proof triangle_surrounds(p, a, b, c)
  if cross(a, b, c) <= 0 { return p.is_near_segment(a, c, 0) }
  cross(a, b, p) >= 0 and cross(b, c, p) >= 0 and cross(c, a, p) >= 0
}
