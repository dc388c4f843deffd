// Geometry on the survey grid. Every test here is exact, so ties have one answer on every machine.

import ./meaning { Fraction, are_near, is_within, is_within_at }

part proofs/grid

// These two limits are what lets a distance be compared exactly in 128 bits. In millimeters they
// are a million kilometers and one kilometer.
export const max_coordinate = 1_000_000_000_000
export const max_distance = 1_000_000

pub type Coordinate = Int where -max_coordinate <= it <= max_coordinate
pub type Distance = Int where 0 <= it <= max_distance

// How far a position may be from a segment, which can be the sum of four distances.
pub type Leeway = Int where 0 <= it <= max_leeway

const max_leeway = 4 * max_distance

// A place on the grid.
pub data Point { x: Coordinate, y: Coordinate }

// Returns none if the place is off the grid.
pub fn point_at(x: Int, y: Int) -> Point? {
  Point { x: try Coordinate.of(x), y: try Coordinate.of(y) }
}

// The cross product: positive if p is to the left of the line from a to b, and 0 if it's in line.
pub fn cross(a: Point, b: Point, p: Point) -> i128 {
  i128(b.x - a.x) * (p.y - a.y) - i128(b.y - a.y) * (p.x - a.x)
}

// The dot product: positive if p is ahead of someone who stands at a and faces b.
fn dot(a: Point, b: Point, p: Point) -> i128 {
  i128(b.x - a.x) * (p.x - a.x) + i128(b.y - a.y) * (p.y - a.y)
}

pub fn Point.squared_distance(self, other: Point) -> i128 { dot(self, other, other) }

pub fn Point.is_near(self, other: Point, limit: Int) -> Bool {
  @squared_distance(other) <= i128(limit) * limit
}

// Whether some part of the segment from a to b is at most `limit` away.
pub fn Point.is_near_segment(self, a: Point, b: Point, limit: Leeway) -> Bool {
  claim if result { is_within(limit, self, a, b) }

  proof nearest_point_is_within(limit, self, a, b)
  if dot(a, b, self) <= 0 { return @is_near(a, limit) }
  if dot(b, a, self) <= 0 { return @is_near(b, limit) }

  // The area is the distance times the segment's length. One that's too large to square is beyond
  // any limit, since no segment is as long as 3 * max_coordinate.
  area = cross(a, b, self).abs()
  area <= 3 * max_coordinate * max_leeway
    and area * area <= i128(limit * limit) * a.squared_distance(b)
}

// These two round, so they're only for guesses that an exact test then checks.
pub fn Point.distance(self, other: Point) -> F64 { F64(@squared_distance(other)).sqrt() }

pub fn Point.distance_to_segment(self, a: Point, b: Point) -> F64 {
  if dot(a, b, self) <= 0 { return @distance(a) }
  if dot(b, a, self) <= 0 { return @distance(b) }
  F64(cross(a, b, self).abs()) / a.distance(b)
}

// A rectangle along the grid's axes, including its edges.
pub data Bounds { low: Point, high: Point }

pub fn Bounds.at(point: Point) -> Bounds { Bounds { low: point, high: point } }

pub fn Bounds.union(self, other: Bounds) -> Bounds {
  Bounds {
    low: Point { x: min(@low.x, other.low.x), y: min(@low.y, other.low.y) },
    high: Point { x: max(@high.x, other.high.x), y: max(@high.y, other.high.y) },
  }
}

pub fn Bounds.has(self, point: Point) -> Bool {
  @low.x <= point.x <= @high.x and @low.y <= point.y <= @high.y
}
