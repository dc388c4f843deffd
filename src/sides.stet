// Decides whether a shortcut, straight from a path's first point to its last, moves a landmark.
//
// The path and its shortcut make a closed loop, and a landmark has changed sides if that loop winds
// around it. Being exactly on the line counts as a third side.

import ./grid { Bounds, Point, cross }
import ./meaning { is_unmoved, lies_on, net_passes, passes, touches, turn }

part proofs/sides

pub fn keeps_side(path: [Point], landmark: Point) -> Bool {
  require path.size >= 2
  claim result == is_unmoved(landmark, path)

  (first, last) = (path[0], path[path.size - 1])
  var total = 0
  for i in 1..path.size {
    invariant total == net_passes(path[..i], landmark)
    invariant every k in 1..i { not lies_on(landmark, path[k - 1], path[k]) }

    if is_on(path[i - 1], path[i], landmark) { return is_on(first, last, landmark) }
    total += crossing(path[i - 1], path[i], landmark)
  }

  not is_on(first, last, landmark) and total == crossing(first, last, landmark)
}

fn is_on(a: Point, b: Point, landmark: Point) -> Bool {
  claim result == lies_on(landmark, a, b)

  Bounds.at(a).union(Bounds.at(b)).has(landmark) and cross(a, b, landmark) == 0
}

// 1 if the step from a to b passes east of the landmark going north, -1 going south, or else 0.
fn crossing(a: Point, b: Point, landmark: Point) -> Int {
  claim result == passes(a, b, landmark)

  if a.y <= landmark.y < b.y and cross(a, b, landmark) > 0 { return 1 }
  if b.y <= landmark.y < a.y and cross(a, b, landmark) < 0 { return -1 }
  0
}

// A convex region that holds a path and its shortcut, so that no landmark outside it can move. It's
// the part of the path's bounds that's between two lines parallel to the shortcut.
pub type Envelope {
  pub readonly bounds: Bounds,
  first: Point,
  last: Point,
  right: i128,
  left: i128,
}

pub fn Envelope.around(path: [Point]) -> Envelope {
  require path.size >= 2
  claim every point in path { result.has(point) }

  (first, last) = (path[0], path[path.size - 1])
  var bounds = Bounds.at(first), right = i128(0), left = i128(0)
  for point in path {
    offset = cross(first, last, point)
    bounds = bounds.union(Bounds.at(point))
    right = min(right, offset)
    left = max(left, offset)
  }

  Envelope { bounds, first, last, right, left }
}

pub fn Envelope.has(self, point: Point) -> Bool {
  @bounds.has(point) and @right <= cross(@first, @last, point) <= @left
}
