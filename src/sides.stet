// Decides whether a shortcut, straight from a path's first point to its last, moves a landmark.
//
// The path and its shortcut make a closed loop, and a landmark has changed sides if that loop winds
// around it. Being exactly on the line counts as a third side.

import ./grid { Bounds, Point, cross }
import ./meaning { is_unmoved, lies_on, net_passes, passes, touches, turn }

part proofs/sides

// The stretches only save time, and there needn't be any.
pub fn keeps_side(path: [Point], stretches: [Stretch], landmark: Point) -> Bool {
  require path.size >= 2
  proved require are_stretches_of(stretches, path)
  claim result == is_unmoved(landmark, path)

  (first, last) = (path[0], path[path.size - 1])
  var total = 0, from = 0
  while from < path.size - 1 {
    invariant total == net_passes(path[..from + 1], landmark)
    invariant every k in 1..from + 1 { not lies_on(landmark, path[k - 1], path[k]) }

    // A stretch that's clear of the landmark passes it just as a straight step would.
    var to = from + 1
    if from % spacing == 0
        and stretches.get(from / spacing) is some(stretch)
        and not stretch.envelope.has(landmark) {
      to = stretch.last
      proof clear_stretch_is_straight(stretch.envelope, path, from, to, landmark)
    }

    if is_on(path[from], path[to], landmark) { return is_on(first, last, landmark) }
    total += crossing(path[from], path[to], landmark)
    from = to
  }

  not is_on(first, last, landmark) and total == crossing(first, last, landmark)
}

// A part of a path. One begins at every `spacing` points, and ends at the point `last`.
pub type Stretch { last: Size, envelope: Envelope }

const spacing = 16

pub spec fn are_stretches_of(stretches: [Stretch], path: [Point]) -> Bool {
  every i, stretch in stretches {
    i * spacing < stretch.last < path.size
      and every k in i * spacing..stretch.last + 1 { stretch.envelope.has(path[k]) }
  }
}

// Their lengths go like the marks on a ruler, 1, 2, 1, 4, 1, 2, 1, 8, ... spacings, so a few of
// them lead from anywhere to anywhere else.
pub fn find_stretches(path: [Point]) -> List<Stretch> {
  claim are_stretches_of(result, path)

  var stretches = List<Stretch>()
  for i in 0..(path.size - 1) / spacing {
    var length = 1
    while length <= i and i % (2 * length) == 0 { length *= 2 }
    last = min((i + length) * spacing, path.size - 1)
    stretches.push(Stretch { last, envelope: Envelope.around(path[i * spacing..last + 1]) })
  }

  stretches
}

fn is_on(a: Point, b: Point, landmark: Point) -> Bool {
  claim result == lies_on(landmark, a, b)

  Bounds.at(a).union(Bounds.at(b)).has(landmark) and cross(a, b, landmark) == 0
}

// 1 if the step from a to b passes east of the landmark going north, -1 going south, or else 0.
fn crossing(a: Point, b: Point, landmark: Point) -> Int {
  claim result == passes(a, b, landmark)

  if a.y <= landmark.y < b.y and cross(a, b, landmark) > 0 { return 1 }
  if b.y <= landmark.y < a.y and cross(a, b, landmark) < 0 { return -1 }
  0
}

// A convex region that holds a path and its shortcut, so that no landmark outside it can move. It's
// the part of the path's bounds that's between two lines parallel to the shortcut.
pub type Envelope {
  pub readonly bounds: Bounds,
  first: Point,
  last: Point,
  right: i128,
  left: i128,
}

pub fn Envelope.around(path: [Point]) -> Envelope {
  require path.size >= 2
  claim every point in path { result.has(point) }

  (first, last) = (path[0], path[path.size - 1])
  var bounds = Bounds.at(first), right = i128(0), left = i128(0)
  for point in path {
    offset = cross(first, last, point)
    bounds = bounds.union(Bounds.at(point))
    right = min(right, offset)
    left = max(left, offset)
  }

  Envelope { bounds, first, last, right, left }
}

pub fn Envelope.has(self, point: Point) -> Bool {
  @bounds.has(point) and @right <= cross(@first, @last, point) <= @left
}
