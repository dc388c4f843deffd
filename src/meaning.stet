// What "within the tolerance" and "on the same side" mean in the claims. This calls none of the
// code that it judges, and its arithmetic is exact.

import ./grid { Point }

// Whether some point of the segment from a to b is at most `limit` from p.
pub spec fn is_within(limit: Int, p: Point, a: Point, b: Point) -> Bool {
  any along: Fraction { is_within_at(limit, p, a, b, along) }
}

pub spec data Fraction { part: Int, whole: Int }

// The same, for the point that's some fraction of the way along.
pub spec fn is_within_at(limit: Int, p: Point, a: Point, b: Point, along: Fraction) -> Bool {
  Fraction { part, whole } = along
  dx = whole * (p.x - a.x) - part * (b.x - a.x)
  dy = whole * (p.y - a.y) - part * (b.y - a.y)
  0 <= part <= whole and whole > 0 and dx * dx + dy * dy <= limit * limit * whole * whole
}

// Whether a landmark is on the same side of a path and of its shortcut. Either both touch it, or
// neither does and the loop that they make doesn't wind around it.
pub spec fn is_unmoved(landmark: Point, path: [Point]) -> Bool {
  if path.size < 2 { return true }
  (first, last) = (path[0], path[path.size - 1])
  if touches(path, landmark) { return lies_on(landmark, first, last) }
  not lies_on(landmark, first, last) and net_passes(path, landmark) == passes(first, last, landmark)
}

pub spec fn touches(path: [Point], p: Point) -> Bool {
  any i in 1..path.size { lies_on(p, path[i - 1], path[i]) }
}

pub spec fn lies_on(p: Point, a: Point, b: Point) -> Bool {
  turn(p, a, b) == 0
    and min(a.x, b.x) <= p.x <= max(a.x, b.x)
    and min(a.y, b.y) <= p.y <= max(a.y, b.y)
}

// How many more times the path passes due east of p going north than going south.
pub spec fn net_passes(path: [Point], p: Point) -> Int {
  if path.size < 2 { return 0 }
  net_passes(path[..path.size - 1], p) + passes(path[path.size - 2], path[path.size - 1], p)
}

pub spec fn passes(a: Point, b: Point, p: Point) -> Int {
  if a.y <= p.y < b.y and turn(p, a, b) > 0 { return 1 }
  if b.y <= p.y < a.y and turn(p, a, b) < 0 { return -1 }
  0
}

// Positive if someone at p turns left to follow a step from a to b, and negative if right.
pub spec fn turn(p: Point, a: Point, b: Point) -> Int {
  (a.x - p.x) * (b.y - p.y) - (a.y - p.y) * (b.x - p.x)
}
