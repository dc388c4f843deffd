// Why a landmark that's outside a path's envelope needn't be compared with its points.

part of sides

pub proof fn outside_is_unmoved(envelope: Envelope, path: [Point], p: Point) {
  require every point in path { envelope.has(point) }
  claim envelope.has(p) or (is_unmoved(p, path) and not touches(path, p))

  // Whichever of the envelope's six sides p is beyond, the path is all on the other side of it.
  (first, last) = (envelope.first, envelope.last)
  if p.x < envelope.bounds.low.x {
    behind_is_unmoved(path, p, 1, 0)
  } else if p.x > envelope.bounds.high.x {
    behind_is_unmoved(path, p, -1, 0)
  } else if p.y < envelope.bounds.low.y {
    behind_is_unmoved(path, p, 0, 1)  // The path is all to the north.
  } else if p.y > envelope.bounds.high.y {
    behind_is_unmoved(path, p, 0, -1)  // The path is all to the south.
  } else if cross(first, last, p) < envelope.right {
    behind_is_unmoved(path, p, first.y - last.y, last.x - first.x)
  } else if cross(first, last, p) > envelope.left {
    behind_is_unmoved(path, p, last.y - first.y, first.x - last.x)
  }
}

proof fn clear_stretch_is_straight(
  envelope: Envelope,
  path: [Point],
  from: Int,
  to: Int,
  p: Point,
) {
  require 0 <= from < to < path.size, not envelope.has(p)
  require every k in from..to + 1 { envelope.has(path[k]) }
  claim not lies_on(p, path[from], path[to])
  claim every k in from + 1..to + 1 { not lies_on(p, path[k - 1], path[k]) }
  claim net_passes(path[..to + 1], p)
    == net_passes(path[..from + 1], p) + passes(path[from], path[to], p)

  outside_is_unmoved(envelope, path[from..to + 1], p)
  passes_add_up(path, from, to, p)
}

proof fn passes_add_up(path: [Point], from: Int, to: Int, p: Point) {
  require 0 <= from <= to < path.size
  claim net_passes(path[..to + 1], p)
    == net_passes(path[..from + 1], p) + net_passes(path[from..to + 1], p)

  if from < to { passes_add_up(path, from, to - 1, p) }
}

// Whether two paths both touch p, or neither does and they pass it alike.
pub spec fn are_on_one_side(p: Point, one: [Point], other: [Point]) -> Bool {
  touches(one, p) == touches(other, p)
    and (touches(one, p) or net_passes(one, p) == net_passes(other, p))
}

// Two paths that agree so far still do if one goes on from `at`, and the other takes its shortcut.
pub proof fn shortcut_keeps_side(long: [Point], at: Int, short: [Point], p: Point) {
  require 0 <= at < long.size - 1, short.size >= 2, is_unmoved(p, long[at..])
  require short[short.size - 2] == long[at], short[short.size - 1] == long[long.size - 1]
  require are_on_one_side(p, long[..at + 1], short[..short.size - 1])
  claim are_on_one_side(p, long, short)

  passes_add_up(long, at, long.size - 1, p)
}

// How far a point is ahead of someone who stands at p and faces along (x, y).
spec fn ahead(point: Point, p: Point, x: Int, y: Int) -> Int {
  x * (point.x - p.x) + y * (point.y - p.y)
}

proof fn behind_is_unmoved(path: [Point], p: Point, x: Int, y: Int) {
  require every point in path { ahead(point, p, x, y) > 0 }
  claim is_unmoved(p, path) and not touches(path, p)

  if path.size >= 2 {
    path_ahead(path, p, x, y)
    step_ahead(path[0], path[path.size - 1], p, x, y)
    prove every i in 1..path.size { not lies_on(p, path[i - 1], path[i]) } by {
      step_ahead(path[i - 1], path[i], p, x, y)
    }
  }
}

// Anything that stays ahead of p passes it only on the side that's faced, so just its ends count.
spec fn passes_ahead(a: Point, b: Point, p: Point, x: Int) -> Int {
  if x > 0 { Int(b.y > p.y) - Int(a.y > p.y) } else { 0 }
}

proof fn path_ahead(path: [Point], p: Point, x: Int, y: Int) {
  require path.size >= 1, every point in path { ahead(point, p, x, y) > 0 }
  claim net_passes(path, p) == passes_ahead(path[0], path[path.size - 1], p, x)

  if path.size >= 2 {
    path_ahead(path[..path.size - 1], p, x, y)
    step_ahead(path[path.size - 2], path[path.size - 1], p, x, y)
  }
}

proof fn step_ahead(a: Point, b: Point, p: Point, x: Int, y: Int) {
  require ahead(a, p, x, y) > 0, ahead(b, p, x, y) > 0
  claim not lies_on(p, a, b)
  claim passes(a, b, p) == passes_ahead(a, b, p, x)

  prove x * turn(p, a, b) == ahead(a, p, x, y) * (b.y - p.y) - ahead(b, p, x, y) * (a.y - p.y)
  prove y * turn(p, a, b) == ahead(b, p, x, y) * (a.x - p.x) - ahead(a, p, x, y) * (b.x - p.x)
}
