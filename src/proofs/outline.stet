// Why no point of a triangle is farther from anywhere than all of its corners.

part of outline

// Whether p is the mean of three points, with these weights.
spec fn is_mean(p: Point, a: Point, b: Point, c: Point, u: Int, v: Int, w: Int) -> Bool {
  u >= 0
    and v >= 0
    and w >= 0
    and u + v + w > 0
    and u * (a.x - p.x) + v * (b.x - p.x) + w * (c.x - p.x) == 0
    and u * (a.y - p.y) + v * (b.y - p.y) + w * (c.y - p.y) == 0
}

// The corners can't all lie toward the center from their mean, and one that doesn't is farther off.
proof fn mean_is_near(
  p: Point,
  a: Point,
  b: Point,
  c: Point,
  u: Int,
  v: Int,
  w: Int,
  center: Point,
) {
  require is_mean(p, a, b, c, u, v, w)
  claim [a, b, c].any(corner => squared_length(p, center) <= squared_length(corner, center))

  spec dx = center.x - p.x
  spec dy = center.y - p.y
  spec toward_a = (a.x - p.x) * dx + (a.y - p.y) * dy
  spec toward_b = (b.x - p.x) * dx + (b.y - p.y) * dy
  spec toward_c = (c.x - p.x) * dx + (c.y - p.y) * dy
  prove u * toward_a + v * toward_b + w * toward_c == 0
  prove toward_a <= 0 or toward_b <= 0 or toward_c <= 0
}

proof fn triangle_surrounds(p: Point, a: Point, b: Point, c: Point) {
  spec u = cross(b, c, p)
  spec v = cross(c, a, p)
  spec w = cross(a, b, p)

  claim if cross(a, b, c) > 0 and u >= 0 and v >= 0 and w >= 0 { surround([a, b, c], p) } by {
    mean_is_surrounded(p, a, b, c, u, v, w)
  }

  claim every along: Fraction {
    if is_within_at(0, p, a, c, along) { surround([a, b, c], p) }
  } by {
    between_is_mean(p, a, b, c, along)
    mean_is_surrounded(p, a, b, c, along.whole - along.part, 0, along.part)
  }
}

proof fn between_is_mean(p: Point, a: Point, b: Point, c: Point, along: Fraction) {
  require is_within_at(0, p, a, c, along)
  claim is_mean(p, a, b, c, along.whole - along.part, 0, along.part)

  no_length(
    along.whole * (p.x - a.x) - along.part * (c.x - a.x),
    along.whole * (p.y - a.y) - along.part * (c.y - a.y),
  )
}

proof fn no_length(dx: Int, dy: Int) {
  require dx * dx + dy * dy <= 0
  claim dx == 0 and dy == 0
}

proof fn mean_is_surrounded(p: Point, a: Point, b: Point, c: Point, u: Int, v: Int, w: Int) {
  require is_mean(p, a, b, c, u, v, w)
  claim every center: Point {
    any corner in [a, b, c] { squared_length(p, center) <= squared_length(corner, center) }
  } by {
    mean_is_near(p, a, b, c, u, v, w, center)
  }
}
