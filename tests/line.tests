import /boundary { Landmark, Walk }
import ./walks { push_all, readings_along, simplify, tiny_settings, vertices, with_tolerance }

const bulge: List<(Int, Int)> = [(0, 0), (50, 10), (100, 0)]

test "a vertex is dropped only if it's within the tolerance" {
  expect vertices(simplify(with_tolerance(10), bulge)) == [(0, 0), (100, 0)]
  expect vertices(simplify(with_tolerance(9), bulge)) == bulge
}

test "a monument is kept, even within the tolerance" {
  segments = simplify(with_tolerance(10), bulge, monuments: [0, 1])
  expect vertices(segments) == bulge
  expect segments.map(it => (it.from.is_monument, it.to.is_monument))
    == [(true, true), (true, false)]
}

test "a landmark keeps a vertex only if it would change sides" {
  expect vertices(simplify(with_tolerance(10), bulge, landmarks: [(50, 5)])) == bulge
  expect simplify(with_tolerance(10), bulge, landmarks: [(50, 11), (50, -1)]).size == 1
}

test "each side of a closed square is one segment, however long it is" {
  side = each(1, 7, 64, 1000)
  route = List.filled_by(side, i => (i, 0))
    + List.filled_by(side, i => (side, i))
    + List.filled_by(side, i => (side - i, side))
    + List.filled_by(side + 1, i => (0, side - i))
  expect vertices(simplify(with_tolerance(0), route))
    == [(0, 0), (side, 0), (side, side), (0, side), (0, 0)]
}

test "segments settle during the walk, and at once at a monument" {
  var walk = Walk.new(with_tolerance(1), []), settled = 0
  for i in 0..20 { settled += walk.push(i * 100, i % 2 * 100, false).size }
  expect settled >= 15
  expect settled + walk.push(2000, 0, true).size == 20
  expect walk.finish().is_empty()
}

// This is the open question in NOTES.md, whose rule has the third segment come by the last push.
test "a segment can be overdue just after the walk comes back to an earlier place" {
  route = [(2, 2), (2, 3), (0, 0), (1, 0), (3, 4), (2, 3), (3, 4), (2, 2), (0, 0)]
  outcome = push_all(tiny_settings([0, 0, 0, 1, 0]), readings_along(route))
  expect vertices(outcome.segments) == route
  expect outcome.came_at[..3] == [5, 5, route.size]
}

test "a monument doesn't undo a shortcut that was already allowed" {
  route = [(0, 0), (10, 0), (20, -1), (30, 1), (40, 0), (40, 50), (40, 100)]
  expect vertices(simplify(with_tolerance(1), route, monuments: [6]))
    == [(0, 0), (40, 0), (40, 100)]
}

test "an empty walk has no line, and a lone monument still appears" {
  expect simplify(with_tolerance(1), []).is_empty()
  segments = simplify(with_tolerance(1), [(3, 4)], monuments: [0])
  expect vertices(segments) == [(3, 4), (3, 4)] and segments[0].to.is_monument
}

test "finishing twice repeats nothing" {
  var walk = Walk.new(with_tolerance(1), [])
  for x in 0..each(1, 2) { _ = walk.push(x, 0, false) }
  expect walk.finish().size == 1
  expect walk.finish().is_empty()
}

test "a finished walk can go on from where it ended" {
  var walk = Walk.new(with_tolerance(1), [])
  for x in 0..3 { _ = walk.push(x, 0, false) }
  expect vertices(walk.finish()) == [(0, 0), (2, 0)]
  for x in 3..6 { _ = walk.push(x, 0, false) }
  expect vertices(walk.finish()) == [(2, 0), (5, 0)]
}

test "a position off the grid is refused, and the walk goes on" {
  var walk = Walk.new(with_tolerance(1), [])
  _ = walk.push(0, 0, false)
  expect walk.push(each(1_000_000_000_001, Int.min_value()), 0, true) fails :position_off_grid
  expect walk.push(5, 5, true).map(it => it.to.number) == [1]
}

test "a bad tolerance or landmark is refused" {
  expect Walk.new(with_tolerance(each(-1, 1_000_001)), []) fails :bad_tolerance
  landmarks = [Landmark { x: 0, y: 0 }, Landmark { x: 0, y: Int.max_value() }]
  expect Walk.new(with_tolerance(1), landmarks) fails :landmark_off_grid(1)
}
