// Side trips that are written out by hand, at the C caller's defaults, where a pause is wider than
// a retracing's two ways. A walk from a ticket or from the field belongs here.

import ../walks { defaults, paced, reports, simplify, vertex_numbers, vertices }

// A border along the x axis, which the surveyor leaves at (0, 0) and comes back to there.
fn off_border(trip: [(Int, Int)]) -> List<(Int, Int)> {
  [(-50000, 0), (0, 0)] + trip + [(0, 0), (50000, 0)]
}

// The way out stops 1.4 m short of a right angle, and the way back doesn't.
fn stop_before_bend(stem: Int, leg: Int) -> List<(Int, Int)> {
  off_border(
    List.filled(8, (0, stem - 1400))
      + [(0, stem), (2000, stem), (leg, stem), (2000, stem), (0, stem)]
  )
}

test "a stop near a bend doesn't cost a long retracing its end" {
  route = stop_before_bend(50000, 10000)
  (walked, tip) = each((route, 12), (route.reversed(), 4))
  segments = simplify(defaults, walked)
  expect vertex_numbers(segments).has(tip)
  expect reports(segments).size > 0 and reports(segments).all(it => it.0 == :pause)
}

test "a stop near a bend doesn't keep a short side trip on the map" {
  route = stop_before_bend(10000, 8000)
  segments = simplify(defaults, route)
  expect vertex_numbers(segments) == [0, 16]
  expect reports(segments) == [(:retracing, 1, 1), (:pause, 2, 10), (:retracing, 11, 14)]
  expect vertex_numbers(simplify(defaults, route.reversed())) == [0, 16]
}

// The walk gives one segment in either direction, with only its corners or a position every meter.
fn expect_removed(trip: [(Int, Int)]) {
  route = paced(off_border(trip), each(1_000_000, 1000))
  segments = simplify(defaults, if each(true, false) { route } else { route.reversed() })
  expect segments.size == 1
  expect reports(segments).size > 0 and reports(segments).all(it => it.0 == :retracing)
}

test "a short side trip goes though it forks" {
  expect_removed([(0, 12000), (11000, 4000), (0, 12000), (-5000, 12000), (0, 12000)])
}

test "a short side trip goes though another left from the same place" {
  expect_removed([(0, 12000), (10000, 6000), (0, 12000), (0, 0), (0, -8000)])
}

test "a fork goes though its first branch took the start of the second with it" {
  stem = (0, 6800)
  fork = (0, 8000)
  second = [(500, 7600), (1000, 7200), (1500, 6800), (5000, 4000)]
  expect_removed([stem, fork, (-5000, 8000), fork] + second + [fork, stem])
}

test "a fork goes though its first branch is too long or too shallow to go by itself" {
  fork = (-3000, 10000)
  tip = each((12000, 5000), (-1200, 10000))
  expect_removed([fork, tip, fork, (-8000, 10000), fork])
}

test "a long branch stays if the stem is long too" {
  fork = (0, 50000)
  tip = (15500, 50000)
  route = paced(off_border([fork, tip, fork, (-5000, 50000), fork]), each(1_000_000, 1000))
  expect vertices(simplify(defaults, route)).has(tip)
}

test "a fork stays if two of its branches are long from the fork" {
  fork = (0, 14000)
  segments = simplify(defaults, off_border([fork, (13000, 4000), fork, (-13000, 4000), fork]))
  expect vertex_numbers(segments) == [0, 1, 2, 3, 4, 5, 6, 7, 8] and reports(segments).is_empty()
}

test "a landmark keeps a fork's stem and the branch that holds it, but not the other" {
  route = off_border([(0, 8000), (5000, 8000), (0, 8400), (-5000, 8400), (0, 8400)])
  free = simplify(defaults, route)
  expect vertex_numbers(free) == [0, 8] and reports(free) == [(:retracing, 1, 6)]

  held = simplify(defaults, route, landmarks: [(1000, 8100)])
  expect vertex_numbers(held) == [0, 1, 2, 3, 6, 7, 8] and reports(held) == [(:retracing, 4, 5)]
}

test "a few steps back near its tip can cost a long retracing its end" {
  segments = simplify(defaults, off_border([(0, 100000), (0, 88000), (0, 91000)]))
  expect vertex_numbers(segments) == [0, 1, 4, 5, 6] and reports(segments) == [(:retracing, 2, 2)]
}

test "a short side trip stays if the surveyor then goes back along the border" {
  route = paced([(-50000, 0), (0, 0), (0, 5000), (0, 0), (-30000, 0), (50000, 0)], 1000)
  segments = simplify(defaults, route)
  expect vertex_numbers(segments) == [0, 50, 55, 60, 90, 170] and reports(segments).is_empty()
}

fn straight_trip(depth: Int) -> List<(Int, Int)> {
  paced([(0, 0), (20000, 0), (20000, depth), (20000, 0), (40000, 0)], 1000)
}

test "a side trip that's only just short goes" {
  var route = straight_trip(15000)
  route[35] = (20000, each(15000, 14999))
  segments = simplify(defaults, route)
  expect vertex_numbers(segments) == [0, 70] and reports(segments) == [(:retracing, 21, 49)]
}

test "a side trip that's only just long stays" {
  segments = simplify(defaults, straight_trip(each(15001, 16000)))
  expect vertex_numbers(segments) == [0, 20, 36, 52, 72] and reports(segments).is_empty()
}

test "a stop that hides the tip doesn't make a long side trip short" {
  segments = simplify(defaults, off_border(List.filled(8, (0, 14600)) + [(0, 16000)]))
  expect vertices(segments).has((0, 14600)) and reports(segments).all(it => it.0 == :pause)
}

test "a stop that hides the junction doesn't make a long side trip short" {
  way_out = paced([(-50000, 0), (0, 0)], 1000) + List.filled(8, (0, 900)) + [(0, 15500)]
  segments = simplify(defaults, way_out + paced([(0, 0), (50000, 0)], 1000))
  expect vertices(segments).has((0, 15500)) and reports(segments).all(it => it.0 == :pause)
}

const long_trip: List<(Int, Int)> = off_border([(0, 90000), (0, 100000), (0, 90000)])

test "a finish on the way out doesn't cost a long retracing its end" {
  segments = simplify(defaults, long_trip, finishes: [2])
  expect vertex_numbers(segments) == [0, 1, 2, 3, 5, 6] and reports(segments).is_empty()

  by_meters = simplify(defaults, paced(long_trip, 1000), finishes: [140])
  expect vertex_numbers(by_meters).has(150) and reports(by_meters).is_empty()
}

test "a finish a few readings into a stop doesn't cost a long retracing its end" {
  stop = [(0, 90000), (100, 90000), (200, 90600), (0, 89700)] + List.filled(8, (0, 89400))
  way_back = paced([(0, 92100), (0, 86100)], 1200)
  segments = simplify(defaults, off_border(stop + [(0, 100000)] + way_back), finishes: [5])
  expect vertex_numbers(segments).has(14) and reports(segments).all(it => it.0 == :pause)
}

test "a short side trip from a finish still goes" {
  segments = simplify(defaults, off_border([(0, 8000)]), finishes: [1])
  expect vertex_numbers(segments) == [0, 1, 4] and reports(segments) == [(:retracing, 2, 2)]
}

test "a finish on the way out of a short side trip keeps only what it settled" {
  segments = simplify(defaults, off_border([(0, 5000), (0, 12000), (0, 5000)]), finishes: [2])
  expect vertex_numbers(segments) == [0, 1, 2, 5, 6] and reports(segments) == [(:retracing, 3, 3)]
}

test "a finish on the way back judges by what has been walked so far" {
  segments = simplify(defaults, long_trip[..5])
  expect vertex_numbers(segments) == [0, 1, 4] and reports(segments) == [(:retracing, 2, 3)]
}

test "a finish on the way back keeps the tip only from beyond the retrace length" {
  way_out: List<(Int, Int)> = [(-50000, 0), (0, 0), (0, 100000)]
  within = simplify(defaults, way_out + [(0, 85000)])
  expect vertex_numbers(within) == [0, 1, 3] and reports(within) == [(:retracing, 2, 2)]

  beyond = simplify(defaults, way_out + [(0, 84999)])
  expect vertex_numbers(beyond) == [0, 1, 2, 3] and reports(beyond).is_empty()
}

test "a monument on the way out still ends a long retracing" {
  segments = simplify(defaults, long_trip, monuments: [2], finishes: [each(1, 2)])
  expect vertex_numbers(segments) == [0, 1, 2, 5, 6] and reports(segments) == [(:retracing, 3, 3)]
}
