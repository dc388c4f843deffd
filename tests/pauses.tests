import random
import /boundary { Settings, Walk }
import ./walks { defaults, reports, simplify, vertex_numbers, vertices, with_tolerance }

const settings = Settings { ..with_tolerance(1), pause_radius: 10, pause_positions: 5 }

// Its middle is (100, 0), and its third position is exactly 10 from its first.
const scribble: List<(Int, Int)> = [(100, 5), (104, 0), (100, -5), (100, 0), (96, 0)]
const start: List<(Int, Int)> = [(0, 0)]

test "a pause on a straight stretch leaves no vertex" {
  segments = simplify(settings, start + scribble + [(200, 0)])
  expect vertices(segments) == [(0, 0), (200, 0)]
  expect reports(segments) == [(:pause, 1, 5)]
}

test "a pause at a corner collapses to its middle" {
  segments = simplify(settings, start + scribble + [(100, 100)])
  expect vertices(segments) == [(0, 0), (100, 0), (100, 100)]
  expect reports(segments) == [(:pause, 1, 3), (:pause, 5, 5)]
}

test "a stop just short of a corner can take the corner" {
  route = [(-50000, 0)] + List.filled(8, (-1400, 0)) + [(0, 0), (0, 50000)]
  segments = simplify(defaults, route)
  expect vertex_numbers(segments) == [0, 1, 10] and reports(segments) == [(:pause, 2, 9)]
}

test "the last step toward a stop doesn't cut its pause short" {
  stop: List<(Int, Int)> = [(100, 0), (100, 3), (100, -3), (98, 0), (104, 5), (104, -4)]
  segments = simplify(settings, start + [(91, 0)] + stop + [(200, 0)])
  expect vertices(segments) == [(0, 0), (200, 0)]
  expect reports(segments) == [(:pause, 1, 7)]
}

test "a stop leaves one vertex at most, however it's reached and left" {
  var rng = random.new(u64(each(0..2000)))
  (stride, gap) = (rng.between(4, 12), rng.between(1, 12))
  toward = List.filled_by(5, i => (-gap - stride * (4 - i), 0))
  stop = List.filled_by(rng.between(5, 30), _ => (rng.between(-3, 3), rng.between(-3, 3)))
  away = List.filled_by(5, i => (0, gap + stride * i))

  segments = simplify(Settings { ..settings, tolerance: 0 }, toward + stop + away)
  expect segments.count(it => toward.size <= it.to.number < toward.size + stop.size) <= 1
}

test "a scribble that's too brief or too wide isn't a pause" {
  stricter =
    each(Settings { ..settings, pause_positions: 6 }, Settings { ..settings, pause_radius: 9 })
  expect reports(simplify(stricter, start + scribble + [(200, 0)])).is_empty()
}

test "steady walking isn't a pause" {
  expect reports(simplify(settings, List.filled_by(100, i => (i * 3, 0)))).is_empty()
}

test "standing at a monument collapses to the monument" {
  segments =
    simplify(settings, start + scribble + [(103, 3)] + scribble + [(200, 0)], monuments: [6])
  expect vertices(segments) == [(0, 0), (103, 3), (200, 0)]
  expect reports(segments) == [(:pause, 1, 5), (:pause, 7, 11)]
}

test "a pause goes on after its monument, however soon the surveyor leaves" {
  route = start + scribble + [(100, 0)] + scribble[..3] + [(200, 0)]
  segments = simplify(settings, route, monuments: [6])
  expect vertices(segments) == [(0, 0), (100, 0), (200, 0)]
  expect reports(segments) == [(:pause, 1, 5), (:pause, 7, 9)]
}

test "a pause at either end of the walk collapses to that end" {
  expect vertices(simplify(settings, scribble + start + scribble)) == [(100, 5), (0, 0), (96, 0)]
}

test "a scribble that passes north of a well still does when it's collapsed" {
  segments = simplify(settings, start + scribble + [(200, 0)], landmarks: [(100, 3)])
  expect vertices(segments) == [(0, 0), (100, 5), (104, 0), (100, 0), (200, 0)]
}

test "bad pause settings are refused" {
  expect Walk.new(
    Settings { ..settings, pause_radius: each(-1, 1_000_001) },
    [],
  ) fails :bad_pause_radius
  expect Walk.new(Settings { ..settings, pause_positions: 1 }, []) fails :bad_pause_positions
}
