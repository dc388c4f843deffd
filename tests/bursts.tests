import /boundary { Settings, Walk }
import /src/segment { HeldBurst, Segment }
import ./walks { defaults, east, east_with, paced, reports, simplify, vertex_numbers }

const settings = Settings { ..defaults, burst_length: 3 }

fn expect_kept(segments: [Segment], numbers: [Int]) {
  expect vertex_numbers(segments) == numbers and reports(segments).is_empty()
  expect held(segments).is_empty()
}

// Each held burst, after the number of the vertex that its segment begins at.
fn held(segments: [Segment]) -> List<(Size, HeldBurst)> {
  segments.flat_map(segment => segment.held.map(burst => (segment.from.number, burst)))
}

test "a wild reading is dropped and reported, unless the burst length is 0" {
  segments = simplify(settings, east([20]))
  expect vertex_numbers(segments) == [0, 40] and reports(segments) == [(:wild, 20, 20)]
  expect_kept(simplify(Settings { ..settings, burst_length: 0 }, east([20])), [0, 19, 20, 21, 40])
}

// #20 alone is a burst too.
const scattered: List<(Int, Int)> = [(20000, 40000), (21000, 10000)]
const scattered_walk = east_with(scattered, replacing: 2)

test "a run of scattered readings is dropped whole" {
  run = each(scattered, [(20000, 45000), (21000, -20000), (22000, 10000)])
  segments = simplify(settings, east_with(run, replacing: run.size))
  expect vertex_numbers(segments) == [0, 40]
  expect reports(segments) == [(:wild, 20, 19 + run.size)]
}

test "if a landmark holds the longest burst, no shorter one is tried" {
  segments = simplify(settings, scattered_walk, landmarks: [(21000, 5000)])
  expect reports(segments).is_empty() and vertex_numbers(segments).has(20)
  expect held(segments) == [(19, HeldBurst { first: 20, last: 21, landmark: 0 })]
}

test "a monument that's the longest burst's B settles the line at once" {
  var walk = Walk.new(settings, [])
  for (x, y) in scattered_walk[..22] { expect walk.push(x, y, false).is_empty() }
  segments = walk.push(22000, 0, true)
  expect vertex_numbers(segments) == [0, 22] and reports(segments) == [(:wild, 20, 21)]
}

test "a shorter burst is taken if a monument or the burst length rules out the longer" {
  segments = if each(true, false) {
    simplify(settings, scattered_walk, monuments: [21])
  } else {
    simplify(Settings { ..settings, burst_length: 1 }, scattered_walk)
  }

  expect vertex_numbers(segments) == [0, 19, 21, 22, 40] and reports(segments) == [(:wild, 20, 20)]
}

test "a good reading parts two bursts, and the first one's B is the next A" {
  segments = simplify(settings, east([20, 22]))
  expect vertex_numbers(segments) == [0, 40]
  expect reports(segments) == [(:wild, 20, 20), (:wild, 22, 22)]
}

test "a run is dropped only up to the burst length" {
  segments = simplify(settings, east([20, 21, 22]))
  expect vertex_numbers(segments) == [0, 40] and reports(segments) == [(:wild, 20, 22)]
  expect_kept(simplify(settings, east([20, 21, 22, 23])), [0, 19, 20, 23, 24, 40])
  expect_kept(simplify(settings, east(List.filled_by(21, i => 20 + i))), [0, 19, 20, 40])
}

test "the longest burst is 30 positions" {
  longest = Settings { ..settings, burst_length: 30 }
  run = List.filled_by(31, i => 5 + i)
  expect reports(simplify(longest, east(run[..30]))) == [(:wild, 5, 34)]
  expect_kept(simplify(longest, east(run)), [0, 4, 5, 35, 36, 40])
}

test "a burst is beyond the jump distance, and farther from A and B than they're apart" {
  far = 1_000_000_000_000
  (wild, b) = each(((0, 3001), (0, 0)), ((-3000, 4001), (5000, 0)), ((far, -far), (1000, 0)))
  expect reports(simplify(settings, [(0, 0), wild, b])) == [(:wild, 1, 1)]
  expect reports(simplify(settings, [b, wild, (0, 0)])) == [(:wild, 1, 1)]
}

test "a position exactly at either distance isn't wild" {
  (middle, b) = each(((0, 3000), (0, 0)), ((0, 3000), (1000, 0)), ((-3000, 4000), (5000, 0)))
  expect reports(simplify(settings, [(0, 0), middle, b])).all(it => it.0 != :wild)
  expect reports(simplify(settings, [b, middle, (0, 0)])).all(it => it.0 != :wild)
}

test "a pause is reported in parts around a wild reading, which doesn't count toward it" {
  stop = List.filled(5, (20000, 0))
  route = east_with(stop + [(20000, 40000)] + stop)
  segments = simplify(settings, route)
  expect vertex_numbers(segments) == [0, 50]
  expect reports(segments) == [(:pause, 19, 24), (:wild, 25, 25), (:pause, 26, 31)]
  expect reports(simplify(Settings { ..settings, pause_positions: 13 }, route)) == [(:wild, 25, 25)]
}

test "a wild reading doesn't cost a long retracing its end" {
  var route = paced([(0, 0), (20000, 0), (20000, 60000), (20000, 0), (40000, 0)], 1000)
  route[93] = (50000, 47000)
  segments = simplify(settings, route)
  expect vertex_numbers(segments) == [0, 20, 80, 140, 160]
  expect reports(segments) == [(:wild, 93, 93)]
}

test "a burst stays if dropping it would move a landmark" {
  landmark = each((20000, 20000), (20000, 0), (19500, 20000))
  segments = simplify(settings, east([20]), landmarks: [landmark])
  expect vertex_numbers(segments) == [0, 19, 20, 21, 40] and reports(segments).is_empty()
  expect held(segments) == [(19, HeldBurst { first: 20, last: 20, landmark: 0 })]
}

test "a held burst names the first landmark that holds it, and its B is the next A" {
  landmarks = [(5000, 9000), (20000, 20000), (20000, 10000)]
  segments = simplify(settings, east([20, 22]), landmarks: landmarks)
  expect vertex_numbers(segments) == [0, 19, 20, 21, 40]
  expect held(segments) == [(19, HeldBurst { first: 20, last: 20, landmark: 1 })]
  expect reports(segments) == [(:wild, 22, 22)] and segments[3].reports.size == 1
}

test "a held burst is given once, by the segment that reaches or passes its first position" {
  long = simplify(settings, east([20, 21, 22]), landmarks: [(21000, 100)])
  expect vertex_numbers(long) == [0, 19, 20, 22, 23, 40]
  expect held(long) == [(19, HeldBurst { first: 20, last: 22, landmark: 0 })]

  // The walk goes around the landmark one way and then the other, so the line needn't.
  route = [(0, 0), (9000, 0), (9500, 4000), (10000, 0), (9500, 4000), (9000, 0), (20000, -1000)]
  passed = simplify(Settings { ..settings, tolerance: 5000 }, route, landmarks: [(9500, 1000)])
  expect vertex_numbers(passed) == [0, 6]
  expect passed[0].held.map(it => (it.first, it.last)) == [(2, 2), (4, 4)]
}

test "a monument is never wild, and nor is the first or the last position" {
  expect_kept(simplify(settings, east([20]), monuments: [20]), [0, 19, 20, 21, 40])
  expect_kept(simplify(settings, east([20])[..21]), [0, 19, 20])
  expect_kept(simplify(settings, east([0])), [0, 1, 40])
}

test "a monument can be a burst's B, and still settles the line at once" {
  var walk = Walk.new(settings, [])
  for (x, y) in east([20])[..21] { expect walk.push(x, y, false).is_empty() }
  segments = walk.push(21000, 0, true)
  expect vertex_numbers(segments) == [0, 21] and reports(segments) == [(:wild, 20, 20)]
}

test "a run that has no B by the finish is no burst, though the walk goes on" {
  expect_kept(simplify(settings, east([20]), finishes: [20]), [0, 19, 20, 21, 40])
}

test "bad burst settings are refused" {
  expect Walk.new(Settings { ..settings, burst_length: each(-1, 31) }, []) fails :bad_burst_length
  off = Settings { ..settings, burst_length: 0, jump_distance: each(-1, 1_000_001) }
  expect Walk.new(off, []) fails :bad_jump_distance
  expect Walk.new(Settings { ..settings, burst_length: 30, jump_distance: 1_000_000 }, []) succeeds
  expect Walk.new(Settings { ..settings, burst_length: 1, jump_distance: 0 }, []) succeeds
}
