// Side trips that are written out by hand, and walked at strides from far below the retrace width
// to far above the retrace length. An example belongs here if its answer mustn't depend on the
// pace.

import random
import /boundary { Settings, Walk }
import ../walks { paced, reports, simplify, vertices, with_tolerance }

const settings = Settings { ..with_tolerance(10), retrace_length: 100, retrace_width: 8 }

fn spur(depth: Int) -> List<(Int, Int)> { [(0, 0), (500, 0), (500, depth), (502, 0), (1000, 0)] }

const strides: [Int; 6] = [1, 3, 7, 13, 40, 5000]

test "a short spur is removed, at any pace" {
  segments = simplify(settings, paced(spur(each(20, 60, 99)), each(strides)))
  expect vertices(segments) == [(0, 0), (1000, 0)]
  expect reports(segments).any(it => it.0 == :retracing)
}

test "a long spur stays, tip and all" {
  depth = each(101, 150, 210, 1000)
  segments = simplify(settings, paced(spur(depth), each(strides)))
  expect reports(segments).is_empty()
  expect vertices(segments).any(((_, y)) => y >= depth - 10)
}

test "a long spur that hooks back at its end keeps the hook" {
  way_out: List<(Int, Int)> = [(500, 0), (500, 400), (540, 400), (540, 340)]
  route = paced([(0, 0)] + way_out + way_out.reversed()[1..] + [(1000, 0)], each(strides))
  expect reports(simplify(settings, route)).is_empty()
}

test "a short spur is removed even if it's farther across than the length" {
  way_out: List<(Int, Int)> = [(500, 0), (500, 30), (565, 30), (565, 60), (435, 60)]
  route = paced([(0, 0)] + way_out + way_out.reversed()[1..] + [(1000, 0)], each(strides))
  expect vertices(simplify(settings, route)) == [(0, 0), (1000, 0)]
}

test "noise doesn't change which spurs are removed" {
  var rng = random.new(u64(each(0..40)))
  depth = each(60, 400)
  route = paced(spur(depth), each(strides))
    .map(((x, y)) => (x + rng.between(-2, 2), y + rng.between(-2, 2)))
  segments = simplify(Settings { ..settings, tolerance: 15 }, route)
  if depth == 60 { expect segments.size == 1 } else { expect reports(segments).is_empty() }
}

test "overshooting a corner is removed" {
  route = paced([(0, 0), (560, 0), (500, 0), (500, 500)], each(strides))
  expect vertices(simplify(settings, route)).all(((x, _)) => x <= 508)
}

test "going back along the line and then on again is a retracing" {
  segments = simplify(settings, [(0, 0), (500, 0), (450, 3), (500, 0), (500, 500)])
  expect vertices(segments) == [(0, 0), (500, 0), (500, 500)]
  expect reports(segments) == [(:retracing, 1, 2)]
}

test "a spur that slants back beside the border is removed whole" {
  route = [(0, 0), (263, 0), (300, -1), (273, -5), (247, -14), (274, -5), (300, 1), (600, 0)]
  expect vertices(simplify(settings, route)) == [(0, 0), (600, 0)]
}

test "a forked side trip is removed whole" {
  fork = [
    (0, 0),
    (500, 0),
    (500, 40),
    (470, 70),
    (500, 40),
    (530, 70),
    (500, 40),
    (500, 0),
    (1000, 0),
  ]
  expect vertices(simplify(settings, paced(fork, each(strides)))) == [(0, 0), (1000, 0)]
}

test "a fork's stem stays if a branch went too far from the line" {
  fork = [
    (0, 0),
    (500, 0),
    (500, 80),
    (420, 80),
    (500, 80),
    (530, 80),
    (500, 80),
    (500, 0),
    (999, 0),
  ]
  expect vertices(simplify(settings, paced(fork, each(strides)))).any(((_, y)) => y >= 70)
}

test "a sharp corner, or a small bay with another way out, is real border" {
  corners: List<(Int, Int)> = if each(true, false) {
    [(0, 0), (500, 0), (0, 500)]
  } else {
    [(0, 0), (500, 0), (470, 60), (530, 60), (502, 0), (1000, 0)]
  }

  expect reports(simplify(settings, paced(corners, each(strides)))).is_empty()
}

test "a hairpin isn't eaten away beyond where its two ways part" {
  route = [(0, 0), (500, 0), (480, 7), (460, 14), (440, 21), (420, 28), (0, 175)]
  expect reports(simplify(settings, route)) == [(:retracing, 1, 1)]
  expect reports(simplify(settings, route.reversed())) == [(:retracing, 5, 5)]
}

test "a spur to a monument, or around a landmark, stays" {
  segments = if each(true, false) {
    simplify(settings, spur(60), monuments: [2])
  } else {
    simplify(settings, spur(60), landmarks: [(501, 10)])
  }

  expect vertices(segments).has((500, 60)) and reports(segments).is_empty()
}

test "a spur around a landmark stays at any pace, whichever way holds its foot" {
  route = paced([(0, 0), (500, 0), (502, 60), (506, -3), (1000, 0)], each(strides))
  segments = simplify(
    settings,
    if each(true, false) { route } else { route.reversed() },
    landmarks: [(503, 10)],
  )
  expect reports(segments).is_empty() and segments.size <= 4
}

test "a side trip from a monument, or past one and back, is removed" {
  route = [(0, 0), (550, 0), (500, 0), (500, -60), (500, 0), (500, 500)]
  expect vertices(simplify(settings, route, monuments: [2])) == [(0, 0), (500, 0), (500, 500)]
}

test "a pause at the tip is removed with the spur, and each is reported" {
  route = [
    (0, 0),
    (500, 0),
    (500, 30),
    (500, 60),
    (510, 60),
    (490, 60),
    (500, 30),
    (500, 0),
    (1000, 0),
  ]
  segments = simplify(Settings { ..settings, pause_radius: 10, pause_positions: 3 }, route)
  expect vertices(segments) == [(0, 0), (1000, 0)]
  expect reports(segments) == [(:retracing, 1, 2), (:pause, 3, 5), (:retracing, 6, 6)]
}

test "bad retracing settings are refused" {
  bad = each(-1, 1_000_001)
  expect Walk.new(Settings { ..settings, retrace_length: bad }, []) fails :bad_retrace_length
  expect Walk.new(Settings { ..settings, retrace_width: bad }, []) fails :bad_retrace_width
}
