// Side trips that are drawn at random, and walked with noise at strides from far below the retrace
// width to far above the retrace length. Just the short ones have to be removed.

import math { tau }
import random
import /boundary { Settings }
import /src/grid { Point }
import ../model { distance_to_segment }
import ../walks { ahead, paced, reports, simplify }
import ./surveys { Place, stop_size, survey, walk_on }

const length = 100
const width = 8

// Each coordinate is off by up to this much, so two readings of one place are within the width.
const noise = 2

// A foot may be twice the width from the border, and the tolerance has to allow for that.
const settings = Settings {
  tolerance: 2 * width + 2 * noise,
  pause_radius: 3 * noise,
  pause_positions: stop_size,
  retrace_length: length,
  retrace_width: width,
}

fn with_noise(route: [Place], edit rng: random.Rng) -> List<Place> {
  shake = rng.between(0, noise)
  route.map(((x, y)) => (x + rng.between(-shake, shake), y + rng.between(-shake, shake)))
}

// A straight border in any direction, with a side trip of each depth, to either side at any slant.
fn row_of_trips(depths: [Int], edit rng: random.Rng) -> List<Place> {
  heading = rng.float() * tau
  var route: List<Place> = [(0, 0)]
  for index, depth in depths {
    foot = ahead((0, 0), heading, (index + 1) * 3 * length)
    slant = (0.1 + 0.3 * rng.float()) * if rng.chance(0.5) { tau } else { -tau }
    walk_on(edit route, :erratic, [foot, ahead(foot, heading + slant, depth), foot], edit rng)
  }

  walk_on(edit route, :erratic, [ahead((0, 0), heading, (depths.size + 1) * 3 * length)], edit rng)
  with_noise(route, edit rng)
}

fn expect_short_trips_removed(seed: Size) {
  var rng = random.new(u64(seed))
  depths = List.filled_by(3, _ => rng.between(4 * width, length - 3 * width))
  expect simplify(settings, row_of_trips(depths, edit rng)).size == 1
}

test "short side trips are all removed" { expect_short_trips_removed(each(0..300)) }

test "a tip isn't skipped when a noisy walk turns back slowly" { expect_short_trips_removed(2861) }

test "long side trips all stay" {
  var rng = random.new(u64(each(0..300)))
  depths = List.filled_by(3, _ => rng.between(length + 3 * width, 3 * length))
  route = row_of_trips(depths, edit rng)
  walked = route.map(((x, y)) => Point { x, y })

  // Where a trip meets the border at a sharp angle, the two do retrace each other for a little way.
  for (reason, first, last) in reports(simplify(settings, route)) {
    if reason == :pause { continue }
    for point in walked[first..last + 1] {
      expect distance_to_segment(point, walked[0], walked[walked.size - 1])
        <= F64(settings.tolerance)
    }
  }
}

// Corners that lead on from `stem` in a few legs, turning by up to 120 degrees at each.
fn winding(stem: Int, edit rng: random.Rng) -> List<Place> {
  var corners: List<Place> = [(0, 0), (0, stem)], heading = tau / 4.0
  for _ in 0..rng.between(1, 5) {
    heading += (rng.float() - 0.5) * tau * 2.0 / 3.0
    corners.push(ahead(corners[corners.size - 1], heading, rng.between(4 * width, 8 * width)))
  }

  corners
}

// Whether a way comes back so near to itself that it has a there-and-back or a loop of its own.
fn meets_itself(corners: [Place]) -> Bool {
  points = paced(corners, 1).map(((x, y)) => Point { x, y })
  for i, point in points {
    if points[min(i + 7 * width, points.size)..].any(it => it.is_near(point, 3 * width)) {
      return true
    }
  }

  false
}

// A border along the x axis, with one side trip along the corners and back. The first is its foot.
fn out_and_back(corners: [Place], edit rng: random.Rng) -> List<Place> {
  trip = corners[1..] + corners[1..].reversed()[1..]
  with_noise(survey(:erratic, 0.0, trip, edit rng), edit rng)
}

test "a long side trip stays whole, however it winds" {
  var rng = random.new(u64(each(0..300)))
  corners = winding(4 * length, edit rng)
  if meets_itself(corners) { return }
  segments = simplify(settings, out_and_back(corners, edit rng))
  expect reports(segments).all(((reason, _, _)) => reason == :pause)
}

test "a short side trip is removed, however it winds" {
  var rng = random.new(u64(each(0..1000)))
  corners = winding(4 * width, edit rng)
  is_short =
    corners[1..].all(((x, y)) => y >= 4 * width and x * x + y * y <= (length - 2 * width).pow(2))
  if meets_itself(corners) or not is_short { return }
  expect simplify(settings, out_and_back(corners, edit rng)).size == 1
}
