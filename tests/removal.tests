// Plants side trips along generated borders, to check that just the short ones are removed.

import math { tau }
import random
import /boundary { Settings }
import /src/grid { Point }
import ./model { distance_to_segment }
import ./walks { paced, reports, simplify }

const length = 100
const width = 8

// Each coordinate is off by up to this much, so two readings of one place are within the width.
const noise = 2

// A foot may be twice the width from the border, and the tolerance has to allow for that.
const settings = Settings {
  tolerance: 2 * width + 2 * noise,
  pause_radius: 3 * noise,
  pause_positions: 30,
  retrace_length: length,
  retrace_width: width,
}

fn ahead(from: (Int, Int), heading: F64, distance: Int) -> (Int, Int) {
  (dx, dy) = (F64(distance) * heading.cos(), F64(distance) * heading.sin())
  (from.0 + dx.to_int_clamped(-distance, distance), from.1 + dy.to_int_clamped(-distance, distance))
}

fn walk_to(edit route: List<(Int, Int)>, to: (Int, Int), edit rng: random.Rng) {
  strides = [1, 3, 7, 13, 40, 5000]
  route.extend(paced([route[route.size - 1], to], strides[rng.below(strides.size)])[1..])
  if rng.chance(0.1) { route.grow_by(settings.pause_positions, to) }
}

// A straight border in any direction, with a side trip of each depth, to either side at any slant.
fn survey(depths: [Int], edit rng: random.Rng) -> List<(Int, Int)> {
  heading = rng.float() * tau
  var route: List<(Int, Int)> = [(0, 0)]
  for index, depth in depths {
    foot = ahead((0, 0), heading, (index + 1) * 3 * length)
    slant = (0.1 + 0.3 * rng.float()) * if rng.chance(0.5) { tau } else { -tau }
    walk_to(edit route, foot, edit rng)
    walk_to(edit route, ahead(foot, heading + slant, depth), edit rng)
    walk_to(edit route, foot, edit rng)
  }

  walk_to(edit route, ahead((0, 0), heading, (depths.size + 1) * 3 * length), edit rng)
  shake = rng.between(0, noise)
  route.map(((x, y)) => (x + rng.between(-shake, shake), y + rng.between(-shake, shake)))
}

fn expect_short_trips_removed(seed: Size) {
  var rng = random.new(u64(seed))
  depths = List.filled_by(3, _ => rng.between(4 * width, length - 3 * width))
  expect simplify(settings, survey(depths, edit rng)).size == 1
}

test "short side trips are all removed" { expect_short_trips_removed(each(0..300)) }

test "a tip isn't skipped when a noisy walk turns back slowly" { expect_short_trips_removed(2861) }

test "long side trips all stay" {
  var rng = random.new(u64(each(0..300)))
  depths = List.filled_by(3, _ => rng.between(length + 3 * width, 3 * length))
  route = survey(depths, edit rng)
  walked = route.map(((x, y)) => Point { x, y })

  // Where a trip meets the border at a sharp angle, the two do retrace each other for a little way.
  for (reason, first, last) in reports(simplify(settings, route)) {
    if reason == :pause { continue }
    for point in walked[first..last + 1] {
      expect distance_to_segment(point, walked[0], walked[walked.size - 1])
        <= F64(settings.tolerance)
    }
  }
}
