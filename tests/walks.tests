// Helpers that walk a whole route through the library.

import random
import /boundary { Landmark, Settings, Walk }
import /src/segment { Segment }
import /src/trail { Reason }

// The C caller's.
pub const defaults = Settings {
  tolerance: 500,
  pause_radius: 1500,
  pause_positions: 8,
  retrace_length: 15000,
  retrace_width: 1000,
  jump_distance: 3000,
}

// These settings find no pauses or retracings.
pub fn with_tolerance(tolerance: Int) -> Settings {
  Settings {
    tolerance,
    pause_radius: 0,
    pause_positions: Int.max_value(),
    retrace_length: 0,
    retrace_width: 0,
  }
}

pub fn ahead(from: (Int, Int), heading: F64, distance: Int) -> (Int, Int) {
  (dx, dy) = (F64(distance) * heading.cos(), F64(distance) * heading.sin())
  (from.0 + dx.to_int_clamped(-distance, distance), from.1 + dy.to_int_clamped(-distance, distance))
}

// Walks from corner to corner, with a position about every `stride`.
pub fn paced(corners: [(Int, Int)], stride: Int) -> List<(Int, Int)> {
  var route: List<(Int, Int)> = [corners[0]]
  for i in 1..corners.size {
    (x, y) = corners[i - 1]
    (dx, dy) = (corners[i].0 - x, corners[i].1 - y)
    count = (dx * dx + dy * dy).isqrt().ceil_div(stride)
    for k in 1..=count { route.push((x + dx * k / count, y + dy * k / count)) }
  }

  route
}

// A surveyor who walks on, stands about and doubles back, with a noisy receiver.
pub fn wander(edit rng: random.Rng) -> List<(Int, Int)> {
  var route: List<(Int, Int)> = [(0, 0)]
  for _ in 0..20 {
    (x, y) = route[route.size - 1]
    (dx, dy, count) = (rng.between(-6, 6), rng.between(-6, 6), rng.between(1, 12))
    match rng.below(4) {
      0 => route.grow_by(count, (x, y))
      1 => route.append(route.last_items(count).reversed())
      else => route.append(List.filled_by(count, i => (x + dx * (i + 1), y + dy * (i + 1))))
    }
  }

  noise = rng.below(3)
  route.map(((x, y)) => (x + rng.between(-noise, noise), y + rng.between(-noise, noise)))
}

// The walk is finished after each of the positions in `finishes`, and at its end.
pub fn simplify(
  settings: Settings,
  route: [(Int, Int)],
  monuments: [Int] = [],
  landmarks: [(Int, Int)] = [],
  finishes: [Int] = [],
) -> List<Segment> {
  var walk = Walk.new(settings, landmarks.map(((x, y)) => Landmark { x, y }))
  var segments = List<Segment>()
  for number, (x, y) in route {
    segments.append(walk.push(x, y, monuments.has(number)))
    if finishes.has(number) { segments.append(walk.finish()) }
  }

  segments + walk.finish()
}

pub fn vertices(segments: [Segment]) -> List<(Int, Int)> {
  var found: List<(Int, Int)> = [(segments[0].from.point.x, segments[0].from.point.y)]
  for segment in segments { found.push((segment.to.point.x, segment.to.point.y)) }
  found
}

pub fn vertex_numbers(segments: [Segment]) -> List<Int> {
  [Int(segments[0].from.number)] + segments.map(segment => Int(segment.to.number))
}

pub fn reports(segments: [Segment]) -> List<(Reason, Size, Size)> {
  segments.flat_map(segment => segment.reports.map(it => (it.reason, it.first, it.last)))
}
