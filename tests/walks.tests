// Helpers that walk a whole route through the library.

import random
import /boundary { Landmark, Settings, Walk }
import /src/grid { Point }
import /src/segment { Segment }
import /src/trail { Reason }

// The C caller's.
pub const defaults = Settings {
  tolerance: 500,
  pause_radius: 1500,
  pause_positions: 8,
  retrace_length: 15000,
  retrace_width: 1000,
  jump_distance: 3000,
}

// These settings find no pauses or retracings.
pub fn with_tolerance(tolerance: Int) -> Settings {
  Settings {
    tolerance,
    pause_radius: 0,
    pause_positions: Int.max_value(),
    retrace_length: 0,
    retrace_width: 0,
  }
}

pub type Tiny = Int where 0 <= it <= 5

// Settings for a grid of Tiny coordinates, from five generated sizes. They find no bursts.
pub fn tiny_settings(sizes: [Tiny]) -> Settings {
  Settings {
    tolerance: sizes[0],
    pause_radius: sizes[1],
    pause_positions: sizes[2] + 2,
    retrace_length: sizes[3],
    retrace_width: sizes[4] / 2,
  }
}

// Settings for strides of a few units. They find no retracings or bursts.
pub fn draw_pause_settings(edit rng: random.Rng) -> Settings {
  tolerance = rng.below(8)
  Settings {
    ..with_tolerance(tolerance),
    pause_radius: rng.below(7),
    pause_positions: rng.between(2, 8),
  }
}

// Settings that suit `wander`. They find no bursts.
pub fn draw_settings(edit rng: random.Rng) -> Settings {
  Settings {
    ..draw_pause_settings(edit rng),
    retrace_length: rng.below(4) * 15,
    retrace_width: rng.below(6),
  }
}

pub fn ahead(from: (Int, Int), heading: F64, distance: Int) -> (Int, Int) {
  (dx, dy) = (F64(distance) * heading.cos(), F64(distance) * heading.sin())
  (from.0 + dx.to_int_clamped(-distance, distance), from.1 + dy.to_int_clamped(-distance, distance))
}

// Walks from corner to corner, with a position about every `stride`.
pub fn paced(corners: [(Int, Int)], stride: Int) -> List<(Int, Int)> {
  var route: List<(Int, Int)> = [corners[0]]
  for i in 1..corners.size {
    (x, y) = corners[i - 1]
    (dx, dy) = (corners[i].0 - x, corners[i].1 - y)
    count = (dx * dx + dy * dy).isqrt().ceil_div(stride)
    for k in 1..=count { route.push((x + dx * k / count, y + dy * k / count)) }
  }

  route
}

// A walk of 41 positions to the east, with some of them lifted 40 m to the north.
pub fn east(lifted: [Int] = []) -> List<(Int, Int)> {
  List.filled_by(41, i => (1000 * i, if lifted.has(i) { 40000 } else { 0 }))
}

// The same walk, with others in place of #20, or of several from there on.
pub fn east_with(others: [(Int, Int)], replacing: Int = 1) -> List<(Int, Int)> {
  east()[..20] + others + east()[20 + replacing..]
}

// A surveyor who walks on, stands about and doubles back, with a noisy receiver.
pub fn wander(edit rng: random.Rng) -> List<(Int, Int)> {
  var route: List<(Int, Int)> = [(0, 0)]
  for _ in 0..20 {
    (x, y) = route[route.size - 1]
    (dx, dy, count) = (rng.between(-6, 6), rng.between(-6, 6), rng.between(1, 12))
    match rng.below(4) {
      0 => route.grow_by(count, (x, y))
      1 => route.append(route.last_items(count).reversed())
      else => route.append(List.filled_by(count, i => (x + dx * (i + 1), y + dy * (i + 1))))
    }
  }

  noise = rng.below(3)
  route.map(((x, y)) => (x + rng.between(-noise, noise), y + rng.between(-noise, noise)))
}

// One push, and whether the walk is finished right after it.
pub data Reading { point: Point, is_monument: Bool, is_finish: Bool }

// The monuments and the finishes are indexes in the route.
pub fn readings_along(
  route: [(Int, Int)],
  monuments: [Int] = [],
  finishes: [Int] = [],
) -> List<Reading> {
  List.filled_by(route.size, at => Reading {
    point: Point { x: route[at].0, y: route[at].1 },
    is_monument: monuments.has(at),
    is_finish: finishes.has(at),
  })
}

pub data Outcome {
  segments: List<Segment> = [],
  // For each segment, the index of the reading that had last been pushed when it came.
  came_at: List<Int> = [],
  // The indexes of the readings that were skipped as repeats.
  skipped: List<Int> = [],
}

// The walk is finished once more at its end, and what that gives comes at `readings.size`.
pub fn push_all(settings: Settings, readings: [Reading], landmarks: [(Int, Int)] = []) -> Outcome {
  var walk = Walk.new(settings, landmarks.map(((x, y)) => Landmark { x, y })), outcome = Outcome {}
  for at, Reading { point, is_monument, is_finish } in readings {
    var segments = walk.push(point.x, point.y, is_monument) catch :repeated_position {
      outcome.skipped.push(at)
      List<Segment>()
    }

    if is_finish { segments.append(walk.finish()) }
    outcome.came_at.grow_by(segments.size, at)
    outcome.segments.append(segments)
  }

  outcome.segments.append(walk.finish())
  outcome.came_at.grow_to(outcome.segments.size, readings.size)
  outcome
}

// Returns the line for a route, none of which may be skipped.
pub fn simplify(
  settings: Settings,
  route: [(Int, Int)],
  monuments: [Int] = [],
  landmarks: [(Int, Int)] = [],
  finishes: [Int] = [],
) -> List<Segment> {
  outcome = push_all(settings, readings_along(route, monuments, finishes), landmarks)
  expect outcome.skipped.is_empty()
  outcome.segments
}

pub fn vertices(segments: [Segment]) -> List<(Int, Int)> {
  var found: List<(Int, Int)> = [(segments[0].from.point.x, segments[0].from.point.y)]
  for segment in segments { found.push((segment.to.point.x, segment.to.point.y)) }
  found
}

pub fn vertex_numbers(segments: [Segment]) -> List<Int> {
  [Int(segments[0].from.number)] + segments.map(segment => Int(segment.to.number))
}

pub fn reports(segments: [Segment]) -> List<(Reason, Size, Size)> {
  segments.flat_map(segment => segment.reports.map(it => (it.reason, it.first, it.last)))
}
