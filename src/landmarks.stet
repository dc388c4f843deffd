// The wells, houses and other landmarks that a shortcut mustn't move.

import ./grid { Bounds, Point }
import ./meaning { is_unmoved }
import ./sides { Envelope, Stretch, find_stretches, keeps_side, outside_is_unmoved }

// Up to this many, it's quicker to go through a whole path for each than to find its stretches.
const few_landmarks = 16

// A landmark, and its index in the list as it was given.
type Entry { index: Size, point: Point }

// Landmarks are strung along a border, so in one of these two orders, few are level with a
// shortcut.
pub type Landmarks { by_x: List<Entry>, by_y: List<Entry>, given: ProofOnly<List<Point>> }
  claim every i in 0..@by_x.size {
    every j in i..@by_x.size { @by_x[i].point.x <= @by_x[j].point.x }
  }
  claim every i in 0..@by_y.size {
    every j in i..@by_y.size { @by_y[i].point.y <= @by_y[j].point.y }
  }
  claim are_entries_of(@by_x, @given) and are_entries_of(@by_y, @given)

spec fn are_entries_of(entries: [Entry], points: [Point]) -> Bool {
  every entry in entries { points.get(entry.index) == entry.point } and every index, _ in points {
    any entry in entries { entry.index == index }
  }
}

pub spec fn Landmarks.all(self) -> [Point] { @given }

pub fn Landmarks.new(points: [Point]) -> Landmarks {
  claim result.all() == points

  entries = List.filled_by(points.size, index => Entry { index, point: points[index] })
  Landmarks {
    by_x: entries.sorted_by(entry => entry.point.x),
    by_y: entries.sorted_by(entry => entry.point.y),
    given: proof_only(points),
  }
}

// Whether going straight from the path's first point to its last leaves every landmark on its side.
pub fn Landmarks.allow_shortcut(self, path: [Point]) -> Bool {
  require path.size >= 2
  claim if result {
    every landmark in @all() { is_unmoved(landmark, path) }
  }

  envelope = Envelope.around(path)
  prove every landmark in @all() { envelope.has(landmark) or is_unmoved(landmark, path) } by {
    outside_is_unmoved(envelope, path, landmark)
  }

  inside = @level_with(envelope.bounds).filter(entry => envelope.has(entry.point))
  stretches: List<Stretch> = if inside.size > few_landmarks { find_stretches(path) } else { [] }
  inside.all(entry => keeps_side(path, stretches, entry.point))
}

// Returns the lowest index among the landmarks that the shortcut would move. It's for short paths.
pub fn Landmarks.first_moved(self, path: [Point]) -> Size? {
  require path.size >= 2
  claim if result is some(index) { index < @all().size and not is_unmoved(@all()[index], path) }
  claim every index in 0..(result else @all().size) { is_unmoved(@all()[index], path) }

  envelope = Envelope.around(path)
  prove every landmark in @all() { envelope.has(landmark) or is_unmoved(landmark, path) } by {
    outside_is_unmoved(envelope, path, landmark)
  }

  var lowest: Size? = none
  level = @level_with(envelope.bounds)
  for at, Entry { index, point } in level {
    invariant every i in 0..at {
      level[i].index >= (lowest else @all().size) or is_unmoved(level[i].point, path)
    }

    if lowest is some(found) and found < index { continue }
    if envelope.has(point) and not keeps_side(path, [], point) { lowest = index }
  }

  lowest
}

// Returns some landmarks, which include all that are inside the bounds.
fn Landmarks.level_with(self, bounds: Bounds) -> [Entry] {
  proved require bounds.low.x <= bounds.high.x and bounds.low.y <= bounds.high.y
  claim every entry in result { @all().get(entry.index) == entry.point }
  claim every index, landmark in @all() {
    if bounds.has(landmark) {
      any entry in result { entry.index == index }
    }
  }

  west = @by_x.partition_point(entry => entry.point.x < bounds.low.x)
  east = @by_x.partition_point(entry => entry.point.x <= bounds.high.x)
  south = @by_y.partition_point(entry => entry.point.y < bounds.low.y)
  north = @by_y.partition_point(entry => entry.point.y <= bounds.high.y)
  if east - west <= north - south { @by_x[west..east] } else { @by_y[south..north] }
}
