// The wells, houses and other landmarks that a shortcut mustn't move.

import ./grid { Bounds, Point }
import ./meaning { is_unmoved }
import ./sides { Envelope, Stretch, find_stretches, keeps_side, outside_is_unmoved }

// Up to this many, it's quicker to go through a whole path for each than to find its stretches.
const few_landmarks = 16

// Landmarks are strung along a border, so in one of these two orders, few are level with a
// shortcut.
pub type Landmarks { by_x: List<Point>, by_y: List<Point> }
  claim every i in 0..@by_x.size {
    every j in i..@by_x.size { @by_x[i].x <= @by_x[j].x }
  }
  claim every i in 0..@by_y.size {
    every j in i..@by_y.size { @by_y[i].y <= @by_y[j].y }
  }
  claim every point in @by_x { @by_y.has(point) }

pub spec fn Landmarks.all(self) -> [Point] { @by_x }

pub fn Landmarks.new(points: [Point]) -> Landmarks {
  claim every point in points { result.all().has(point) }

  Landmarks { by_x: points.sorted_by(point => point.x), by_y: points.sorted_by(point => point.y) }
}

// Whether going straight from the path's first point to its last leaves every landmark on its side.
pub fn Landmarks.allow_shortcut(self, path: [Point]) -> Bool {
  require path.size >= 2
  claim if result {
    every landmark in @all() { is_unmoved(landmark, path) }
  }

  envelope = Envelope.around(path)
  prove every landmark in @all() { envelope.has(landmark) or is_unmoved(landmark, path) } by {
    outside_is_unmoved(envelope, path, landmark)
  }

  inside = @level_with(envelope.bounds).filter(point => envelope.has(point))
  stretches: List<Stretch> = if inside.size > few_landmarks { find_stretches(path) } else { [] }
  inside.all(point => keeps_side(path, stretches, point))
}

// Returns some landmarks, which include all that are inside the bounds.
fn Landmarks.level_with(self, bounds: Bounds) -> [Point] {
  proved require bounds.low.x <= bounds.high.x and bounds.low.y <= bounds.high.y
  claim every landmark in @all() {
    if bounds.has(landmark) { result.has(landmark) }
  }

  west = @by_x.partition_point(point => point.x < bounds.low.x)
  east = @by_x.partition_point(point => point.x <= bounds.high.x)
  south = @by_y.partition_point(point => point.y < bounds.low.y)
  north = @by_y.partition_point(point => point.y <= bounds.high.y)
  if east - west <= north - south { @by_x[west..east] } else { @by_y[south..north] }
}
