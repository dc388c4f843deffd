// The wells, houses and other landmarks that a shortcut mustn't move.

import ./grid { Bounds, Point }
import ./sides { Envelope, keeps_side }

// Landmarks are strung along a border, so in one of these two orders, few are level with a
// shortcut.
pub type Landmarks { by_x: List<Point>, by_y: List<Point> }

pub fn Landmarks.new(points: [Point]) -> Landmarks {
  Landmarks { by_x: points.sorted_by(point => point.x), by_y: points.sorted_by(point => point.y) }
}

// Whether going straight from the path's first point to its last leaves every landmark on its side.
pub fn Landmarks.allow_shortcut(self, path: [Point]) -> Bool {
  require path.size >= 2

  envelope = Envelope.around(path)
  @level_with(envelope.bounds).all(point => not envelope.has(point) or keeps_side(path, point))
}

// Returns some landmarks, which include all that are inside the bounds.
fn Landmarks.level_with(self, bounds: Bounds) -> [Point] {
  west = @by_x.partition_point(point => point.x < bounds.low.x)
  east = @by_x.partition_point(point => point.x <= bounds.high.x)
  south = @by_y.partition_point(point => point.y < bounds.low.y)
  north = @by_y.partition_point(point => point.y <= bounds.high.y)
  if east - west <= north - south { @by_x[west..east] } else { @by_y[south..north] }
}
