type Tiny = Int where -4 <= it <= 4

fn at(place: (Tiny, Tiny)) -> Point { Point { x: place.0, y: place.1 } }

fn farthest(points: [Point], center: Point) -> i128? {
  points.map(point => point.squared_distance(center)).max()
}

test "the farthest point from anywhere is kept" (places: List<(Tiny, Tiny)>, center: (Tiny, Tiny)) {
  points = places.map(at)
  var corners = copy points
  keep_corners(edit corners)
  expect corners.all(corner => points.has(corner))
  expect farthest(corners, at(center)) == farthest(points, at(center))
}

test "a full square, or a line, leaves only its corners" {
  (side, rows) = (7, each(1, 7))
  var points = List.filled_by(2 * side * rows, i => Point { x: i % side, y: i / side % rows })
  keep_corners(edit points)
  expect points.size == if rows == 1 { 2 } else { 4 }
}
