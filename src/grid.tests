fn at(x: Coordinate, y: Coordinate) -> Point { Point { x, y } }

test "the grid includes its edges" {
  expect point_at(max_coordinate, -max_coordinate) == at(max_coordinate, -max_coordinate)
  expect point_at(max_coordinate + 1, 0) is none
  expect point_at(0, Int.min_value()) is none
}

test "a point exactly at the limit is near, beside a segment or beyond either end" {
  point = each(at(11, 23), at(19, 17), at(-5, 0), at(30, 45))
  expect point.is_near_segment(at(0, 0), at(30, 40), 5)
  expect not point.is_near_segment(at(0, 0), at(30, 40), 4)
}

test "a segment of no length is a point" {
  expect at(3, 4).is_near_segment(at(0, 0), at(0, 0), 5)
  expect not at(3, 4).is_near_segment(at(0, 0), at(0, 0), 4)
}

test "distances are exact across the whole grid" {
  (a, b) = (at(-max_coordinate, -max_coordinate), at(max_coordinate, max_coordinate))
  expect at(0, 1_414_213).is_near_segment(a, b, max_distance)
  expect not at(0, 1_414_214).is_near_segment(a, b, max_distance)
  expect not at(max_coordinate, -max_coordinate).is_near_segment(a, b, max_distance)
  expect at(7, 7).is_near_segment(a, b, 0) and not at(7, 8).is_near_segment(a, b, 0)
}

test "the widest leeway is exact too" {
  (a, b) = (at(-max_coordinate, -max_coordinate), at(max_coordinate, max_coordinate))
  expect at(0, 5_656_854).is_near_segment(a, b, max_leeway)
  expect not at(0, 5_656_855).is_near_segment(a, b, max_leeway)
}

test "bounds grow to hold both parts" {
  bounds = Bounds.at(at(1, 5)).union(Bounds.at(at(3, 2)))
  expect bounds == Bounds { low: at(1, 2), high: at(3, 5) }
  expect bounds.has(at(3, 5)) and not bounds.has(at(4, 5))
}
