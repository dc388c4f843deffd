import random
import /tests/model { is_same_side, points }
import ./grid { Coordinate, max_coordinate }

fn is_allowed(path: [(Coordinate, Coordinate)], x: Coordinate, y: Coordinate) -> Bool {
  Landmarks.new([Point { x, y }]).allow_shortcut(points(path))
}

test "a shortcut can't cut off a bulge that holds a landmark" {
  expect not is_allowed([(0, 0), (5, 5), (10, 0)], 5, 2)
  expect is_allowed([(0, 0), (5, 5), (10, 0)], 1, 4)
  expect is_allowed([(0, 0), (5, 5), (10, 0)], 5, -1)
}

test "a landmark is neither put on the line nor taken off it" {
  expect not is_allowed([(0, 0), (5, 5), (10, 0)], 5, 0)
  expect not is_allowed([(0, 0), (5, 5), (10, 0)], 2, 2)
  expect is_allowed([(0, 0), (4, 1), (6, -1), (10, 0)], 5, 0)
}

test "going twice around a landmark doesn't cancel out" {
  expect not is_allowed([(0, 0), (9, 0), (0, 9), (0, 0), (9, 0), (0, 9), (0, 0)], 2, 2)
}

test "sides are exact across the whole grid" {
  far = max_coordinate
  expect not is_allowed([(-far, -far), (0, 2), (far, far)], 1, 2)
  expect is_allowed([(-far, -far), (0, 2), (far, far)], 1, 3)
}

test "the first landmark that's moved goes by the list as it was given" {
  bulge = points([(0, 0), (5, 5), (10, 0)])
  expect Landmarks.new(points([(1, 4), (6, 2), (4, 1), (6, 2)])).first_moved(bulge) == 1
  expect Landmarks.new(points([(1, 4), (5, -1)])).first_moved(bulge) is none
}

// On so small a grid, landmarks are often on the path, or level with its corners.
type Small = Int where -4 <= it <= 4

test "agrees with the model" (path: List<(Small, Small)>, marks: List<(Small, Small)>) {
  line = points([(0, 0)]) + path.map(((x, y)) => Point { x, y })
  if line.size < 2 { return }
  shortcut = [line[0], line[line.size - 1]]
  for x in -5..=5 {
    for y in -5..=5 {
      mark = Point { x, y }
      expect Landmarks.new([mark]).allow_shortcut(line) == is_same_side(line, shortcut, mark)
    }
  }

  all = marks.map(((x, y)) => Point { x, y })
  expect Landmarks.new(all).allow_shortcut(line)
    == all.all(mark => is_same_side(line, shortcut, mark))
  expect Landmarks.new(all).first_moved(line)
    == all.find_where(mark => not is_same_side(line, shortcut, mark))
}

test "agrees with the model on a long path among many landmarks" {
  var rng = random.new(u64(each(0..100)))
  line = List.filled_by(rng.between(2, 300), i => Point {
    x: i + rng.between(-3, 3),
    y: rng.between(-9, 9),
  })

  shortcut = [line[0], line[line.size - 1]]
  marks = List.filled_by(200, _ => Point { x: rng.below(line.size), y: rng.between(-9, 9) })
  unmoved = marks.filter(mark => is_same_side(line, shortcut, mark))
  expect Landmarks.new(unmoved).allow_shortcut(line)
  for mark in marks {
    expect Landmarks.new(unmoved + [mark]).allow_shortcut(line) == unmoved.has(mark)
  }
}
