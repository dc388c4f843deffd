import /boundary { Landmark, Settings, Walk }
import /src/segment { HeldBurst, Segment }
import ./walks { reports, simplify, vertex_numbers, vertices }

// The C caller's defaults, with -s.
const settings = Settings {
  tolerance: 500,
  pause_radius: 1500,
  pause_positions: 8,
  retrace_length: 15000,
  retrace_width: 1000,
  jump_distance: 3000,
  skip_repeats: true,
}

const with_bursts = Settings { ..settings, burst_length: 3 }

// A walk of 41 positions, with others in place of (20000, 0).
fn east(middle: [(Int, Int)]) -> List<(Int, Int)> {
  route = List.filled_by(41, i => (1000 * i, 0))
  route[..20] + middle + route[21..]
}

// Returns the line, and the places in the route of the positions that were skipped.
fn walk_skipping(
  chosen: Settings,
  route: [(Int, Int)],
  monuments: [Int] = [],
  landmarks: [Landmark] = [],
) -> (List<Segment>, List<Int>) {
  var walk = Walk.new(chosen, landmarks), segments = List<Segment>(), skipped = List<Int>()
  for at, (x, y) in route {
    settled = walk.push(x, y, monuments.has(at)) catch :repeated_position {
      skipped.push(at)
      continue
    }

    segments.append(settled)
  }

  (segments + walk.finish(), skipped)
}

test "a frozen receiver makes no pause, unless the setting is off" {
  route = east(List.filled(10, (20000, 0)))
  (segments, skipped) = walk_skipping(settings, route)
  expect vertex_numbers(segments) == [0, 40] and reports(segments).is_empty()
  expect skipped == List.filled_by(9, i => 21 + i)

  kept = simplify(Settings { ..settings, skip_repeats: false }, route)
  expect vertex_numbers(kept) == [0, 49] and reports(kept) == [(:pause, 19, 30)]
}

test "a wild reading that's repeated is still a burst, unless the setting is off" {
  route = east(List.filled(10, (20000, 40000)))
  (segments, _) = walk_skipping(with_bursts, route)
  expect vertex_numbers(segments) == [0, 40] and reports(segments) == [(:wild, 20, 20)]

  kept = simplify(Settings { ..with_bursts, skip_repeats: false }, route)
  expect vertex_numbers(kept) == [0, 19, 20, 30, 49] and reports(kept) == [(:pause, 21, 29)]
}

test "a held burst's numbers leave out its repeats" {
  route = east(List.filled(10, (20000, 40000)))
  (segments, _) = walk_skipping(with_bursts, route, landmarks: [Landmark { x: 20000, y: 20000 }])
  expect vertex_numbers(segments) == [0, 19, 20, 21, 40] and reports(segments).is_empty()
  expect segments.map(it => it.held.size) == [0, 1, 0, 0]
  expect segments[1].held == [HeldBurst { first: 20, last: 20, landmark: 0 }]
}

test "a stop whose readings differ by one unit is still a pause" {
  (segments, skipped) = walk_skipping(settings, east(List.filled_by(20, i => (20000, i / 2 % 2))))
  expect vertex_numbers(segments) == [0, 49] and reports(segments) == [(:pause, 19, 30)]
  expect skipped == List.filled_by(10, i => 21 + 2 * i)
}

test "the first position is never a repeat" {
  (segments, skipped) = walk_skipping(each(settings, with_bursts), List.filled(3, (0, 0)))
  expect vertex_numbers(segments) == [0, 0] and skipped == [1, 2]
}

test "coming back to an earlier place is no repeat" {
  (segments, skipped) = walk_skipping(settings, [(0, 0), (0, 1), (0, 0), (1, 0), (9000, 0)])
  expect vertex_numbers(segments) == [0, 4] and skipped.is_empty()
}

test "coming back from a wild reading is no repeat" {
  (segments, skipped) = walk_skipping(with_bursts, east([(20000, 0), (20000, 40000), (20000, 0)]))
  expect vertex_numbers(segments) == [0, 42] and reports(segments) == [(:wild, 21, 21)]
  expect skipped.is_empty()
}

test "a position off the grid is no repeat, and isn't the last accepted" {
  var walk = Walk.new(each(settings, with_bursts), [])
  expect walk.push(5, 5, false).is_empty()
  for _ in 0..2 {
    expect walk.push(2_000_000_000_000, 0, false) fails :position_off_grid
  }

  expect walk.push(5, 5, false) fails :repeated_position
  expect vertex_numbers(walk.push(9000, 5, false) + walk.finish()) == [0, 1]
}

test "finishing doesn't change which position was the last accepted" {
  var walk = Walk.new(each(settings, with_bursts), [])
  for x in [0, 1000] { expect walk.push(x, 0, false).is_empty() }
  expect vertex_numbers(walk.finish()) == [0, 1]
  expect walk.push(1000, 0, false) fails :repeated_position
  expect walk.finish().is_empty()
  expect walk.push(2000, 0, false).is_empty()
  expect vertex_numbers(walk.finish()) == [1, 2]
}

test "a monument is never skipped, though its repeats are" {
  route = east(List.filled(4, (20000, 0)))
  (segments, skipped) = walk_skipping(each(settings, with_bursts), route, monuments: [22])
  expect vertex_numbers(segments) == [0, 21, 41] and skipped == [21, 23]
  expect vertices(segments)[1] == (20000, 0) and segments[0].to.is_monument
}

test "two monuments at one place are both vertices" {
  route = east(List.filled(2, (20000, 0)))
  (segments, skipped) = walk_skipping(settings, route, monuments: [20, 21])
  expect vertex_numbers(segments) == [0, 20, 21, 41] and skipped.is_empty()
}
