import random
import /boundary { Landmark, Settings, Walk }
import /src/segment { HeldBurst }
import ./walks {
  Outcome, defaults, draw_settings, east_with, paced, push_all, readings_along, reports, simplify,
  vertex_numbers, vertices, wander,
}

const settings = Settings { ..defaults, skip_repeats: true }

const with_bursts = Settings { ..settings, burst_length: 3 }

test "a frozen receiver makes no pause, unless the setting is off" {
  route = east_with(List.filled(10, (20000, 0)))
  Outcome { segments, skipped, .. } = push_all(settings, readings_along(route))
  expect vertex_numbers(segments) == [0, 40] and reports(segments).is_empty()
  expect skipped == List.filled_by(9, i => 21 + i)

  kept = simplify(Settings { ..settings, skip_repeats: false }, route)
  expect vertex_numbers(kept) == [0, 49] and reports(kept) == [(:pause, 19, 30)]
}

test "a wild reading that's repeated is still a burst, unless the setting is off" {
  route = east_with(List.filled(10, (20000, 40000)))
  segments = push_all(with_bursts, readings_along(route)).segments
  expect vertex_numbers(segments) == [0, 40] and reports(segments) == [(:wild, 20, 20)]

  kept = simplify(Settings { ..with_bursts, skip_repeats: false }, route)
  expect vertex_numbers(kept) == [0, 19, 20, 30, 49] and reports(kept) == [(:pause, 21, 29)]
}

test "a held burst's numbers leave out its repeats" {
  route = east_with(List.filled(10, (20000, 40000)))
  segments = push_all(with_bursts, readings_along(route), landmarks: [(20000, 20000)]).segments
  expect vertex_numbers(segments) == [0, 19, 20, 21, 40] and reports(segments).is_empty()
  expect segments.map(it => it.held.size) == [0, 1, 0, 0]
  expect segments[1].held == [HeldBurst { first: 20, last: 20, landmark: 0 }]
}

test "a stop whose readings differ by one unit is still a pause" {
  route = east_with(List.filled_by(20, i => (20000, i / 2 % 2)))
  Outcome { segments, skipped, .. } = push_all(settings, readings_along(route))
  expect vertex_numbers(segments) == [0, 49] and reports(segments) == [(:pause, 19, 30)]
  expect skipped == List.filled_by(10, i => 21 + 2 * i)
}

test "a stop whose readings seldom change is drawn as border, unless the setting is off" {
  readings = [(20000, 0), (20000, 700), (20400, -600), (19700, 650), (20100, -700)]
  stop = readings.flat_map(reading => List.filled(10, reading))
  route = [(0, 0), (10000, 0)] + stop + [(30000, 0), (40000, 0)]
  segments = push_all(settings, readings_along(route)).segments
  expect vertex_numbers(segments) == [0, 2, 3, 4, 5, 6, 8] and reports(segments).is_empty()

  kept = simplify(Settings { ..settings, skip_repeats: false }, route)
  expect vertex_numbers(kept) == [0, 53] and reports(kept) == [(:pause, 2, 51)]
}

test "a retracing is reported in parts around a wild reading that's repeated" {
  route = paced([(0, 0), (20000, 0), (20000, 8000), (20000, 0), (40000, 0)], 1000)
  frozen = List.filled(5, (60000, 4000))
  segments = push_all(with_bursts, readings_along(route[..24] + frozen + route[25..])).segments
  expect vertex_numbers(segments) == [0, 56]
  expect reports(segments) == [(:retracing, 19, 23), (:wild, 24, 24), (:retracing, 25, 36)]
}

test "the first position is never a repeat" {
  route = List.filled(3, (0, 0))
  Outcome { segments, skipped, .. } = push_all(each(settings, with_bursts), readings_along(route))
  expect vertex_numbers(segments) == [0, 0] and skipped == [1, 2]
}

test "coming back to an earlier place is no repeat" {
  route = [(0, 0), (0, 1), (0, 0), (1, 0), (9000, 0)]
  Outcome { segments, skipped, .. } = push_all(settings, readings_along(route))
  expect vertex_numbers(segments) == [0, 4] and skipped.is_empty()
}

test "coming back from a wild reading is no repeat" {
  route = east_with([(20000, 0), (20000, 40000), (20000, 0)])
  Outcome { segments, skipped, .. } = push_all(with_bursts, readings_along(route))
  expect vertex_numbers(segments) == [0, 42] and reports(segments) == [(:wild, 21, 21)]
  expect skipped.is_empty()
}

test "a position off the grid is no repeat, and isn't the last accepted" {
  var walk = Walk.new(each(settings, with_bursts), [])
  expect walk.push(5, 5, false).is_empty()
  for _ in 0..2 {
    expect walk.push(2_000_000_000_000, 0, false) fails :position_off_grid
  }

  expect walk.push(5, 5, false) fails :repeated_position
  expect vertex_numbers(walk.push(9000, 5, false) + walk.finish()) == [0, 1]
}

test "finishing doesn't change which position was the last accepted" {
  var walk = Walk.new(each(settings, with_bursts), [])
  for x in [0, 1000] { expect walk.push(x, 0, false).is_empty() }
  expect vertex_numbers(walk.finish()) == [0, 1]
  expect walk.push(1000, 0, false) fails :repeated_position
  expect walk.finish().is_empty()
  expect walk.push(2000, 0, false).is_empty()
  expect vertex_numbers(walk.finish()) == [1, 2]
}

test "a monument is never skipped, though its repeats are" {
  route = east_with(List.filled(4, (20000, 0)))
  Outcome { segments, skipped, .. } =
    push_all(each(settings, with_bursts), readings_along(route, monuments: [22]))
  expect vertex_numbers(segments) == [0, 21, 41] and skipped == [21, 23]
  expect vertices(segments)[1] == (20000, 0) and segments[0].to.is_monument
}

test "two monuments at one place are both vertices" {
  route = east_with(List.filled(2, (20000, 0)))
  Outcome { segments, skipped, .. } = push_all(settings, readings_along(route, monuments: [20, 21]))
  expect vertex_numbers(segments) == [0, 20, 21, 41] and skipped.is_empty()
}

type Call = push(Int, Int) | mark(Int, Int) | push_off_grid | finish

// One walk skips repeats. The other has the setting off, and is never given them. They have to
// answer each call alike.
fn expect_as_if_never_pushed(chosen: Settings, calls: [Call], landmarks: [Landmark]) {
  var skipping = Walk.new(Settings { ..chosen, skip_repeats: true }, landmarks)
  var plain = Walk.new(Settings { ..chosen, skip_repeats: false }, landmarks)
  var accepted = List<(Int, Int)>()
  for call in calls + [:finish] {
    match call {
      :push(x, y) if accepted.last() == (x, y) => {
        expect skipping.push(x, y, false) fails :repeated_position
      }
      :push(x, y) | :mark(x, y) => {
        is_monument = call is :mark(_, _)
        expect skipping.push(x, y, is_monument) == plain.push(x, y, is_monument)
        accepted.push((x, y))
      }
      :push_off_grid => {
        expect skipping.push(0, Int.max_value(), false) fails :position_off_grid
      }
      :finish => { expect skipping.finish() == plain.finish() }
    }
  }
}

test "a skipped position changes nothing, for a receiver that jumps and freezes" {
  var rng = random.new(u64(each(0..1000)))
  chosen = Settings {
    ..draw_settings(edit rng),
    burst_length: if rng.chance(0.2) { 30 } else { rng.below(4) },
    jump_distance: rng.below(4) * 6,
  }

  var calls = List<Call>(), landmarks = List<Landmark>()
  for (x, true_y) in wander(edit rng) {
    y = true_y + if rng.chance(0.1) { rng.between(-150, 150) } else { 0 }
    if rng.chance(0.1) {
      landmarks.push(Landmark { x, y: (y + true_y) / 2 + rng.between(-2, 2) })
    }

    for _ in 0..if rng.chance(0.2) { rng.between(2, 12) } else { 1 } {
      calls.push(if rng.chance(0.02) { :mark(x, y) } else { :push(x, y) })
      if rng.chance(0.02) { calls.push(:push_off_grid) }
      if rng.chance(0.02) { calls.push(:finish) }
    }
  }

  expect_as_if_never_pushed(chosen, calls, landmarks)
}
