// Checks whole walks that have wild readings. A slow model finds the bursts, and the rest has to
// come out as it does without them, which rules.tests checks.

import math { tau }
import random
import /boundary { Settings }
import /src/grid { Point }
import /src/segment { HeldBurst, Report, Segment }
import /src/trail { Reason, Vertex }
import ./model { is_same_side }
import ./walks {
  Reading, Tiny, draw_settings, push_all, reports, simplify, tiny_settings, wander, with_tolerance,
}

fn squared_distance(a: Point, b: Point) -> Int { (a.x - b.x).pow(2) + (a.y - b.y).pow(2) }

fn is_burst(jump: Int, readings: [Reading], a: Int, b: Int) -> Bool {
  (before, after) = (readings[a].point, readings[b].point)
  readings[a + 1..b].all(
    it => not it.is_monument
      and not it.is_finish
      and [before, after].all(
        end => squared_distance(it.point, end) > jump * jump
          and squared_distance(it.point, end) > squared_distance(before, after)
      )
  )
}

// Returns the numbers of the wild positions, and the bursts that are held.
fn find_bursts(
  settings: Settings,
  readings: [Reading],
  landmarks: [Point],
) -> (List<Int>, List<HeldBurst>) {
  var wild = List<Int>(), held = List<HeldBurst>(), a = 0
  while a < readings.size {
    ends = List.filled_by(settings.burst_length, i => a + 2 + i).filter(b => b < readings.size)
    b = ends.last_where(b => is_burst(settings.jump_distance, readings, a, b)) else {
      a += 1
      continue
    }

    path = readings[a..b + 1].map(it => it.point)
    step = [readings[a].point, readings[b].point]
    match landmarks.find_where(it => not is_same_side(path, step, it)) {
      some(landmark) => held.push(HeldBurst { first: a + 1, last: b - 1, landmark })
      none => wild.append(List.filled_by(b - a - 1, i => a + 1 + i))
    }

    a = b
  }

  (wild, held)
}

// What a segment of the walk without its wild positions becomes when they're put back.
fn renumbered(plain: Segment, numbers: [Size], held: [HeldBurst]) -> Segment {
  (from, to) = (numbers[plain.from.number], numbers[plain.to.number])
  var reports = List<Report>()
  for number in from + 1..to {
    reason: Reason = match numbers.find(number) {
      some(at) => plain.reports.first_where(it => it.first <= at <= it.last)?.reason else continue
      none => :wild
    }

    if edit reports.last() is some(last) and last.reason == reason and last.last + 1 == number {
      last.last = number
    } else {
      reports.push(Report { reason, first: number, last: number })
    }
  }

  Segment {
    from: Vertex { ..plain.from, number: from },
    to: Vertex { ..plain.to, number: to },
    reports,
    held: held.filter(burst => from < burst.first <= to),
  }
}

fn expect_rules(settings: Settings, route: [Reading], landmarks: [Point]) {
  var readings = copy route
  readings[readings.size - 1].is_finish = true
  (wild, held) = find_bursts(settings, readings, landmarks)
  numbers = List.filled_by(readings.size, i => Size(i)).filter(number => not wild.has(number))
  off = Settings { ..settings, burst_length: 0 }
  places = landmarks.map(it => (Int(it.x), Int(it.y)))
  plain = push_all(off, numbers.map(number => readings[number]), places)
  actual = push_all(settings, readings, places)
  expect plain.skipped.is_empty() and actual.skipped.is_empty()
  expect actual.segments == plain.segments.map(it => renumbered(it, numbers, held))

  // No segment is more than a burst length late, or waits past a monument or a finish.
  for index, pushed in actual.came_at {
    due = numbers[plain.came_at[index]]
    expect due <= pushed <= due + settings.burst_length
    expect readings[due..pushed].all(it => not it.is_monument and not it.is_finish)
  }

  // These don't depend on the model, and go by every position that was pushed.
  line = [actual.segments[0].from] + actual.segments.map(it => it.to)
  for number, Reading { point, is_monument, .. } in readings {
    if is_monument { expect line.has(Vertex { number, point, is_monument }) }
  }

  for landmark in landmarks {
    expect is_same_side(readings.map(it => it.point), line.map(it => it.point), landmark)
  }
}

test "wild positions are dropped exactly, on a grid that's full of ties" (
  sizes: [Tiny; 7],
  positions: List<(Tiny, Tiny, Tiny, Tiny)>,
  landmarks: List<(Tiny, Tiny)>,
) {
  settings = Settings {
    ..tiny_settings(sizes[..5]),
    burst_length: sizes[5],
    jump_distance: sizes[6] / 2,
  }

  readings = ([(2, 2, 0, 0), (2, 3, 0, 0)] + positions).map(((x, y, mark, finish)) => Reading {
    point: Point { x, y },
    is_monument: mark == 3,
    is_finish: finish == 3,
  })

  expect_rules(settings, readings, landmarks.map(((x, y)) => Point { x, y }))
}

test "wild positions are dropped exactly, for a surveyor who wanders under trees" {
  var rng = random.new(u64(each(0..1000)))
  settings = Settings {
    ..draw_settings(edit rng),
    burst_length: if rng.chance(0.2) { 30 } else { rng.between(1, 5) },
    jump_distance: rng.below(4) * 6,
  }

  var readings = List<Reading>(), landmarks = List<Point>(), error = (0, 0), lasts_until = 0
  for number, (x, y) in wander(edit rng) {
    if number >= lasts_until { error = (0, 0) }
    if rng.chance(0.1) {
      error = (rng.between(-150, 150), rng.between(-150, 150))
      lasts_until = number + rng.between(1, settings.burst_length + 2)
    }

    readings.push(Reading {
      point: Point { x: x + error.0, y: y + error.1 },
      is_monument: rng.chance(0.02),
      is_finish: rng.chance(0.02),
    })

    if rng.chance(0.1) {
      landmark = Point { x: x + error.0 / 2 + rng.between(-2, 2), y: y + error.1 / 2 }
      landmarks.insert(rng.below(landmarks.size + 1), landmark)
    }
  }

  expect_rules(settings, readings, landmarks)
}

// This goes by which readings were spoiled, and not by the rule for bursts.
test "no run of up to the burst length leaves a spike, however it's scattered" {
  var rng = random.new(u64(each(0..500)))
  burst_length = if rng.chance(0.2) { 30 } else { rng.between(1, 5) }
  var route: List<(Int, Int)> = [(0, 0)], spoiled = List<(Reason, Size, Size)>()
  for _ in 0..5 {
    first = route.size
    for _ in 0..rng.between(1, burst_length) {
      // A reading has to be off by more than twice as far as the surveyor gets during its run.
      (heading, error) = (rng.float() * tau, F64(burst_length + 1) * (2.5 + 10.0 * rng.float()))
      (dx, dy) = (1000.0 * error * heading.cos(), 1000.0 * error * heading.sin())
      route.push((1000 * route.size + whole(dx), whole(dy)))
    }

    spoiled.push((:wild, first, route.size - 1))
    for _ in 0..rng.between(1, 5) { route.push((1000 * route.size, 0)) }
  }

  segments = simplify(Settings { ..with_tolerance(500), burst_length, jump_distance: 3000 }, route)
  expect segments.size == 1 and reports(segments) == spoiled
}

fn whole(x: F64) -> Int { x.to_int() else panic("it's on the grid") }
