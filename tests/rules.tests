// Checks the rules in NOTES.md and README.md on whole walks, from nothing but what went in and what
// came out.

import random
import /boundary { Settings }
import /src/grid { Point }
import /src/segment { Segment }
import ./model { distance_to_segment, is_same_side, rounding_error }
import ./walks {
  Outcome, Tiny, draw_pause_settings, draw_settings, push_all, readings_along, reports, simplify,
  tiny_settings, wander,
}

fn is_within(limit: Int, point: Point, a: Point, b: Point) -> Bool {
  distance_to_segment(point, a, b) <= F64(limit) + rounding_error
}

fn stays_near(radius: Int, run: [Point]) -> Bool {
  run.all(point => is_within(radius, point, run[0], run[0]))
}

// Whether the position is in a long enough run that stays near the run's first position.
fn is_in_pause(settings: Settings, walked: [Point], number: Size) -> Bool {
  for start in reverse 0..number + 1 {
    end = max(number + 1, start + settings.pause_positions)
    if end <= walked.size and stays_near(settings.pause_radius, walked[start..end]) { return true }
  }

  false
}

// Whether the walk turned back at `tip`, and passed the position both on its way out and on its way
// back. Both have to be within the length of a foot, which was passed twice too and is clear of the
// tip. A leg counts only while the walk has stayed near the tip, so a later visit doesn't.
fn is_retraced_at(
  settings: Settings,
  walked: [Point],
  paused: [Bool],
  number: Int,
  tip: Int,
) -> Bool {
  (turn, length, width) = (walked[tip], settings.retrace_length, settings.retrace_width)
  if not is_within(2 * length, walked[number], turn, turn) { return false }

  var first = tip, last = tip
  while first > 0 and (paused[first] or is_within(2 * length, walked[first], turn, turn)) {
    first -= 1
  }

  while last < walked.size - 1
      and (paused[last] or is_within(2 * length, walked[last], turn, turn)) {
    last += 1
  }

  var has_foot = false, is_passed_twice = number == tip
  for at in first..=last {
    (start, end) = if at < tip { (tip, last) } else { (first, tip) }
    for leg in start..end {
      // A leg to or from a pause ends at whichever position stands for it.
      limit = width + if paused[leg] or paused[leg + 1] { 2 * settings.pause_radius } else { 0 }
      if is_within(limit, walked[at], walked[leg], walked[leg + 1]) {
        is_short = stays_near(length, [walked[at], turn, walked[number]])
        if is_short and not is_within(width, walked[at], turn, turn) { has_foot = true }
        if at == number { is_passed_twice = true }
        break
      }
    }
  }

  has_foot and is_passed_twice
}

fn is_retraced(settings: Settings, walked: [Point], paused: [Bool], number: Int) -> Bool {
  // Any position may be the tip, but the nearest are the likeliest.
  for offset in 0..walked.size {
    for tip in [number - offset, number + offset] {
      if 0 <= tip < walked.size and is_retraced_at(settings, walked, paused, number, tip) {
        return true
      }
    }
  }

  false
}

// Returns the first and last position of each pause. From each position in turn, a run goes on
// while it stays within the radius, up to the next monument. If it's long enough, it's a pause.
// The next run may overlap a pause or a monument by less than a pause, and counts only from there.
fn find_pauses(settings: Settings, walked: [Point], monuments: [Int]) -> List<(Int, Int)> {
  var pauses = List<(Int, Int)>(), done = 0
  for end in monuments + [walked.size - 1] {
    var first = max(done + 2 - settings.pause_positions, 0)
    while first < end {
      var last = first
      while last < end and stays_near(settings.pause_radius, [walked[first], walked[last + 1]]) {
        last += 1
      }

      if last - first + 1 < settings.pause_positions {
        first += 1
      } else {
        begins_at_vertex = first == done and (first == 0 or monuments.has(first))
        pauses.push((if begins_at_vertex { first } else { max(first, done + 1) }, last))
        (done, first) = (last, last + 2 - settings.pause_positions)
      }
    }

    done = end
  }

  pauses
}

// With no landmark in the way, each pause is reported whole, and leaves one vertex at most.
fn expect_pauses_collapse(settings: Settings, route: [(Int, Int)], monuments: [Int]) {
  segments = simplify(settings, route, monuments)
  line = [0] + segments.map(segment => Int(segment.to.number))
  var expected = List<Int>()
  for (first, last) in find_pauses(settings, route.map(((x, y)) => Point { x, y }), monuments) {
    fixed = [first, last].count(end => end == 0 or end == route.size - 1 or monuments.has(end))
    expect line.count(number => first <= number <= last) <= max(fixed, 1)
    for number in first..=last {
      if not line.has(number) { expected.push(number) }
    }
  }

  pauses = reports(segments).filter(((reason, _, _)) => reason == :pause)
  expect pauses.flat_map(((_, first, last)) => List.filled_by(last - first + 1, i => first + i))
    == expected
}

// Wherever it begins, a run that's just long enough to be a pause is reported, or is on the line.
// That leaves out the part before a monument, which had to be settled before the rest was known.
fn expect_no_pause_missed(
  settings: Settings,
  walked: [Point],
  monuments: [Int],
  segments: [Segment],
) {
  for first in 0..walked.size - settings.pause_positions + 1 {
    last = first + settings.pause_positions - 1
    if not stays_near(settings.pause_radius, walked[first..last + 1]) { continue }

    since = monuments.filter(number => first < number < last).last() else first
    for segment in segments {
      for number in max(since, segment.from.number + 1)..min(last + 1, segment.to.number) {
        expect segment.reports.any(it => it.reason == :pause and it.first <= number <= it.last)
      }
    }
  }
}

// Checks that after each push, the next of the segments wasn't overdue.
fn expect_prompt_settling(settings: Settings, walked: [Point], monuments: [Int], outcome: Outcome) {
  Outcome { segments, came_at, .. } = outcome
  var is_reported = List.filled(walked.size, false)
  for (_, first, last) in reports(segments) {
    for number in first..=last { is_reported[number] = true }
  }

  reach = 2 * (settings.retrace_length + settings.retrace_width + settings.pause_radius)
  var standing_since = 0, left_behind = 0
  for now in 0..walked.size {
    while not stays_near(settings.pause_radius, walked[standing_since..now + 1]) {
      standing_since += 1
    }

    // Until the surveyor is known not to be pausing, the walk is where it was just before.
    latest = walked[max(standing_since - 1, 0)..now + 1]
    if monuments.has(now) { left_behind = now }
    while latest.all(point => not is_within(reach, walked[left_behind], point, point)) {
      left_behind += 1
    }

    next = segments.get(came_at.partition_point(at => at <= now)) else continue
    if left_behind > next.to.number {
      beyond = is_reported[next.to.number + 1..left_behind].count(it => not it)
      expect beyond < next.to.number - next.from.number
    }
  }
}

fn expect_rules(
  settings: Settings,
  route: [(Int, Int)],
  monuments: [Int],
  landmarks: [(Int, Int)],
) {
  walked = route.map(((x, y)) => Point { x, y })
  outcome = push_all(settings, readings_along(route, monuments), landmarks)
  segments = outcome.segments
  line = [segments[0].from] + segments.map(segment => segment.to)

  expect outcome.skipped.is_empty()
  expect line[0].number == 0 and line[line.size - 1].number == walked.size - 1
  expect line.all(vertex => vertex.point == walked[vertex.number])
  expect line.filter(vertex => vertex.is_monument).map(vertex => Int(vertex.number)) == monuments
  for (x, y) in landmarks {
    expect is_same_side(walked, line.map(vertex => vertex.point), Point { x, y })
  }

  for index, segment in segments {
    (from, to) = (segment.from, segment.to)
    expect from == line[index] and from.number < to.number
    for number in from.number..to.number {
      expect segment.reports.any(report => report.first <= number <= report.last)
        or is_within(settings.tolerance, walked[number], from.point, to.point)
    }

    var previous = from.number
    for report in segment.reports {
      expect previous < report.first <= report.last < to.number
      previous = report.last
    }
  }

  expect_pauses_collapse(settings, route, monuments)
  expect_no_pause_missed(settings, walked, monuments, segments)
  expect_prompt_settling(settings, walked, monuments, outcome)

  // What's reported is what it's said to be, and is never far from the line.
  paused = List.filled_by(walked.size, number => is_in_pause(settings, walked, number))
  for (reason, first, last) in reports(segments) {
    scribble = if reason == :pause { 2 * settings.pause_radius } else { 0 }
    limit = settings.tolerance + settings.retrace_length + scribble
    for number in first..=last {
      own = segments.first_where(it => it.to.number > number) else panic("the line is unbroken")
      expect is_within(limit, walked[number], own.from.point, own.to.point)
      match reason {
        :pause => { expect paused[number] }
        :retracing => { expect is_retraced(settings, walked, paused, number) }
        :wild => panic("these walks have a burst length of 0")
      }
    }
  }
}

test "the rules hold on a grid that's full of ties" (
  sizes: [Tiny; 5],
  positions: List<(Tiny, Tiny, Tiny)>,
  landmarks: List<(Tiny, Tiny)>,
) {
  settings = tiny_settings(sizes)
  var route: List<(Int, Int)> = [(2, 2), (2, 3)], monuments = List<Int>()
  for (x, y, mark) in positions {
    if mark == 3 { monuments.push(route.size) }
    route.push((x, y))
  }

  expect_rules(settings, route, monuments, landmarks.map(((x, y)) => (Int(x), Int(y))))
}

test "a retraced position is within the length of the foot, and needn't be of the tip" {
  settings = tiny_settings([0, 0, 0, 3, 2])
  route = [(2, 2), (2, 3), (0, 0), (3, 3)]
  expect reports(simplify(settings, route)) == [(:retracing, 1, 2)]
  expect_rules(settings, route, [], [])
}

test "the rules hold for a wandering surveyor" {
  var rng = random.new(u64(each(0..1000)))
  settings = draw_settings(edit rng)
  route = wander(edit rng)
  var monuments = List<Int>(), landmarks = List<(Int, Int)>()
  for number, (x, y) in route {
    if rng.chance(0.03) { monuments.push(number) }
    if rng.chance(0.1) {
      landmarks.push((x + rng.between(-4, 4), y + rng.between(-4, 4)))
    }
  }

  expect_rules(settings, route, monuments, landmarks)
}

// Each leg turns almost back along the one before, at a pace of its own.
fn switchbacks(edit rng: random.Rng) -> List<(Int, Int)> {
  var route: List<(Int, Int)> = [(0, 0)]
  for leg in 0..6 {
    (x, y) = route[route.size - 1]
    dx = rng.between(20, 150) * if leg % 2 == 0 { 1 } else { -1 }
    (dy, count) = (rng.between(-40, 40), rng.between(1, 8))
    for i in 1..=count { route.push((x + dx * i / count, y + dy * i / count)) }
  }

  route
}

test "the rules hold on switchbacks" {
  var rng = random.new(u64(each(0..1000)))
  settings = Settings {
    ..draw_pause_settings(edit rng),
    retrace_length: rng.between(40, 120),
    retrace_width: rng.below(10),
  }

  expect_rules(settings, switchbacks(edit rng), [], [])
}
