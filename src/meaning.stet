// What the claims' words mean. This calls none of the code that it judges, and it never overflows.

import ./grid { Point }
import ./limits { Limits }
import ./segment { HeldBurst, Report, Segment }
import ./trail { Reason, Vertex }

// A walk's settings and all that has been accepted, by position number. Only proofs keep this.
pub spec data Readings {
  limits: Limits,
  landmarks: List<Point>,
  points: List<Point>,
  is_monument: List<Bool>,
  // Whether the walk was finished while this was its last position.
  is_finish: List<Bool>,
}

pub spec fn Readings.and_then(self, point: Point, is_monument: Bool) -> Readings {
  Readings {
    ..self,
    points: @points + [point],
    is_monument: @is_monument + [is_monument],
    is_finish: @is_finish + [false],
  }
}

pub spec fn Readings.finished(self) -> Readings {
  if @is_finish.size == 0 { return self }
  Readings { ..self, is_finish: @is_finish.with_item_at(@is_finish.size - 1, true) }
}

// The walk without its wild positions, by rank. Pauses and retracings are judged by this.
pub spec data History {
  limits: Limits,
  points: List<Point>,
  is_monument: List<Bool>,
  numbers: List<Int>,
}

// These are the limits that README.md promises, so they don't follow the code's constants.
pub spec fn is_on_grid(x: Int, y: Int) -> Bool { max(x.abs(), y.abs()) <= 1_000_000_000_000 }
pub spec fn is_distance(length: Int) -> Bool { 0 <= length <= 1_000_000 }
pub spec fn is_burst_length(count: Int) -> Bool { 0 <= count <= 30 }

// Whether a position that's pushed next is to be skipped.
pub spec fn is_repeat(x: Int, y: Int, is_monument: Bool, readings: Readings) -> Bool {
  readings.limits.skip_repeats
    and not is_monument
    and readings.points.last() is some(last)
    and last.x == x
    and last.y == y
}

// Whether the segments lead from one position to another, always forward and with no gap.
pub spec fn is_unbroken(segments: [Segment], from: Int, to: Int) -> Bool {
  if segments.size == 0 { return from == to }
  segments[0].from.number == from
    and segments[segments.size - 1].to.number == to
    and every i in 1..segments.size { segments[i - 1].to.number == segments[i].from.number }
    and every segment in segments { segment.from.number < segment.to.number }
}

// Whether each segment is faithful, and gives just the held bursts that it reaches.
pub spec fn are_faithful_to(segments: [Segment], readings: Readings, history: History) -> Bool {
  every segment in segments {
    is_faithful(segment, readings, history)
      and are_the_held(segment.held, segment.from.number, segment.to.number, readings)
  }
}

// Whether a segment may stand for its stretch of the walk. Its ends are exactly as they were
// pushed, its reports are in order, it skips no monument, what it doesn't report is within the
// tolerance and isn't wild, what it reports is true, and it moves no landmark.
pub spec fn is_faithful(segment: Segment, readings: Readings, history: History) -> Bool {
  opaque
  Segment { from, to, reports, .. } = segment
  Readings { limits, landmarks, points, is_monument, .. } = readings
  from.number <= to.number
    and is_walked(from, readings)
    and is_walked(to, readings)
    and are_in_order(reports, from.number, to.number)
    and every number in from.number + 1..to.number { not is_monument[number] }
    and every number in from.number + 1..to.number {
      is_reported(number, reports)
        or (is_within(limits.tolerance, points[number], from.point, to.point)
          and not is_wild(number, readings))
    }
    and every report in reports {
      every number in report.first..report.last + 1 {
        is_rightly_reported(report.reason, number, from.point, to.point, readings, history)
      }
    }
    and every landmark in landmarks { is_unmoved(landmark, points[from.number..to.number + 1]) }
}

// Whether a position is what it's reported to be and, unless it's wild, is near the segment from a
// to b.
pub spec fn is_rightly_reported(
  reason: Reason,
  number: Int,
  a: Point,
  b: Point,
  readings: Readings,
  history: History,
) -> Bool {
  if is_wild(number, readings) { return reason == :wild }
  0 <= number < readings.points.size
    and is_within(farthest(reason, readings.limits), readings.points[number], a, b)
    and any rank, other in history.numbers {
      other == number and is_justified(reason, rank, history)
    }
}

pub spec fn was_pushed(vertex: Vertex, readings: Readings) -> Bool {
  readings.points.get(vertex.number) == vertex.point
    and readings.is_monument.get(vertex.number) == vertex.is_monument
}

pub spec fn is_walked(vertex: Vertex, readings: Readings) -> Bool {
  was_pushed(vertex, readings) and not is_wild(vertex.number, readings)
}

// Whether the history has just the positions that aren't wild, in order, as far as it goes.
pub spec fn is_without_wild(history: History, readings: Readings) -> Bool {
  opaque
  numbers = history.numbers
  history.limits == readings.limits
    and history.points.size == numbers.size
    and history.is_monument.size == numbers.size
    and (numbers.size == 0 or numbers[0] == 0)
    and every rank, number in numbers {
      readings.points.get(number) == history.points[rank]
        and readings.is_monument.get(number) == history.is_monument[rank]
        and not is_wild(number, readings)
    }
    and every rank in 1..numbers.size {
      skips_only_wild(numbers[rank - 1], numbers[rank], readings)
    }
}

// Whether a step forward leaves out only wild positions, and no monument, and moves no landmark.
pub spec fn skips_only_wild(from: Int, to: Int, readings: Readings) -> Bool {
  from < to and moves_no_landmark(from, to, readings) and every number in from + 1..to {
    is_wild(number, readings) and readings.is_monument.get(number) == false
  }
}

pub spec fn moves_no_landmark(from: Int, to: Int, readings: Readings) -> Bool {
  0 <= from <= to < readings.points.size
    and every landmark in readings.landmarks { is_unmoved(landmark, readings.points[from..to + 1]) }
}

// Whether the positions between A and B are a burst.
pub spec fn is_burst(a: Int, b: Int, readings: Readings) -> Bool {
  Readings { limits, points, .. } = readings
  0 <= a
    and b < points.size
    and 1 <= b - a - 1 <= limits.burst_length
    and every number in a + 1..b {
      not is_monument_or_finish(number, readings)
        and has_jumped(limits.jump_distance, points[number], points[a], points[b])
    }
}

// The line has to settle at such a position.
pub spec fn is_monument_or_finish(number: Int, readings: Readings) -> Bool {
  readings.is_monument.get(number) == true or readings.is_finish.get(number) == true
}

// Whether p is more than the jump from both a and b, and farther from both than they're apart.
pub spec fn has_jumped(jump: Int, p: Point, a: Point, b: Point) -> Bool {
  opaque
  not are_near(jump, p, a)
    and not are_near(jump, p, b)
    and squared_length(p, a) > squared_length(a, b)
    and squared_length(p, b) > squared_length(a, b)
}

pub spec fn squared_length(a: Point, b: Point) -> Int {
  (b.x - a.x) * (b.x - a.x) + (b.y - a.y) * (b.y - a.y)
}

// The position that's tried as A after this one: the B of its longest burst, or else the next.
pub spec fn next_tried(a: Int, readings: Readings) -> Int {
  opaque

  claim result == a + 1 or is_burst(a, result, readings)
  claim every b in a + 2..readings.points.size {
    if is_burst(a, b, readings) { b <= result }
  }

  for b in reverse a + 2..readings.points.size {
    if is_burst(a, b, readings) { return b }
  }

  a + 1
}

// The positions that are tried as A, from the walk's first, cut it into hops. This is the first hop
// that reaches a position. Any position that's strictly inside its hop is in a burst that's taken.
pub spec fn hop_to(number: Int, readings: Readings) -> Run {
  claim if number <= 0 {
    result == Run { first: 0, last: 0 }
  } else {
    0 <= result.first < number <= result.last and result.last == next_tried(result.first, readings)
  }

  if number <= 0 { return Run { first: 0, last: 0 } }
  hop = hop_to(number - 1, readings)
  if number <= hop.last {
    hop
  } else {
    Run { first: hop.last, last: next_tried(hop.last, readings) }
  }
}

// Whether a position is in a burst that no landmark holds.
pub spec fn is_wild(number: Int, readings: Readings) -> Bool {
  opaque
  hop = hop_to(number, readings)
  hop.first < number < hop.last and moves_no_landmark(hop.first, hop.last, readings)
}

// Whether a position is the first of a burst that a landmark holds.
pub spec fn begins_held_burst(number: Int, readings: Readings) -> Bool {
  hop = hop_to(number, readings)
  hop.first + 1 == number and number < hop.last and not is_wild(number, readings)
}

// Whether it's one whole burst, and names the first landmark that dropping it would move.
pub spec fn is_held(burst: HeldBurst, readings: Readings) -> Bool {
  opaque
  Readings { landmarks, points, .. } = readings
  (a, b) = (burst.first - 1, burst.last + 1)
  hop_to(burst.first, readings) == Run { first: a, last: b }
    and is_burst(a, b, readings)
    and burst.landmark < landmarks.size
    and not is_unmoved(landmarks[burst.landmark], points[a..b + 1])
    and every index in 0..burst.landmark { is_unmoved(landmarks[index], points[a..b + 1]) }
}

// Whether these are all the held bursts that begin after `from` and no later than `to`, in order.
pub spec fn are_the_held(bursts: [HeldBurst], from: Int, to: Int, readings: Readings) -> Bool {
  every i, burst in bursts {
    is_held(burst, readings)
      and from < burst.first <= to
      and every j in 0..i { bursts[j].first < burst.first }
  }
    and every number in from + 1..to + 1 {
      if begins_held_burst(number, readings) {
        any burst in bursts { burst.first == number }
      }
    }
}

// Whether the reports are strictly between two positions, none is empty, and each ends before any
// later one begins.
pub spec fn are_in_order(reports: [Report], from: Int, to: Int) -> Bool {
  every i, report in reports {
    from < report.first <= report.last < to and every j in 0..i { reports[j].last < report.first }
  }
}

// How far from its segment a position in a pause or a retracing can be.
pub spec fn farthest(reason: Reason, limits: Limits) -> Int {
  limits.tolerance
    + limits.retrace_length
    + if reason == :pause { 2 * limits.pause_radius } else { 0 }
}

pub spec fn is_reported(number: Int, reports: [Report]) -> Bool {
  any report in reports { report.first <= number <= report.last }
}

// Whether a position of the history really is what it's reported to be.
pub spec fn is_justified(reason: Reason, rank: Int, history: History) -> Bool {
  match reason {
    :pause => is_in_pause(rank, history)
    :retracing => is_retraced(rank, history)
    :wild => false
  }
}

pub spec fn is_in_pause(rank: Int, history: History) -> Bool {
  any run: Run { run.has(rank) and is_pause(run, history) }
}

pub spec data Run { first: Int, last: Int }

pub spec fn Run.has(self, rank: Int) -> Bool { @first <= rank <= @last }

// Whether enough positions in a row stay near the first of them.
pub spec fn is_pause(run: Run, history: History) -> Bool {
  History { limits, points, .. } = history
  0 <= run.first <= run.last < points.size
    and run.last - run.first + 1 >= limits.pause_positions
    and every rank in run.first..run.last + 1 {
      are_near(limits.pause_radius, points[rank], points[run.first])
    }
}

// Whether a position is the tip of a retracing, or was passed on both of its ways.
pub spec fn is_retraced(rank: Int, history: History) -> Bool {
  any trip: Trip { is_retraced_by(trip, rank, history) }
}

// A run of positions that turns back at `tip`, and leaves the line at `foot`.
pub spec data Trip { run: Run, tip: Int, foot: Int }

pub spec fn is_retraced_by(trip: Trip, rank: Int, history: History) -> Bool {
  is_retracing(trip, history)
    and trip.run.has(rank)
    and (rank == trip.tip or is_passed_twice(rank, trip.run, trip.tip, history))
}

// Whether a trip goes farther than the width and comes back, and is short apart from its pauses.
pub spec fn is_retracing(trip: Trip, history: History) -> Bool {
  Trip { run, tip, foot } = trip
  is_short(run, foot, history)
    and run.has(tip)
    and not are_near(history.limits.retrace_width, history.points[foot], history.points[tip])
    and is_passed_twice(foot, run, tip, history)
}

pub spec fn is_short(run: Run, foot: Int, history: History) -> Bool {
  History { limits, points, .. } = history
  0 <= run.first <= foot <= run.last < points.size and every rank in run.first..run.last + 1 {
    is_in_pause(rank, history) or are_near(limits.retrace_length, points[rank], points[foot])
  }
}

// Whether a position on the way out is beside a leg of the way back, or the other way around.
pub spec fn is_passed_twice(rank: Int, run: Run, tip: Int, history: History) -> Bool {
  any leg: Run {
    is_beside(rank, leg, history)
      and if rank < tip { tip <= leg.first <= run.last } else { run.first <= leg.last <= tip }
  }
}

pub spec fn is_beside(rank: Int, leg: Run, history: History) -> Bool {
  History { limits, points, .. } = history
  0 <= rank < points.size
    and is_leg(leg, history)
    and is_within(limits.retrace_width, points[rank], points[leg.first], points[leg.last])
}

// Whether the walk goes straight from a run's first position to its last, apart from any pause.
pub spec fn is_leg(run: Run, history: History) -> Bool {
  0 <= run.first < run.last < history.points.size
    and every rank in run.first + 1..run.last { is_in_pause(rank, history) }
}

pub spec fn are_near(limit: Int, a: Point, b: Point) -> Bool {
  (b.x - a.x) * (b.x - a.x) + (b.y - a.y) * (b.y - a.y) <= limit * limit
}

// Whether some point of the segment from a to b is at most `limit` from p.
pub spec fn is_within(limit: Int, p: Point, a: Point, b: Point) -> Bool {
  any along: Fraction { is_within_at(limit, p, a, b, along) }
}

pub spec data Fraction { part: Int, whole: Int }

// The same, for the point that's some fraction of the way along.
pub spec fn is_within_at(limit: Int, p: Point, a: Point, b: Point, along: Fraction) -> Bool {
  Fraction { part, whole } = along
  dx = whole * (p.x - a.x) - part * (b.x - a.x)
  dy = whole * (p.y - a.y) - part * (b.y - a.y)
  0 <= part <= whole and whole > 0 and dx * dx + dy * dy <= limit * limit * whole * whole
}

// Whether a landmark is on the same side of a path and of its shortcut. Either both touch it, or
// neither does and the loop that they make doesn't wind around it.
pub spec fn is_unmoved(landmark: Point, path: [Point]) -> Bool {
  if path.size < 2 { return true }
  (first, last) = (path[0], path[path.size - 1])
  if touches(path, landmark) { return lies_on(landmark, first, last) }
  not lies_on(landmark, first, last) and net_passes(path, landmark) == passes(first, last, landmark)
}

pub spec fn touches(path: [Point], p: Point) -> Bool {
  any i in 1..path.size { lies_on(p, path[i - 1], path[i]) }
}

pub spec fn lies_on(p: Point, a: Point, b: Point) -> Bool {
  turn(p, a, b) == 0
    and min(a.x, b.x) <= p.x <= max(a.x, b.x)
    and min(a.y, b.y) <= p.y <= max(a.y, b.y)
}

// How many more times the path passes due east of p going north than going south.
pub spec fn net_passes(path: [Point], p: Point) -> Int {
  if path.size < 2 { return 0 }
  net_passes(path[..path.size - 1], p) + passes(path[path.size - 2], path[path.size - 1], p)
}

pub spec fn passes(a: Point, b: Point, p: Point) -> Int {
  if a.y <= p.y < b.y and turn(p, a, b) > 0 { return 1 }
  if b.y <= p.y < a.y and turn(p, a, b) < 0 { return -1 }
  0
}

// Positive if someone at p turns left to follow a step from a to b, and negative if right.
pub spec fn turn(p: Point, a: Point, b: Point) -> Int {
  (a.x - p.x) * (b.y - p.y) - (a.y - p.y) * (b.x - p.x)
}
