// What the claims' words mean. This calls none of the code that it judges, and it never overflows.

import ./grid { Point }
import ./limits { Limits }
import ./segment { Report, Segment }
import ./trail { Reason, Vertex }

// A walk's settings and all that has been pushed, by position number. Only proofs keep this.
pub spec data History { limits: Limits, points: List<Point>, is_monument: List<Bool> }

// These are the limits that README.md promises, so they don't follow the code's constants.
pub spec fn is_on_grid(x: Int, y: Int) -> Bool { max(x.abs(), y.abs()) <= 1_000_000_000_000 }
pub spec fn is_distance(length: Int) -> Bool { 0 <= length <= 1_000_000 }
pub spec fn is_burst_length(count: Int) -> Bool { 0 <= count <= 30 }

// Whether the segments lead from one position to another, always forward and with no gap.
pub spec fn is_unbroken(segments: [Segment], from: Int, to: Int) -> Bool {
  if segments.size == 0 { return from == to }
  segments[0].from.number == from
    and segments[segments.size - 1].to.number == to
    and every i in 1..segments.size { segments[i - 1].to.number == segments[i].from.number }
    and every segment in segments { segment.from.number < segment.to.number }
}

// Whether a segment may stand for its stretch of the walk. Its ends are exactly as they were
// pushed, its reports are in order, it skips no monument, what it doesn't report is within the
// tolerance, what it reports is true and still near, and it moves no landmark.
pub spec fn is_faithful(segment: Segment, history: History, landmarks: [Point]) -> Bool {
  (from, to, limits) = (segment.from, segment.to, history.limits)
  from.number <= to.number
    and was_pushed(from, history)
    and was_pushed(to, history)
    and are_in_order(segment.reports, from.number, to.number)
    and every number in from.number + 1..to.number { not history.is_monument[number] }
    and every number in from.number + 1..to.number {
      is_reported(number, segment.reports)
        or is_within(limits.tolerance, history.points[number], from.point, to.point)
    }
    and every report in segment.reports {
      every number in report.first..report.last + 1 {
        is_justified(report.reason, number, history)
          and is_within(
            farthest(report.reason, limits),
            history.points[number],
            from.point,
            to.point,
          )
      }
    }
    and every landmark in landmarks {
      is_unmoved(landmark, history.points[from.number..to.number + 1])
    }
}

pub spec fn was_pushed(vertex: Vertex, history: History) -> Bool {
  history.points.get(vertex.number) == vertex.point
    and history.is_monument.get(vertex.number) == vertex.is_monument
}

// Whether the reports are strictly between two positions, none is empty, and each ends before any
// later one begins.
pub spec fn are_in_order(reports: [Report], from: Int, to: Int) -> Bool {
  every i, report in reports {
    from < report.first <= report.last < to and every j in 0..i { reports[j].last < report.first }
  }
}

// How far from its segment a reported position can be.
pub spec fn farthest(reason: Reason, limits: Limits) -> Int {
  limits.tolerance
    + limits.retrace_length
    + if reason == :pause { 2 * limits.pause_radius } else { 0 }
}

pub spec fn is_reported(number: Int, reports: [Report]) -> Bool {
  any report in reports { report.first <= number <= report.last }
}

// Whether a position really is what it's reported to be.
pub spec fn is_justified(reason: Reason, number: Int, history: History) -> Bool {
  match reason {
    :pause => is_in_pause(number, history)
    :retracing => is_retraced(number, history)
    :wild => false
  }
}

pub spec fn is_in_pause(number: Int, history: History) -> Bool {
  any run: Run { run.has(number) and is_pause(run, history) }
}

pub spec data Run { first: Int, last: Int }

pub spec fn Run.has(self, number: Int) -> Bool { @first <= number <= @last }

// Whether enough positions in a row stay near the first of them.
pub spec fn is_pause(run: Run, history: History) -> Bool {
  History { limits, points, .. } = history
  0 <= run.first <= run.last < points.size
    and run.last - run.first + 1 >= limits.pause_positions
    and every number in run.first..run.last + 1 {
      are_near(limits.pause_radius, points[number], points[run.first])
    }
}

// Whether a position is the tip of a retracing, or was passed on both of its ways.
pub spec fn is_retraced(number: Int, history: History) -> Bool {
  any trip: Trip { is_retraced_by(trip, number, history) }
}

// A run of positions that turns back at `tip`, and leaves the line at `foot`.
pub spec data Trip { run: Run, tip: Int, foot: Int }

pub spec fn is_retraced_by(trip: Trip, number: Int, history: History) -> Bool {
  is_retracing(trip, history)
    and trip.run.has(number)
    and (number == trip.tip or is_passed_twice(number, trip.run, trip.tip, history))
}

// Whether a trip goes farther than the width and comes back, and is short apart from its pauses.
pub spec fn is_retracing(trip: Trip, history: History) -> Bool {
  Trip { run, tip, foot } = trip
  is_short(run, foot, history)
    and run.has(tip)
    and not are_near(history.limits.retrace_width, history.points[foot], history.points[tip])
    and is_passed_twice(foot, run, tip, history)
}

pub spec fn is_short(run: Run, foot: Int, history: History) -> Bool {
  History { limits, points, .. } = history
  0 <= run.first <= foot <= run.last < points.size and every number in run.first..run.last + 1 {
    is_in_pause(number, history) or are_near(limits.retrace_length, points[number], points[foot])
  }
}

// Whether a position on the way out is beside a leg of the way back, or the other way around.
pub spec fn is_passed_twice(number: Int, run: Run, tip: Int, history: History) -> Bool {
  any leg: Run {
    is_beside(number, leg, history)
      and if number < tip { tip <= leg.first <= run.last } else { run.first <= leg.last <= tip }
  }
}

pub spec fn is_beside(number: Int, leg: Run, history: History) -> Bool {
  History { limits, points, .. } = history
  0 <= number < points.size
    and is_leg(leg, history)
    and is_within(limits.retrace_width, points[number], points[leg.first], points[leg.last])
}

// Whether the walk goes straight from a run's first position to its last, apart from any pause.
pub spec fn is_leg(run: Run, history: History) -> Bool {
  0 <= run.first < run.last < history.points.size
    and every number in run.first + 1..run.last { is_in_pause(number, history) }
}

pub spec fn are_near(limit: Int, a: Point, b: Point) -> Bool {
  (b.x - a.x) * (b.x - a.x) + (b.y - a.y) * (b.y - a.y) <= limit * limit
}

// Whether some point of the segment from a to b is at most `limit` from p.
pub spec fn is_within(limit: Int, p: Point, a: Point, b: Point) -> Bool {
  any along: Fraction { is_within_at(limit, p, a, b, along) }
}

pub spec data Fraction { part: Int, whole: Int }

// The same, for the point that's some fraction of the way along.
pub spec fn is_within_at(limit: Int, p: Point, a: Point, b: Point, along: Fraction) -> Bool {
  Fraction { part, whole } = along
  dx = whole * (p.x - a.x) - part * (b.x - a.x)
  dy = whole * (p.y - a.y) - part * (b.y - a.y)
  0 <= part <= whole and whole > 0 and dx * dx + dy * dy <= limit * limit * whole * whole
}

// Whether a landmark is on the same side of a path and of its shortcut. Either both touch it, or
// neither does and the loop that they make doesn't wind around it.
pub spec fn is_unmoved(landmark: Point, path: [Point]) -> Bool {
  if path.size < 2 { return true }
  (first, last) = (path[0], path[path.size - 1])
  if touches(path, landmark) { return lies_on(landmark, first, last) }
  not lies_on(landmark, first, last) and net_passes(path, landmark) == passes(first, last, landmark)
}

pub spec fn touches(path: [Point], p: Point) -> Bool {
  any i in 1..path.size { lies_on(p, path[i - 1], path[i]) }
}

pub spec fn lies_on(p: Point, a: Point, b: Point) -> Bool {
  turn(p, a, b) == 0
    and min(a.x, b.x) <= p.x <= max(a.x, b.x)
    and min(a.y, b.y) <= p.y <= max(a.y, b.y)
}

// How many more times the path passes due east of p going north than going south.
pub spec fn net_passes(path: [Point], p: Point) -> Int {
  if path.size < 2 { return 0 }
  net_passes(path[..path.size - 1], p) + passes(path[path.size - 2], path[path.size - 1], p)
}

pub spec fn passes(a: Point, b: Point, p: Point) -> Int {
  if a.y <= p.y < b.y and turn(p, a, b) > 0 { return 1 }
  if b.y <= p.y < a.y and turn(p, a, b) < 0 { return -1 }
  0
}

// Positive if someone at p turns left to follow a step from a to b, and negative if right.
pub spec fn turn(p: Point, a: Point, b: Point) -> Int {
  (a.x - p.x) * (b.y - p.y) - (a.y - p.y) * (b.x - p.x)
}
