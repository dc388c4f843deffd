// One straight piece of the boundary line, and the test that it has to pass.

import ./grid { Leeway, Point }
import ./landmarks { Landmarks }
import ./limits { Limits }
import ./meaning {
  Fraction, are_in_order, farthest, is_faithful, is_reported, is_unmoved, is_within, is_within_at,
  was_pushed,
}
import ./trail { Reason, Role, Trail, Vertex }

part proofs/segment

// A run of positions that needn't be within the tolerance. It includes `first` and `last`.
pub data Report { reason: Reason, first: Size, last: Size }

spec fn Report.agrees_with(self, trail: Trail) -> Bool {
  every number in @first..@last + 1 { trail.has(number) and trail.role(number).reason == @reason }
}

// A burst that wasn't dropped, since that would have moved a landmark. It includes `first` and
// `last`. `landmark` is the lowest index among those that would have moved.
pub data HeldBurst { first: Size, last: Size, landmark: Size }

// A settled piece of the line, which stands for all the positions from one vertex to the next.
pub data Segment {
  from: Vertex,
  to: Vertex,
  // These are in order, and strictly between the two vertices.
  reports: List<Report>,
  // The held bursts that begin after `from`, and no later than `to`, in order.
  held: List<HeldBurst> = [],
}

// Whether its ends are the trail's, and it reports each position's role.
pub spec fn Segment.agrees_with(self, trail: Trail) -> Bool {
  trail.has(@from.number)
    and trail.has(@to.number)
    and was_pushed(@from, trail.history)
    and was_pushed(@to, trail.history)
    and are_in_order(@reports, @from.number, @to.number)
    and every report in @reports { report.agrees_with(trail) }
    and every number in @from.number + 1..@to.number {
      trail.role(number).is_kept or is_reported(number, @reports)
    }
}

pub fn Segment.between(trail: Trail, from: Size, to: Size) -> Segment {
  proved require trail.has(from) and trail.has(to)
  claim result.from.number == from and result.to.number == to and result.agrees_with(trail)

  var reports = List<Report>()
  for number in from + 1..to + 1 {
    // Only wild positions are missing from the trail.
    (previous, pushed) = (trail.pushed_number(number - 1), trail.pushed_number(number))
    if previous + 1 < pushed {
      reports.push(Report { reason: :wild, first: previous + 1, last: pushed - 1 })
    }

    if number == to { break }
    reason = trail.role(number).reason else continue
    if edit reports.last() is some(report)
        and report.reason == reason
        and report.last == pushed - 1 {
      report.last = pushed
    } else {
      reports.push(Report { reason, first: pushed, last: pushed })
    }
  }

  Segment { from: trail.vertex(from), to: trail.vertex(to), reports }
}

pub data Rules { limits: Limits, landmarks: Landmarks }

// A scribble is near what's kept of its pause, and that may have gone with a retracing.
fn Rules.leeway(self, role: Role) -> Leeway {
  Limits { tolerance, pause_radius, retrace_length, .. } = @limits
  match role {
    :walked | :standing => tolerance
    :retraced => tolerance + retrace_length
    :scribble => tolerance + retrace_length + 2 * pause_radius
  }
}

// Whether one segment may stand for the positions between two of the trail's.
pub spec fn Rules.permit(self, trail: Trail, from: Size, to: Size) -> Bool {
  walked = trail.history.points
  trail.first <= from < to < trail.end()
    and every number in from + 1..to {
      is_within(@leeway(trail.role(number)), walked[number], walked[from], walked[to])
    }
    and every landmark in @landmarks.all() { is_unmoved(landmark, walked[from..to + 1]) }
}

pub fn Rules.allow(self, trail: Trail, from: Size, to: Size) -> Bool {
  proved require trail.first <= from < to < trail.end()
  claim if result { @permit(trail, from, to) }

  (a, b) = (trail.point(from), trail.point(to))
  for number in from + 1..to {
    if not trail.point(number).is_near_segment(a, b, @leeway(trail.role(number))) { return false }
  }

  @landmarks.allow_shortcut(trail.path(from, to))
}
