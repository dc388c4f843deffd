// One straight piece of the boundary line, and the test that it has to pass.

import ./grid { Leeway, Point }
import ./landmarks { Landmarks }
import ./limits { Limits }
import ./meaning {
  Fraction, History, Readings, are_in_order, farthest, is_faithful, is_justified, is_reported,
  is_rightly_reported, is_unmoved, is_walked, is_wild, is_within, is_within_at, is_without_wild,
  skips_only_wild,
}
import ./sides { are_on_one_side, shortcut_keeps_side }
import ./trail { Rank, Reason, Role, Trail, Vertex, grows_into, stays_justified }

part proofs/segment

// A run of positions that needn't be within the tolerance. It includes `first` and `last`.
pub data Report { reason: Reason, first: Size, last: Size }

// A burst that wasn't dropped, since that would have moved a landmark. It includes `first` and
// `last`. `landmark` is the lowest index among those that would have moved.
pub data HeldBurst { first: Size, last: Size, landmark: Size }

// A settled piece of the line, which stands for all the positions from one vertex to the next.
pub data Segment {
  from: Vertex,
  to: Vertex,
  // These are in order, and strictly between the two vertices.
  reports: List<Report>,
  // The held bursts that begin after `from`, and no later than `to`, in order.
  held: List<HeldBurst> = [],
}

// Whether its ends are these two of the trail's, and it reports what's between them.
pub spec fn Segment.agrees_with(self, trail: Trail, from: Rank, to: Rank) -> Bool {
  opaque
  trail.has(from)
    and trail.has(to)
    and @from == trail.vertex(from)
    and @to == trail.vertex(to)
    and are_in_order(@reports, @from.number, @to.number)
    and gives_roles(@reports, trail, from, to)
    and gives_gaps(@reports, trail, from, to)
}

// Whether the positions between two of the trail's are reported just as their roles say.
spec fn gives_roles(reports: [Report], trail: Trail, from: Int, to: Int) -> Bool {
  every rank in from + 1..to {
    trail.has(rank) and gives(reports, trail.number_at(rank), trail.role(rank).reason)
  }
}

// Whether the positions that are missing there are reported as wild.
spec fn gives_gaps(reports: [Report], trail: Trail, from: Int, to: Int) -> Bool {
  every rank in from + 1..to + 1 {
    every number in trail.number_at(rank - 1) + 1..trail.number_at(rank) {
      gives(reports, number, some(:wild))
    }
  }
}

spec fn gives(reports: [Report], number: Int, reason: Reason?) -> Bool {
  (reason is none or is_reported(number, reports)) and every report in reports {
    if report.first <= number <= report.last { reason == report.reason }
  }
}

pub fn Segment.between(trail: Trail, from: Rank, to: Rank) -> Segment {
  proved require trail.has(from) and trail.has(to) and from <= to
  claim result.from.number == trail.number_at(from) and result.to.number == trail.number_at(to)
  claim result.agrees_with(trail, from, to) and result.held.size == 0

  var reports = List<Report>()
  for rank in from + 1..to + 1 {
    invariant are_in_order(reports, trail.number_at(from), trail.number_at(rank - 1) + 1)
    invariant gives_roles(reports, trail, from, rank) and gives_gaps(reports, trail, from, rank - 1)

    // Only wild positions are missing from the trail.
    (previous, number) = (trail.number(rank - 1), trail.number(rank))
    if previous + 1 < number {
      reports.push(Report { reason: :wild, first: previous + 1, last: number - 1 })
    }

    if rank == to { break }
    reason = trail.role(rank).reason else continue
    if edit reports.last() is some(report)
        and report.reason == reason
        and report.last == number - 1 {
      report.last = number
    } else {
      reports.push(Report { reason, first: number, last: number })
    }
  }

  Segment { from: trail.vertex(from), to: trail.vertex(to), reports }
}

pub data Rules { limits: Limits, landmarks: Landmarks }

// Whether the rules and the trail both belong to these readings.
pub spec fn Rules.are_for(self, trail: Trail, readings: Readings) -> Bool {
  @limits == trail.history.limits
    and @limits == readings.limits
    and @landmarks.all() == readings.landmarks
    and is_without_wild(trail.history, readings)
}

// A scribble is near what's kept of its pause, and that may have gone with a retracing.
fn Rules.leeway(self, role: Role) -> Leeway {
  Limits { tolerance, pause_radius, retrace_length, .. } = @limits
  match role {
    :walked | :standing => tolerance
    :retraced => tolerance + retrace_length
    :scribble => tolerance + retrace_length + 2 * pause_radius
  }
}

// Whether one segment may stand for the positions between two of the trail's.
pub spec fn Rules.permit(self, trail: Trail, from: Rank, to: Rank) -> Bool {
  walked = trail.history.points
  trail.first <= from < to < trail.end()
    and every rank in from + 1..to {
      is_within(@leeway(trail.role(rank)), walked[rank], walked[from], walked[to])
    }
    and every landmark in @landmarks.all() { is_unmoved(landmark, walked[from..to + 1]) }
}

pub fn Rules.allow(self, trail: Trail, from: Rank, to: Rank) -> Bool {
  proved require trail.first <= from < to < trail.end()
  claim if result { @permit(trail, from, to) }

  (a, b) = (trail.point(from), trail.point(to))
  for rank in from + 1..to {
    if not trail.point(rank).is_near_segment(a, b, @leeway(trail.role(rank))) { return false }
  }

  @landmarks.allow_shortcut(trail.path(from, to))
}
