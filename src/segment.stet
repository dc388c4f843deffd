// One straight piece of the boundary line, and the test that it has to pass.

import ./grid { Distance }
import ./landmarks { Landmarks }
import ./meaning { are_in_order, is_reported, is_unmoved, is_within, was_pushed }
import ./trail { Reason, Trail, Vertex }

// A run of positions that needn't be within the tolerance. It includes `first` and `last`.
pub data Report { reason: Reason, first: Size, last: Size }

// A settled piece of the line, which stands for all the positions from one vertex to the next.
pub data Segment {
  from: Vertex,
  to: Vertex,
  // These are in order, and strictly between the two vertices.
  reports: List<Report>,
}

pub fn Segment.between(trail: Trail, from: Size, to: Size) -> Segment {
  proved require trail.has(from) and trail.has(to)
  claim result.from.number == from and was_pushed(result.from, trail.history)
  claim result.to.number == to and was_pushed(result.to, trail.history)
  claim are_in_order(result.reports, from, to)
  claim every number in from + 1..to {
    trail.roles[number - trail.first].is_kept or is_reported(number, result.reports)
  }

  var reports = List<Report>()
  for number in from + 1..to {
    invariant are_in_order(reports, from, number)

    reason = trail.role(number).reason else continue
    if edit reports.last() is some(report)
        and report.reason == reason
        and report.last == number - 1 {
      report.last = number
    } else {
      reports.push(Report { reason, first: number, last: number })
    }
  }

  Segment { from: trail.vertex(from), to: trail.vertex(to), reports }
}

pub data Rules { tolerance: Distance, landmarks: Landmarks }

// Whether one segment may stand for the positions between two of the trail's.
pub fn Rules.allow(self, trail: Trail, from: Size, to: Size) -> Bool {
  proved require trail.first <= from < to < trail.end()
  spec walked = trail.history.points

  claim if result {
    from < to
      and every number in from + 1..to {
        if trail.roles[number - trail.first].is_kept {
          is_within(@tolerance, walked[number], walked[from], walked[to])
        }
      }
      and every landmark in @landmarks.all() { is_unmoved(landmark, walked[from..to + 1]) }
  }

  (a, b) = (trail.point(from), trail.point(to))
  for number in from + 1..to {
    if trail.role(number).is_kept and not trail.point(number).is_near_segment(a, b, @tolerance) {
      return false
    }
  }

  @landmarks.allow_shortcut(trail.path(from, to))
}
