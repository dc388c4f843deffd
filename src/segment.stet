// One straight piece of the boundary line, and the test that it has to pass.

import ./grid { Distance }
import ./landmarks { Landmarks }
import ./trail { Reason, Trail, Vertex }

// A run of positions that needn't be within the tolerance. It includes `first` and `last`.
pub data Report { reason: Reason, first: Size, last: Size }

// A settled piece of the line, which stands for all the positions from one vertex to the next.
pub data Segment {
  from: Vertex,
  to: Vertex,
  // These are in order, and strictly between the two vertices.
  reports: List<Report>,
}

pub fn Segment.between(trail: Trail, from: Size, to: Size) -> Segment {
  var reports = List<Report>()
  for number in from + 1..to {
    reason = trail.role(number).reason else continue
    if edit reports.last() is some(report)
        and report.reason == reason
        and report.last == number - 1 {
      report.last = number
    } else {
      reports.push(Report { reason, first: number, last: number })
    }
  }

  Segment { from: trail.vertex(from), to: trail.vertex(to), reports }
}

pub data Rules { tolerance: Distance, landmarks: Landmarks }

// Whether one segment may stand for the positions between two of the trail's.
pub fn Rules.allow(self, trail: Trail, from: Size, to: Size) -> Bool {
  (a, b) = (trail.point(from), trail.point(to))
  for number in from + 1..to {
    if trail.role(number).is_kept and not trail.point(number).is_near_segment(a, b, @tolerance) {
      return false
    }
  }

  @landmarks.allow_shortcut(trail.path(from, to))
}
