// One straight piece of the boundary line, and the test that it has to pass.

import ./grid { Distance }
import ./landmarks { Landmarks }
import ./trail { Trail, Vertex }

// A settled piece of the line, which stands for all the positions from one vertex to the next.
pub data Segment { from: Vertex, to: Vertex }

pub fn Segment.between(trail: Trail, from: Size, to: Size) -> Segment {
  Segment { from: trail.vertex(from), to: trail.vertex(to) }
}

pub data Rules { tolerance: Distance, landmarks: Landmarks }

// Whether one segment may stand for the positions between two of the trail's.
pub fn Rules.allow(self, trail: Trail, from: Size, to: Size) -> Bool {
  (a, b) = (trail.point(from), trail.point(to))
  for number in from + 1..to {
    if not trail.point(number).is_near_segment(a, b, @tolerance) { return false }
  }

  @landmarks.allow_shortcut(trail.path(from, to))
}
