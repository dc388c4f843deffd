// Chooses the line's vertices.
//
// From the last vertex, it tries shortcuts over 2, 4, 8, ... positions until the rules refuse one,
// and then bisects. So a segment of n positions costs about n log n steps, and can be any length.

import ./segment { Rules, Segment }
import ./trail { Trail }

const first_reach = 2

pub type Line {
  // The positions after the last vertex that may become vertices, in order.
  candidates: Deque<Size> = Deque(),
  // How many of them the next shortcut to be tried will cover.
  reach: Int = first_reach,
} where reach >= first_reach

pub fn Line.new() -> Line { Line {} }

pub fn Line.offer(edit self, numbers: [Size]) {
  for number in numbers { @candidates.push_back(number) }
}

// Returns the segments that can be settled, starting from the trail's first position. If
// `is_closing`, they go all the way to its last.
pub fn Line.settle(edit self, trail: Trail, rules: Rules, is_closing: Bool) -> List<Segment> {
  var segments = List<Segment>(), from = trail.first
  while if is_closing { from < trail.end() - 1 } else { @reach <= @candidates.size } {
    count = min(@reach, @candidates.size)
    var to = @candidates[count - 1]
    if not rules.allow(trail, from, to) {
      to = @bisect(trail, rules, from, count)
    } else if not is_closing or count < @candidates.size {
      @reach *= 2
      continue
    }

    segments.push(Segment.between(trail, from, to))
    while @candidates.first() is some(number) and number <= to { @candidates.pop_front() }
    @reach = first_reach
    from = to
  }

  segments
}

// Returns where a segment can end, given that a shortcut over `too_many` candidates was refused.
fn Line.bisect(self, trail: Trail, rules: Rules, from: Size, too_many: Size) -> Size {
  // A step to the very next position isn't a shortcut, so it's always allowed.
  var to = from + 1, allowed = 0, refused = too_many
  while refused - allowed > 1 {
    middle = (allowed + refused) / 2
    candidate = @candidates[middle - 1]
    if rules.allow(trail, from, candidate) {
      (to, allowed) = (candidate, middle)
    } else {
      refused = middle
    }
  }

  to
}
