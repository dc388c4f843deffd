// Chooses the line's vertices.
//
// From the last vertex, it tries shortcuts over 2, 4, 8, ... positions until the rules refuse one,
// and then bisects. So a segment of n positions costs about n log n steps, and can be any length.

import ./meaning { Readings, is_faithful, is_unbroken }
import ./segment { Rules, Segment, permitted_is_faithful }
import ./trail { Rank, Trail, leads }

const first_reach = 2

pub type Line {
  // The last vertex.
  pub readonly reached: Rank = 0,
  // The positions after the last vertex that may become vertices, in order.
  candidates: Deque<Rank> = Deque(),
  // How many of them the next shortcut to be tried will cover.
  reach: Int = first_reach,
} where reach >= first_reach

pub fn Line.new() -> Line { Line {} }

pub spec fn Line.waiting(self) -> [Rank] { @candidates.items() }

pub fn Line.offer(edit self, ranks: [Rank]) {
  claim @waiting() == old @waiting() + ranks

  for rank in ranks { @candidates.push_back(rank) }
}

// Returns the segments that can be settled, starting from the last vertex. If `is_closing`, they go
// all the way to the trail's last position.
pub fn Line.settle(
  edit self,
  trail: Trail,
  rules: Rules,
  readings: ProofOnly<Readings>,
  is_closing: Bool,
) -> List<Segment> {
  proved require trail.has_no_monument_between(@reached, trail.end() - 1)
  proved require rules.are_for(trail, readings)
  spec offered = (old @waiting()).last() else old @reached
  proved require leads(@waiting(), @reached, offered) and trail.has(@reached) and trail.has(offered)
  proved require if is_closing { offered == trail.end() - 1 }

  claim is_unbroken(result, trail.number_at(old @reached), trail.number_at(@reached))
  claim @reached >= old @reached
  claim leads(@waiting(), @reached, offered)
  claim if is_closing { @reached >= trail.end() - 1 }
  claim every segment in result { is_faithful(segment, readings, trail.history) }

  var segments = List<Segment>(), from = @reached
  while if is_closing { from < trail.end() - 1 } else { @reach <= @candidates.size } {
    decreases (trail.end() - from, max(2 * @candidates.size - @reach, 0))

    // The segments so far end at `from`, and the candidates go on from there.
    invariant is_unbroken(segments, trail.number_at(@reached), trail.number_at(from))
    invariant leads(@waiting(), from, offered)

    count = min(@reach, @candidates.size)
    var to = @candidates[count - 1]
    if not rules.allow(trail, from, to) {
      to = @bisect(trail, rules, from, count)
    } else if not is_closing or count < @candidates.size {
      @reach *= 2
      continue
    }

    segment = Segment.between(trail, from, to)
    proof permitted_is_faithful(rules, trail, readings, segment, from, to)
    segments.push(segment)
    while @candidates.first() is some(rank) and rank <= to {
      invariant leads(@waiting(), from, offered) or (@candidates.is_empty() and to == offered)

      @candidates.pop_front()
    }

    @reach = first_reach
    from = to
  }

  @reached = from
  segments
}

// Returns where a segment can end, given that a shortcut over `too_many` candidates was refused.
fn Line.bisect(self, trail: Trail, rules: Rules, from: Rank, too_many: Size) -> Rank {
  proved require trail.has(from) and 0 < too_many <= @candidates.size
  proved require every rank in @waiting() { from < rank < trail.end() }
  claim result == from + 1 or @waiting().has(result)
  claim result == from + 1 or rules.permit(trail, from, result)

  // A step to the very next position isn't a shortcut, so it's always allowed.
  var to = from + 1

  // Halving the whole reach starts from the last shortcut that was allowed, so that isn't lost.
  var allowed = 0, refused = @reach
  while refused - allowed > 1 {
    middle = (allowed + refused) / 2
    if middle < too_many and rules.allow(trail, from, @candidates[middle - 1]) {
      (to, allowed) = (@candidates[middle - 1], middle)
    } else {
      refused = middle
    }
  }

  to
}
