// Drops the wild readings of a receiver that jumps away for a moment, and then jumps back.
//
// A burst is a short run of positions that are all far from A, the position just before it, and
// from B, the one just after. So each position waits here until the longest burst that it could
// begin would have its B.

import ./grid { Distance, Point }
import ./landmarks { Landmarks }
import ./limits { BurstLength, Limits }
import ./meaning {
  History, Readings, Run, are_faithful_to, are_the_held, begins_held_burst, has_jumped, hop_to,
  is_burst, is_faithful, is_held, is_monument_or_finish, is_unbroken, is_walked, is_wild,
  is_without_wild, moves_no_landmark, next_tried, skips_only_wild, was_pushed,
}
import ./segment { HeldBurst, Segment }
import ./trail { Vertex }

part proofs/bursts

pub type Bursts {
  length: BurstLength,
  jump: Distance,
  // The number that the next position will get.
  pub readonly end: Size = 0,
  // The latest position that was passed on, and all that have come since.
  last_passed: Point? = none,
  waiting: List<Vertex> = [],
  // The B of the latest burst that a landmark held. No position before it gets a turn as A.
  held_until: Size = 0,
  // The held bursts that no segment has reached yet.
  held: Deque<HeldBurst> = Deque(),
  // Whether the latest position is a monument or a finish, so that none may wait for a B.
  is_closing: Bool = false,
  pub readonly readings: ProofOnly<Readings>,
  // The number of the last vertex, up to which the held bursts have been given out.
  pub readonly reached: ProofOnly<Int> = proof_only(0),
}
  claim @has_readings()
  claim @is_on_track()
  claim 0 <= @reached <= max(@decided() - 1, 0)
  claim are_the_held(@held.items(), @reached, @decided() - 1, @readings)

// How many positions have been passed on or dropped.
pub spec fn Bursts.decided(self) -> Int { @end - @waiting.size }

// Whether none waits longer than it has to.
pub spec fn Bursts.is_idle(self) -> Bool {
  @waiting.size <= if @is_closing { 0 } else { @length }
}

// Whether they differ only in which held bursts have been given out.
pub spec fn Bursts.is_as_far_as(self, other: Bursts) -> Bool {
  @readings == other.readings and @decided() == other.decided() and @is_idle() == other.is_idle()
}

// Whether a position has just been passed on, and only wild ones were left out since `previous`.
pub spec fn Bursts.has_passed(self, position: Vertex, previous: Int) -> Bool {
  is_walked(position, @readings)
    and position.number == @decided() - 1
    and if previous < 0 {
      position.number == 0
    } else {
      skips_only_wild(previous, position.number, @readings)
    }
}

pub fn Bursts.new(limits: Limits, landmarks: ProofOnly<List<Point>>) -> Bursts {
  Bursts {
    length: limits.burst_length,
    jump: limits.jump_distance,
    readings: proof_only(
      Readings { limits, landmarks, points: [], is_monument: [], is_finish: [] }
    ),
  }
}

// The last position that was added, whether or not it turns out to be wild.
pub fn Bursts.latest(self) -> Point? {
  claim result == @readings.points.last()

  @waiting.last()?.point else @last_passed
}

pub fn Bursts.add(edit self, point: Point, is_monument: Bool) {
  proved require @end < 1 << 56 and @is_idle()
  claim @readings == (old @readings).and_then(point, is_monument)
  claim @decided() == old @decided() and @reached == old @reached
  claim agree_before(@decided(), old @readings, @readings)

  @waiting.push(Vertex { number: @end, point, is_monument })
  @end += 1
  @is_closing = is_monument
  @readings = proof_only(@readings.and_then(point, is_monument))
  proof decisions_stay(old self, @readings)
}

// At a burst length of 0 no position waits, and this is a quicker way to `add` one and get it back.
pub fn Bursts.pass_through(edit self, point: Point, is_monument: Bool) -> Vertex {
  proved require @end < 1 << 56 and @is_idle() and @readings.limits.burst_length == 0
  claim @readings == (old @readings).and_then(point, is_monument)
  claim @decided() == @end and @reached == old @reached and @is_idle()
  claim agree_before(old @decided(), old @readings, @readings)
  claim @has_passed(result, old @decided() - 1)

  @last_passed = point
  @end += 1
  @readings = proof_only(@readings.and_then(point, is_monument))
  Vertex { number: @end - 1, point, is_monument }
}

// Lets the waiting positions go on, since the walk is finished.
pub fn Bursts.finish(edit self) {
  claim @readings == (old @readings).finished()
  claim @decided() == old @decided() and @reached == old @reached
  claim agree_before(@decided(), old @readings, @readings)

  @is_closing = true
  @readings = proof_only(@readings.finished())
  proof decisions_stay(old self, @readings)
}

// Returns the next position that's sure not to be wild.
pub fn Bursts.next(edit self, landmarks: Landmarks) -> Vertex? {
  proved require landmarks.all() == @readings.landmarks
  claim @readings == old @readings and @reached == old @reached and @end == old @end
  claim if result is some(position) {
    @has_passed(position, old @decided() - 1)
  } else {
    @is_idle() and @decided() == old @decided()
  }

  if @waiting.size <= if @is_closing { 0 } else { @length } { return none }

  first = @waiting[0].number
  if @last_passed is some(a) and first > @held_until and @longest(a) is some(size) {
    path = [a] + @waiting[..size + 1].map(position => position.point)
    prove path == @readings.points[first - 1..first + size + 1]
    prove hop_to(first, @readings) == Run { first: first - 1, last: first + size }
    if landmarks.first_moved(path) is some(landmark) {
      burst = HeldBurst { first, last: first + size - 1, landmark }
      prove is_held(burst, @readings) and not is_wild(first, @readings)
      @held.push_back(burst)
      @held_until = first + size
    } else {
      proof wild_hop(first - 1, first + size, @readings)
      @waiting.remove_range(0, size)
    }
  } else {
    proof plain_hop(first, @readings)
  }

  position = @waiting.remove(0)
  @last_passed = position.point
  position
}

// Gives each of the line's new segments the held bursts that it reaches. They end at `to`.
pub fn Bursts.give_held(
  edit self,
  edit segments: List<Segment>,
  history: ProofOnly<History>,
  to: ProofOnly<Int>,
) {
  proved require is_unbroken(segments, @reached, to) and to < @decided()
  proved require every segment in segments { is_faithful(segment, @readings, history) }
  claim is_unbroken(segments, old @reached, to) and @reached == to and @is_as_far_as(old self)
  claim are_faithful_to(segments, @readings, history)

  for at in 0..segments.size {
    invariant @reached == if at == 0 { old @reached } else { segments[at - 1].to.number }

    invariant every i in 0..at {
      are_the_held(segments[i].held, segments[i].from.number, segments[i].to.number, @readings)
    }

    segments[at].held = @take_held(segments[at].to.number)
  }

  prove every i, segment in segments { is_faithful(segment, @readings, history) } by {
    held_is_ignored((old segments)[i], segment, @readings, history)
  }
}

// Removes and returns the held bursts that begin no later than a position.
fn Bursts.take_held(edit self, upto: Size) -> List<HeldBurst> {
  proved require @reached <= upto < @decided()
  claim are_the_held(result, old @reached, upto, @readings) and @reached == upto
  claim @is_as_far_as(old self)

  var taken = List<HeldBurst>()
  while @held.first() is some(burst) and burst.first <= upto {
    decreases @held.size
    invariant taken + @held.items() == old @held.items()

    taken.push(burst)
    @held.pop_front()
  }

  proof held_split(old @held.items(), taken.size, @reached, upto, @decided() - 1, @readings)
  @reached = proof_only(upto)
  taken
}

// Returns how many of the waiting positions make the longest burst after A.
fn Bursts.longest(self, a: Point) -> Size? {
  proved require @last_passed == a
  claim next_tried(@decided() - 1, @readings) == @decided() + (result else 0)
  claim if result is some(size) { 0 < size < @waiting.size }

  // No burst goes on past a position that's near A, which is usually the very first.
  away = @waiting.find_where(position => position.point.is_near(a, @jump)) else @waiting.size
  for size in reverse 1..min(away + 1, @waiting.size) {
    invariant every b in @decided() + size..@end { not is_burst(@decided() - 1, b, @readings) }

    b = @waiting[size].point
    if @waiting[..size].all(position => is_far_off(position.point, a, b, @jump)) {
      prove every number in @decided()..@decided() + size {
        has_jumped(@jump, @readings.points[number], a, b)
      } by {
        prove @readings.points[number] == @waiting[..size][number - @decided()].point
      }

      return size
    }
  }

  none
}

// Whether a point is more than the jump from both A and B, and farther from both than they're
// apart.
fn is_far_off(point: Point, a: Point, b: Point, jump: Distance) -> Bool {
  claim result == has_jumped(jump, point, a, b)

  nearer = min(point.squared_distance(a), point.squared_distance(b))
  nearer > jump * jump and nearer > a.squared_distance(b)
}
