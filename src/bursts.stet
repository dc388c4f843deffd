// Drops the wild readings of a receiver that jumps away for a moment, and then jumps back.
//
// A burst is a short run of positions that are all far from A, the position just before it, and
// from B, the one just after. So each position waits here until the longest burst that it could
// begin would have its B.

import ./grid { Distance, Point }
import ./logbook { Position }
import ./meaning {
  History, Readings, Run, are_faithful_to, are_the_held, begins_held_burst, has_jumped, hop_to,
  is_burst, is_faithful, is_held, is_monument_or_finish, is_unbroken, is_wild, is_without_wild,
  moves_no_landmark, next_tried, skips_only_wild,
}
import ./segment { HeldBurst, Rules, Segment }

part proofs/bursts

pub type Bursts {
  // The latest position that was passed on, and all that have come since.
  last_passed: Point? = none,
  waiting: List<Position> = [],
  // The number of the B of the latest held burst. No position before it gets a turn as A.
  held_until: Size = 0,
  // The held bursts that no segment has reached yet.
  held: Deque<HeldBurst> = Deque(),
}

// Whether it has been given just these readings, has decided rightly, and has given out the held
// bursts up to the vertex with the number `reached`.
pub spec fn Bursts.fit(self, readings: Readings, reached: Int) -> Bool {
  @has_readings(readings)
    and @is_on_track(readings)
    and 0 <= reached <= max(@decided(readings) - 1, 0)
    and are_the_held(@held.items(), reached, @decided(readings) - 1, readings)
}

pub spec fn Bursts.waiting_count(self) -> Int { @waiting.size }

// How many positions have been passed on or dropped.
pub spec fn Bursts.decided(self, readings: Readings) -> Int { readings.points.size - @waiting.size }

// Whether none waits longer than it has to.
pub spec fn Bursts.is_idle(self, readings: Readings) -> Bool {
  @waiting.size <= if ends_closed(readings) { 0 } else { readings.limits.burst_length }
}

// Whether the latest position is a monument or a finish, so that none may wait for a B.
pub spec fn ends_closed(readings: Readings) -> Bool {
  is_monument_or_finish(readings.points.size - 1, readings)
}

// Whether a position has just been passed on, and only wild ones were left out since `previous`. If
// there's none, nothing has been decided since then.
pub spec fn Bursts.has_passed(self, passed: Position?, previous: Int, readings: Readings) -> Bool {
  position = passed else return previous == @decided(readings) - 1
  position.is_among(readings)
    and not is_wild(position.number, readings)
    and position.number == @decided(readings) - 1
    and if previous < 0 {
      position.number == 0
    } else {
      skips_only_wild(previous, position.number, readings)
    }
}

pub fn Bursts.new() -> Bursts { Bursts {} }

// Takes the position that comes after the readings `before`. That lets the earliest go on, if it
// has now waited for all that could be a burst's B.
pub fn Bursts.add(
  edit self,
  position: Position,
  rules: Rules,
  before: ProofOnly<Readings>,
  reached: ProofOnly<Int>,
) -> Position? {
  spec readings = before.and_then(position.point, position.is_monument)
  proved require rules.limits == before.limits and rules.landmarks.all() == before.landmarks
  proved require @fit(before, reached) and @is_idle(before)
  proved require position.number == before.points.size
  claim @fit(readings, reached) and @waiting_count() <= rules.limits.burst_length
  claim agree_before(old @decided(before), before, readings)
  claim @has_passed(result, old @decided(before) - 1, readings)

  proof decisions_stay(self, reached, before, readings)

  // This only saves time, since no position has to wait.
  if rules.limits.burst_length == 0 {
    @last_passed = position.point
    return position
  }

  @waiting.push(position)
  if @waiting.size <= rules.limits.burst_length { return none }
  @next(rules, proof_only(readings), reached)
}

// Returns the earliest waiting position that isn't wild. Call it until there's none at a monument
// or a finish, since no B can come after those.
pub fn Bursts.next(
  edit self,
  rules: Rules,
  readings: ProofOnly<Readings>,
  reached: ProofOnly<Int>,
) -> Position? {
  proved require rules.limits == readings.limits and rules.landmarks.all() == readings.landmarks
  proved require @fit(readings, reached)
  proved require ends_closed(readings) or not @is_idle(readings)
  claim @fit(readings, reached) and @has_passed(result, old @decided(readings) - 1, readings)
  claim (result is none) == (old @waiting_count() == 0)

  if @waiting.is_empty() { return none }

  first = @waiting[0].number
  if @last_passed is some(a)
      and first > @held_until
      and @longest(a, rules.limits.jump_distance, readings) is some(size) {
    path = [a] + @waiting[..size + 1].map(position => position.point)
    prove path == readings.points[first - 1..first + size + 1]
    prove hop_to(first, readings) == Run { first: first - 1, last: first + size }
    if rules.landmarks.first_moved(path) is some(landmark) {
      burst = HeldBurst { first, last: first + size - 1, landmark }
      prove is_held(burst, readings) and not is_wild(first, readings)
      @held.push_back(burst)
      @held_until = first + size
    } else {
      proof wild_hop(first - 1, first + size, readings)
      @waiting.remove_range(0, size)
    }
  } else {
    proof plain_hop(first, readings)
  }

  position = @waiting.remove(0)
  @last_passed = position.point
  position
}

// Gives each of the line's new segments the held bursts that it reaches. They lead from the number
// `from` to the number `to`.
pub fn Bursts.give_held(
  edit self,
  edit segments: List<Segment>,
  readings: ProofOnly<Readings>,
  history: ProofOnly<History>,
  from: ProofOnly<Int>,
  to: ProofOnly<Int>,
) {
  proved require @fit(readings, from)
  proved require is_unbroken(segments, from, to) and to < @decided(readings)
  proved require every segment in segments { is_faithful(segment, readings, history) }
  claim is_unbroken(segments, from, to) and @fit(readings, to)
  claim @decided(readings) == old @decided(readings)
  claim are_faithful_to(segments, readings, history)

  for at in 0..segments.size {
    invariant @fit(readings, if at == 0 { from } else { segments[at - 1].to.number })

    // Each segment so far has just its own held bursts.
    invariant every i in 0..at {
      are_the_held(segments[i].held, segments[i].from.number, segments[i].to.number, readings)
    }

    segments[at].held =
      @take_held(proof_only(segments[at].from.number), segments[at].to.number, readings)
  }

  prove every i, segment in segments { is_faithful(segment, readings, history) } by {
    held_is_ignored((old segments)[i], segment, readings, history)
  }
}

// Removes and returns the held bursts that begin no later than `to`.
fn Bursts.take_held(
  edit self,
  from: ProofOnly<Int>,
  to: Size,
  readings: ProofOnly<Readings>,
) -> List<HeldBurst> {
  proved require @fit(readings, from) and from <= to < @decided(readings)
  claim are_the_held(result, from, to, readings) and @fit(readings, to)
  claim @decided(readings) == old @decided(readings)

  var taken = List<HeldBurst>()
  while @held.first() is some(burst) and burst.first <= to {
    decreases @held.size
    invariant taken + @held.items() == old @held.items()

    taken.push(burst)
    @held.pop_front()
  }

  proof held_split(old @held.items(), taken.size, from, to, @decided(readings) - 1, readings)
  taken
}

// Returns how many of the waiting positions make the longest burst after A.
fn Bursts.longest(self, a: Point, jump: Distance, readings: ProofOnly<Readings>) -> Size? {
  spec first = @decided(readings)
  proved require @has_readings(readings) and @last_passed == a
  proved require jump == readings.limits.jump_distance
  claim next_tried(first - 1, readings) == first + (result else 0)
  claim if result is some(size) { 0 < size < @waiting.size }

  // No burst goes on past a position that's near A, which is usually the very first.
  away = @waiting.find_where(position => position.point.is_near(a, jump)) else @waiting.size
  for size in reverse 1..min(away + 1, @waiting.size) {
    invariant every b in first + size..readings.points.size { not is_burst(first - 1, b, readings) }

    b = @waiting[size].point
    if @waiting[..size].all(position => is_far_off(position.point, a, b, jump)) {
      prove every number in first..first + size {
        has_jumped(jump, readings.points[number], a, b)
      } by {
        prove readings.points[number] == @waiting[..size][number - first].point
      }

      return size
    }
  }

  none
}

// Whether a point is more than the jump from both A and B, and farther from both than they're
// apart.
fn is_far_off(point: Point, a: Point, b: Point, jump: Distance) -> Bool {
  claim result == has_jumped(jump, point, a, b)

  nearer = min(point.squared_distance(a), point.squared_distance(b))
  nearer > jump * jump and nearer > a.squared_distance(b)
}
