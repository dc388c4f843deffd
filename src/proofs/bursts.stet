// What's always true of the waiting positions, and why later ones can't change what was decided.

part of bursts

// Whether the waiting positions are the last of the readings, and only the very last can be a
// monument or a finish.
spec fn Bursts.has_readings(self, readings: Readings) -> Bool {
  Readings { limits, points, is_monument, is_finish, .. } = readings
  first = @decided(readings)
  is_monument.size == points.size
    and is_finish.size == points.size
    and @waiting.size <= min(points.size, limits.burst_length + 1)
    and @last_passed == points.get(first - 1)
    and every i, position in @waiting {
      position.number == first + i and position.is_among(readings)
    }
    and every number in first..points.size - 1 { not is_monument_or_finish(number, readings) }
}

// Whether it has tried the same positions as A that the definition does, and none too soon.
spec fn Bursts.is_on_track(self, readings: Readings) -> Bool {
  last = @decided(readings) - 1
  hop = hop_to(last, readings)
  if last <= 0 { return @held_until == 0 }
  hop.last == max(@held_until, last)
    and not is_wild(last, readings)
    and is_closed(hop.first, readings)
}

// Whether no later position can be the B of a burst after this A.
spec fn is_closed(a: Int, readings: Readings) -> Bool {
  a + readings.limits.burst_length + 1 < readings.points.size
    or any number in a + 1..readings.points.size { is_monument_or_finish(number, readings) }
}

// Whether `after` only has more positions, or a finish at the last one.
spec fn carries_on(before: Readings, after: Readings) -> Bool {
  before.limits == after.limits
    and before.landmarks == after.landmarks
    and before.points.is_prefix_of(after.points)
    and before.is_monument.is_prefix_of(after.is_monument)
    and every number in 0..before.points.size {
      is_monument_or_finish(number, before) == is_monument_or_finish(number, after)
        or (number == before.points.size - 1 and is_monument_or_finish(number, after))
    }
}

// Whether it also has the same bursts among the first `count` positions.
pub spec fn agree_before(count: Int, before: Readings, after: Readings) -> Bool {
  carries_on(before, after) and every number in 0..count {
    hop_to(number, after) == hop_to(number, before)
      and is_wild(number, after) == is_wild(number, before)
  }
}

// A finish changes nothing that was decided, so there's nothing to do but let the rest go on.
pub proof fn fit_after_finish(bursts: Bursts, readings: Readings, reached: Int) {
  require bursts.fit(readings, reached)
  claim bursts.fit(readings.finished(), reached)
  claim agree_before(bursts.decided(readings), readings, readings.finished())

  decisions_stay(bursts, reached, readings, readings.finished())
}

proof fn decisions_stay(bursts: Bursts, reached: Int, before: Readings, after: Readings) {
  spec last = bursts.decided(before) - 1

  require bursts.fit(before, reached), carries_on(before, after)

  claim agree_before(bursts.decided(before), before, after)
  claim last <= 0 or is_closed(hop_to(last, after).first, after)
  claim are_the_held(bursts.held.items(), reached, last, after)

  hops_stay(last, before, after)
  prove every burst in bursts.held.items() { is_held(burst, after) }
}

proof fn hops_stay(last: Int, before: Readings, after: Readings) {
  require carries_on(before, after), last <= 0 or is_closed(hop_to(last, before).first, before)
  claim every number in 0..last + 1 {
    hop_to(number, after) == hop_to(number, before)
      and is_wild(number, after) == is_wild(number, before)
  }

  if last > 0 {
    hop = hop_to(last, before)
    hops_stay(last - 1, before, after)
    next_stays(hop.first, before, after)
  }
}

proof fn next_stays(a: Int, before: Readings, after: Readings) {
  require carries_on(before, after), is_closed(a, before)
  claim next_tried(a, after) == next_tried(a, before)
}

pub proof fn stays_without_wild(history: History, count: Int, before: Readings, after: Readings) {
  spec numbers = history.numbers

  require is_without_wild(history, before), agree_before(count, before, after)
  require every number in numbers { number < count }

  claim is_without_wild(history, after)
}

// A position that's the first, has no burst before it, or is further into a held one, is walked.
proof fn plain_hop(number: Int, readings: Readings) {
  spec previous = hop_to(number - 1, readings)

  require 0 <= number < readings.points.size
  require number == 0
    or if number <= previous.last {
      not is_wild(number - 1, readings)
    } else {
      next_tried(number - 1, readings) == number
    }

  claim not is_wild(number, readings) and not begins_held_burst(number, readings)
  claim number == 0 or skips_only_wild(number - 1, number, readings)
  claim number == 0
    or hop_to(number, readings)
      == if number <= previous.last { previous } else { Run { first: number - 1, last: number } }
}

// All of a burst that moves no landmark is wild, and its B isn't.
proof fn wild_hop(a: Int, b: Int, readings: Readings) {
  require a + 1 < b,
    hop_to(a + 1, readings) == Run { first: a, last: b },
    moves_no_landmark(a, b, readings)
  require readings.is_monument.size == readings.points.size
  claim hop_to(b, readings) == Run { first: a, last: b }
  claim skips_only_wild(a, b, readings) and not is_wild(b, readings)
  claim every number in a + 1..b + 1 { not begins_held_burst(number, readings) }

  prove every number in a + 1..b + 1 { hop_to(number, readings) == Run { first: a, last: b } }
}

proof fn held_split(
  bursts: [HeldBurst],
  count: Int,
  from: Int,
  middle: Int,
  to: Int,
  readings: Readings,
) {
  require are_the_held(bursts, from, to, readings), from <= middle <= to, 0 <= count <= bursts.size
  require every i in 0..count { bursts[i].first <= middle }
  require count == bursts.size or bursts[count].first > middle
  claim are_the_held(bursts[..count], from, middle, readings)
  claim are_the_held(bursts[count..], middle, to, readings)
}

proof fn held_is_ignored(was: Segment, now: Segment, readings: Readings, history: History) {
  require now.from == was.from, now.to == was.to, now.reports == was.reports
  require is_faithful(was, readings, history)
  claim is_faithful(now, readings, history)
}
