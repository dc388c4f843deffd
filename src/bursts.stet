// Drops the wild readings of a receiver that jumps away for a moment, and then jumps back.
//
// A burst is a short run of positions that are all far from A, the position just before it, and
// from B, the one just after. So each position waits here until the longest burst that it could
// begin would have its B.

import ./grid { Distance, Point }
import ./landmarks { Landmarks }
import ./limits { BurstLength }
import ./segment { HeldBurst }
import ./trail { Vertex }

pub type Bursts {
  length: BurstLength,
  jump: Distance,
  // The number that the next position will get.
  pub readonly end: Size = 0,
  // The latest position that was passed on, and all that have come since.
  last_passed: Point? = none,
  waiting: List<Vertex> = [],
  // The B of the latest burst that a landmark held. No position before it gets a turn as A.
  held_until: Size = 0,
  // The held bursts that no segment has reached yet.
  held: Deque<HeldBurst> = Deque(),
}

pub fn Bursts.new(length: BurstLength, jump: Distance) -> Bursts { Bursts { length, jump } }

pub fn Bursts.add(edit self, point: Point, is_monument: Bool) {
  proved require @end < 1 << 56

  @waiting.push(Vertex { number: @end, point, is_monument })
  @end += 1
}

// At a burst length of 0 no position waits, and this is a quicker way to `add` one and get it back.
pub fn Bursts.pass_through(edit self, point: Point, is_monument: Bool) -> Vertex {
  proved require @end < 1 << 56 and @length == 0 and @waiting.is_empty()

  @last_passed = point
  @end += 1
  Vertex { number: @end - 1, point, is_monument }
}

// Returns the next position that's sure not to be wild. If `is_closing`, none waits for a B.
pub fn Bursts.next(edit self, landmarks: Landmarks, is_closing: Bool) -> Vertex? {
  if @waiting.size <= if is_closing { 0 } else { @length } { return none }

  if @last_passed is some(a) and @waiting[0].number > @held_until and @shortest(a) is some(size) {
    path = [a] + @waiting[..size + 1].map(position => position.point)
    if landmarks.first_moved(path) is some(landmark) {
      first = @waiting[0].number
      @held.push_back(HeldBurst { first, last: first + size - 1, landmark })
      @held_until = first + size
    } else {
      @waiting.remove_range(0, size)
    }
  }

  position = @waiting.remove(0)
  @last_passed = position.point
  position
}

// Removes and returns the held bursts that begin no later than a position.
pub fn Bursts.take_held(edit self, upto: Size) -> List<HeldBurst> {
  var taken = List<HeldBurst>()
  while @held.first() is some(burst) and burst.first <= upto {
    taken.push(burst)
    @held.pop_front()
  }

  taken
}

// Returns how many of the waiting positions make the shortest burst after A.
fn Bursts.shortest(self, a: Point) -> Size? {
  for size in 1..@waiting.size {
    if @waiting[size - 1].point.is_near(a, @jump) { return none }

    b = @waiting[size].point
    reach = max(i128(@jump * @jump), a.squared_distance(b))
    if @waiting[..size].all(
      it => min(it.point.squared_distance(a), it.point.squared_distance(b)) > reach
    ) {
      return size
    }
  }

  none
}
