// The part of a walk that's still needed: the line's last vertex and every position since, and any
// before it that a pause may yet begin at.
//
// Wild positions never get here. The trail, and the stages that use it, number the rest as though
// those were never pushed. Only a segment has the numbers that the caller knows.

import ./grid { Point }
import ./limits { Limits }
import ./meaning {
  History, Run, Trip, is_beside, is_in_pause, is_justified, is_pause, is_retraced, is_retraced_by,
}

part proofs/trail

// A position that's on the line. Positions are numbered from 0, in the order that they were pushed.
pub data Vertex { number: Size, point: Point, is_monument: Bool }

// Why a position needn't be within the tolerance.
pub type Reason = pause | retracing | wild

// A position that's kept may become a vertex, and has to be within the tolerance if it doesn't.
// `standing` is what's kept of a pause.
pub table Role | is_kept: Bool | reason: Reason? {
  walked       | true          | none
  standing     | true          | some(:pause)
  scribble     | false         | some(:pause)
  retraced     | false         | some(:retracing)
}

pub spec fn Role.is_true_of(self, number: Int, history: History) -> Bool {
  if @reason is some(reason) { is_justified(reason, number, history) } else { true }
}

pub type Trail {
  pub readonly first: Size = 0,
  pub readonly points: List<Point> = [],
  pub readonly is_monument: List<Bool> = [],
  pub readonly pushed_numbers: List<Size> = [],
  pub readonly roles: List<Role> = [],
  pub readonly history: ProofOnly<History>,
}
  where is_monument.size == points.size
    and roles.size == points.size
    and pushed_numbers.size == points.size
  claim @first + @points.size <= 1 << 56
  claim @first == 0 or @points.size > 0
  claim @history.points.size == @first + @points.size and @history.points[@first..] == @points
  claim @history.is_monument.size == @first + @points.size
    and @history.is_monument[@first..] == @is_monument
  claim @history.pushed_numbers.size == @first + @points.size
    and every index, number in @pushed_numbers { @history.pushed_numbers[@first + index] == number }
  claim every i, number in @history.pushed_numbers {
    every j in 0..i { @history.pushed_numbers[j] < number }
  }
  claim every index, role in @roles { role.is_true_of(@first + index, @history) }

pub fn Trail.new(limits: ProofOnly<Limits>) -> Trail {
  Trail { history: proof_only(History { limits, points: [], is_monument: [], pushed_numbers: [] }) }
}

// The number that the next position will get.
pub fn Trail.end(self) -> Size { @first + @points.size }

pub spec fn Trail.has(self, number: Int) -> Bool { @first <= number < @first + @points.size }

// The caller's numbers for one of the trail's positions, and for its last.
pub spec fn Trail.pushed_as(self, number: Int) -> Int { @history.pushed_numbers.get(number) else 0 }
pub spec fn Trail.last_pushed(self) -> Int { @history.pushed_numbers.last() else -1 }

pub fn Trail.add(edit self, position: Vertex) {
  proved require @end() < 1 << 56 and position.number > @last_pushed()

  Vertex { number, point, is_monument } = position
  @points.push(point)
  @is_monument.push(is_monument)
  @pushed_numbers.push(number)
  @roles.push(:walked)
  @history = proof_only(
    History {
      ..@history,
      points: @history.points + [point],
      is_monument: @history.is_monument + [is_monument],
      pushed_numbers: @history.pushed_numbers + [Int(number)],
    }
  )
  proof stays_justified(old @history, @history)
}

pub fn Trail.point(self, number: Size) -> Point {
  proved require @has(number)

  @points[number - @first]
}

pub fn Trail.path(self, from: Size, to: Size) -> [Point] {
  proved require @first <= from <= to < @end()

  @points[from - @first..to - @first + 1]
}

pub fn Trail.pushed_number(self, number: Size) -> Size {
  proved require @has(number)
  claim result == @pushed_as(number)

  @pushed_numbers[number - @first]
}

pub fn Trail.vertex(self, number: Size) -> Vertex {
  proved require @has(number)

  Vertex {
    number: @pushed_number(number),
    point: @point(number),
    is_monument: @is_monument[number - @first],
  }
}

pub fn Trail.role(self, number: Size) -> Role {
  proved require @has(number)

  @roles[number - @first]
}

pub fn Trail.set_role(edit self, number: Size, role: Role) {
  proved require @has(number) and role.is_true_of(number, @history)

  @roles[number - @first] = role
}

pub fn Trail.forget_before(edit self, number: Size) {
  require @first <= number < @end()

  count = number - @first
  @points.remove_range(0, count)
  @is_monument.remove_range(0, count)
  @pushed_numbers.remove_range(0, count)
  @roles.remove_range(0, count)
  @first = number
}

// Whether there's no monument strictly between two positions.
pub spec fn Trail.has_no_monument_between(self, from: Int, to: Int) -> Bool {
  every number in from + 1..to { @history.is_monument.get(number) == false }
}

// Whether the numbers come after `from`, in order, and end at `to`.
pub spec fn leads(numbers: [Size], from: Int, to: Int) -> Bool {
  if numbers.size == 0 { return from == to }
  numbers[numbers.size - 1] == to and every i, number in numbers {
    from < number <= to and every j in 0..i { numbers[j] < number }
  }
}
