// The part of a walk that's still needed. That's the line's last vertex and every position since,
// and any before it that a pause may yet begin at. After a finish, it's also the way out that a
// retracing could still go back over.
//
// Wild positions never get here, so the trail and the stages that use it go by rank.

import ./grid { Point }
import ./limits { Limits }
import ./logbook { Position }
import ./meaning {
  History, Run, Trip, is_beside, is_in_pause, is_justified, is_pause, is_retraced, is_retraced_by,
}

part proofs/trail

// A position's place among those that aren't wild, from 0. Its *number*, which is what the caller
// knows, counts the wild ones too.
pub type Rank = Size

// A position that's on the line. Positions are numbered from 0, in the order that they were pushed.
pub data Vertex { number: Size, point: Point, is_monument: Bool }

// Why a position needn't be within the tolerance.
pub type Reason = pause | retracing | wild

// A position that's `walked`, or is `standing` for its pause, may become a vertex, and has to be
// within the tolerance if it doesn't. The others are left out.
pub table Role | reason: Reason? {
  walked       | none
  standing     | some(:pause)
  scribble     | some(:pause)
  retraced     | some(:retracing)
}

pub spec fn Role.is_true_of(self, rank: Int, history: History) -> Bool {
  if @reason is some(reason) { is_justified(reason, rank, history) } else { true }
}

pub type Trail {
  pub readonly first: Rank = 0,
  pub readonly points: List<Point> = [],
  pub readonly is_monument: List<Bool> = [],
  pub readonly numbers: List<Size> = [],
  pub readonly roles: List<Role> = [],
  pub readonly history: ProofOnly<History>,
}
  where is_monument.size == points.size
    and roles.size == points.size
    and numbers.size == points.size
  claim @first + @points.size <= 1 << 56
  claim @first == 0 or @points.size > 0
  claim @history.points.size == @first + @points.size and @history.points[@first..] == @points
  claim @history.is_monument.size == @first + @points.size
    and @history.is_monument[@first..] == @is_monument
  claim @history.numbers.size == @first + @points.size
    and every index, number in @numbers { @history.numbers[@first + index] == number }
  claim every i, number in @history.numbers {
    every j in 0..i { @history.numbers[j] < number }
  }
  claim @first + @points.size <= (@history.numbers.last() else -1) + 1
  claim every index, role in @roles { role.is_true_of(@first + index, @history) }

pub fn Trail.new(limits: ProofOnly<Limits>) -> Trail {
  Trail { history: proof_only(History { limits, points: [], is_monument: [], numbers: [] }) }
}

// The rank that the next position will get.
pub fn Trail.end(self) -> Rank { @first + @points.size }

pub spec fn Trail.has(self, rank: Int) -> Bool { @first <= rank < @first + @points.size }

// The numbers of one of the trail's positions, and of its last.
pub spec fn Trail.number_at(self, rank: Int) -> Int { @history.numbers.get(rank) else 0 }
pub spec fn Trail.last_number(self) -> Int { @history.numbers.last() else -1 }

pub fn Trail.add(edit self, position: Position) {
  proved require @end() < 1 << 56 and position.number > @last_number()

  Position { number, point, is_monument } = position
  @points.push(point)
  @is_monument.push(is_monument)
  @numbers.push(number)
  @roles.push(:walked)
  @history = proof_only(
    History {
      ..@history,
      points: @history.points + [point],
      is_monument: @history.is_monument + [is_monument],
      numbers: @history.numbers + [Int(number)],
    }
  )
  proof stays_justified(old @history, @history)
}

pub fn Trail.point(self, rank: Rank) -> Point {
  proved require @has(rank)

  @points[rank - @first]
}

pub fn Trail.path(self, from: Rank, to: Rank) -> [Point] {
  proved require @first <= from <= to < @end()

  @points[from - @first..to - @first + 1]
}

pub fn Trail.number(self, rank: Rank) -> Size {
  proved require @has(rank)
  claim result == @number_at(rank)

  @numbers[rank - @first]
}

pub fn Trail.vertex(self, rank: Rank) -> Vertex {
  proved require @has(rank)

  Vertex { number: @number(rank), point: @point(rank), is_monument: @is_monument[rank - @first] }
}

pub fn Trail.role(self, rank: Rank) -> Role {
  proved require @has(rank)

  @roles[rank - @first]
}

pub fn Trail.set_role(edit self, rank: Rank, role: Role) {
  proved require @has(rank) and role.is_true_of(rank, @history)

  @roles[rank - @first] = role
}

pub fn Trail.forget_before(edit self, rank: Rank) {
  require @first <= rank < @end()

  count = rank - @first
  @points.remove_range(0, count)
  @is_monument.remove_range(0, count)
  @numbers.remove_range(0, count)
  @roles.remove_range(0, count)
  @first = rank
}

// Whether there's no monument strictly between two positions.
pub spec fn Trail.has_no_monument_between(self, from: Int, to: Int) -> Bool {
  every rank in from + 1..to { @history.is_monument.get(rank) == false }
}

// Whether the ranks come after `from`, in order, and end at `to`.
pub spec fn leads(ranks: [Rank], from: Int, to: Int) -> Bool {
  if ranks.size == 0 { return from == to }
  ranks[ranks.size - 1] == to and every i, rank in ranks {
    from < rank <= to and every j in 0..i { ranks[j] < rank }
  }
}
