// The record of the whole walk, which numbers the positions as they're accepted.

import ./grid { Point }
import ./limits { Limits }
import ./meaning { Readings }

// A position that was accepted. It may yet turn out to be wild.
pub data Position { number: Size, point: Point, is_monument: Bool }

pub spec fn Position.is_among(self, readings: Readings) -> Bool {
  readings.points.get(@number) == @point and readings.is_monument.get(@number) == @is_monument
}

pub type Logbook {
  pub readonly count: Size = 0,
  // This means nothing until there's a position. An optional would enlarge the C caller's handle.
  latest: Point = Point { x: 0, y: 0 },
  pub readonly readings: ProofOnly<Readings>,
}
  claim @count == @readings.points.size and (@count == 0 or @latest == @readings.points.last())

pub fn Logbook.new(limits: ProofOnly<Limits>, landmarks: ProofOnly<List<Point>>) -> Logbook {
  Logbook {
    readings: proof_only(
      Readings { limits, landmarks, points: [], is_monument: [], is_finish: [] }
    ),
  }
}

// Whether the last position accepted is exactly there, even if it turns out to be wild.
pub fn Logbook.ends_at(self, point: Point) -> Bool {
  claim result == (@readings.points.last() == point)

  @count > 0 and @latest == point
}

pub fn Logbook.add(edit self, point: Point, is_monument: Bool) -> Position {
  proved require @count < 1 << 56
  claim @readings == (old @readings).and_then(point, is_monument)
  claim result == Position { number: old @count, point, is_monument }

  @count += 1
  @latest = point
  @readings = proof_only(@readings.and_then(point, is_monument))
  Position { number: @count - 1, point, is_monument }
}

pub fn Logbook.finish(edit self) {
  claim @readings == (old @readings).finished()

  @readings = proof_only(@readings.finished())
}
