// Simplifies a surveyor's positions into a boundary line, as they arrive.

import ./src/grid { Distance, Point, max_coordinate, max_distance, point_at }
import ./src/landmarks { Landmarks }
import ./src/line { Line }
import ./src/pauses { Pauses }
import ./src/retracings { Retracings }
import ./src/segment { Rules, Segment }
import ./src/trail { Trail }

// What callers pass in has plain Ints, since a number outside a type's range would abort a C
// program.

// Distances are in the grid's own unit, from 0 to max_distance.
pub data Settings {
  // How far a position may be from its segment, unless it's reported.
  tolerance: Int,
  // A pause stays within this distance of its first position. Allow for the scribble's full width.
  pause_radius: Int,
  // The fewest positions in a pause, from 2 up. Choose more than a slow walker makes in the radius.
  pause_positions: Int,
  // A retracing is short if it's all within this distance of where it leaves the line. 0 keeps them
  // all.
  retrace_length: Int,
  // How far the way back may be from the way out.
  retrace_width: Int,
}

// A well, a house or anything else that has to stay on its side of the line.
pub data Landmark { x: Int, y: Int }

pub type Problem =
  | bad_tolerance
  | bad_pause_radius
  | bad_pause_positions
  | bad_retrace_length
  | bad_retrace_width
  | landmark_off_grid(Size)  // It holds the landmark's index.
  | position_off_grid

Problem is Shown {
  fn text(self) -> Text { @message() }
}

// Says what was wrong, in English.
export fn Problem.message(self) -> Text {
  distances = "must be from 0 to {max_distance}"
  off_grid = "has a coordinate outside -{max_coordinate} to {max_coordinate}"
  match self {
    :bad_tolerance => "the tolerance {distances}"
    :bad_pause_radius => "the pause radius {distances}"
    :bad_pause_positions => "a pause must have at least 2 positions"
    :bad_retrace_length => "the retrace length {distances}"
    :bad_retrace_width => "the retrace width {distances}"
    :landmark_off_grid(index) => "the landmark at index {index} {off_grid}"
    :position_off_grid => "the position {off_grid}"
  }
}

// A walk in progress.
pub type Walk {
  rules: Rules,
  trail: Trail,
  pauses: Pauses,
  retracings: Retracings,
  line: Line,
  has_finished: Bool = false,
}

// Begins a walk. The landmarks are copied, and can be in any order.
export fn Walk.new(settings: Settings, landmarks: [Landmark]) -> Walk fails Problem {
  tolerance = Distance.of(settings.tolerance) else fail :bad_tolerance
  pause_radius = Distance.of(settings.pause_radius) else fail :bad_pause_radius
  if settings.pause_positions < 2 { fail :bad_pause_positions }
  retrace_length = Distance.of(settings.retrace_length) else fail :bad_retrace_length
  retrace_width = Distance.of(settings.retrace_width) else fail :bad_retrace_width

  var points = List<Point>()
  for index, landmark in landmarks {
    points.push(point_at(landmark.x, landmark.y) else fail :landmark_off_grid(index))
  }

  Walk {
    rules: Rules { tolerance, landmarks: Landmarks.new(points) },
    trail: Trail.new(),
    pauses: Pauses.new(pause_radius, settings.pause_positions),
    retracings: Retracings.new(retrace_length, retrace_width),
    line: Line.new(),
  }
}

// Adds the next position, and returns the segments that it settles, which are usually none. A
// position that's refused gets no number, and the walk can go on.
export fn Walk.push(edit self, x: Int, y: Int, is_monument: Bool) -> List<Segment> fails Problem {
  point = point_at(x, y) else fail :position_off_grid
  @trail.add(point, is_monument)
  @settle(is_closing: is_monument)
}

// Returns the rest of the line, up to the last position. If more are pushed, it goes on from there.
// A walk of just one position gives a segment from that position to itself.
export fn Walk.finish(edit self) -> List<Segment> {
  if @trail.end() == 0 { return [] }
  is_lone_position = @trail.end() == 1 and not @has_finished
  @has_finished = true
  if is_lone_position { [Segment.between(@trail, 0, 0)] } else { @settle(is_closing: true) }
}

fn Walk.settle(edit self, is_closing: Bool) -> List<Segment> {
  moving = @pauses.sift(edit @trail, @rules.landmarks, is_closing)
  @line.offer(@retracings.sift(moving, edit @trail, @rules.landmarks, is_closing))
  segments = @line.settle(@trail, @rules, is_closing)
  if segments.last() is some(last) { @trail.forget_before(last.to.number) }
  segments
}
