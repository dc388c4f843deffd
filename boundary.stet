// Simplifies a surveyor's positions into a boundary line, as they arrive.

// A panic or a hang would cost the field program its unsettled walk.
must not panic
must terminate
must be proved

import ./src/bursts { Bursts, agree_before, ends_closed, fit_after_finish, stays_without_wild }
import ./src/grid { Distance, Point, max_coordinate, max_distance, point_at }
import ./src/landmarks { Landmarks }
import ./src/limits { BurstLength, Limits, PauseSize, max_burst_length }
import ./src/line { Line }
import ./src/logbook { Logbook, Position }
import ./src/meaning {
  History, Readings, are_faithful_to, is_burst_length, is_distance, is_faithful, is_on_grid,
  is_repeat, is_unbroken, is_wild, is_without_wild,
}
import ./src/pauses { Pauses }
import ./src/retracings { Arrival, Retracings, steps_stay_true }
import ./src/segment { Rules, Segment, permitted_is_faithful, stays_faithful }
import ./src/trail { Trail, grows_into, leads }

// What callers pass in has plain Ints, since a number outside a type's range would abort a C
// program.

// Distances are in the grid's own unit, from 0 to max_distance.
pub data Settings {
  // How far a position may be from its segment, unless it's reported.
  tolerance: Int,
  // A pause stays within this distance of its first position. Allow for the scribble's full width.
  pause_radius: Int,
  // The fewest positions in a pause, from 2 up. Choose more than a slow walker makes in the radius.
  pause_positions: Int,
  // A retracing is short if it's all within this distance of where it leaves the line. 0 keeps them
  // all.
  retrace_length: Int,
  // How far the way back may be from the way out.
  retrace_width: Int,
  // The most wild readings in a row that are dropped, up to max_burst_length. 0 keeps them all.
  burst_length: Int = 0,
  // A wild reading is farther than this from the positions on both sides of its burst. Choose more
  // than the longest real stride.
  jump_distance: Int = 0,
  // Whether to skip a position that's exactly where the last one accepted was, as a frozen receiver
  // gives. A monument is never skipped.
  skip_repeats: Bool = false,
}

// A well, a house or anything else that has to stay on its side of the line.
pub data Landmark { x: Int, y: Int }

pub type Problem =
  | bad_tolerance
  | bad_pause_radius
  | bad_pause_positions
  | bad_retrace_length
  | bad_retrace_width
  | landmark_off_grid(Size)  // It holds the landmark's index.
  | position_off_grid
  | bad_burst_length
  | bad_jump_distance
  | repeated_position  // It was skipped, as `skip_repeats` asks.

Problem is Shown {
  fn text(self) -> Text { @message() }
}

// Says what was wrong, in English.
export fn Problem.message(self) -> Text {
  distances = "must be from 0 to {max_distance}"
  off_grid = "has a coordinate outside -{max_coordinate} to {max_coordinate}"
  match self {
    :bad_tolerance => "the tolerance {distances}"
    :bad_pause_radius => "the pause radius {distances}"
    :bad_pause_positions => "a pause must have at least 2 positions"
    :bad_retrace_length => "the retrace length {distances}"
    :bad_retrace_width => "the retrace width {distances}"
    :landmark_off_grid(index) => "the landmark at index {index} {off_grid}"
    :position_off_grid => "the position {off_grid}"
    :bad_burst_length => "the burst length must be from 0 to {max_burst_length}"
    :bad_jump_distance => "the jump distance {distances}"
    :repeated_position => "the position repeats the one before"
  }
}

// A walk in progress.
pub type Walk {
  rules: Rules,
  logbook: Logbook,
  trail: Trail,
  stages: Stages,
  has_finished: Bool = false,
}
  // No monument is left waiting to be settled.
  claim @stages.are_at_rest(@trail, @readings())
  claim every method { identical(@rules, old @rules) }
  claim every method except [finish] { @has_finished == old @has_finished }
  claim if @has_finished { @readings().points.size > 0 }
  claim @stages.fit(@trail, @rules, @readings())

  // Pauses and retracings are judged by the walk without its wild positions.
  claim is_without_wild(@trail.history, @readings())

spec fn Walk.readings(self) -> Readings { @logbook.readings }

// The number of the position where the settled line ends.
spec fn Walk.reached(self) -> Int { @stages.reached(@trail) }

spec fn Walk.are_faithful(self, segments: [Segment]) -> Bool {
  are_faithful_to(segments, @readings(), @trail.history)
}

spec fn Settings.are_valid(self) -> Bool {
  is_distance(@tolerance)
    and is_distance(@pause_radius)
    and @pause_positions >= 2
    and is_distance(@retrace_length)
    and is_distance(@retrace_width)
    and is_burst_length(@burst_length)
    and is_distance(@jump_distance)
}

spec fn Settings.equal(self, limits: Limits) -> Bool {
  @tolerance == limits.tolerance
    and @pause_radius == limits.pause_radius
    and @pause_positions == limits.pause_positions
    and @retrace_length == limits.retrace_length
    and @retrace_width == limits.retrace_width
    and @burst_length == limits.burst_length
    and @jump_distance == limits.jump_distance
    and @skip_repeats == limits.skip_repeats
}

spec fn Problem.is_true_of(self, settings: Settings, landmarks: [Landmark]) -> Bool {
  match self {
    :bad_tolerance => not is_distance(settings.tolerance)
    :bad_pause_radius => not is_distance(settings.pause_radius)
    :bad_pause_positions => settings.pause_positions < 2
    :bad_retrace_length => not is_distance(settings.retrace_length)
    :bad_retrace_width => not is_distance(settings.retrace_width)
    :landmark_off_grid(index) => landmarks.get(index) is some(it) and not is_on_grid(it.x, it.y)
    :position_off_grid | :repeated_position => false
    :bad_burst_length => not is_burst_length(settings.burst_length)
    :bad_jump_distance => not is_distance(settings.jump_distance)
  }
}

// Begins a walk. The landmarks are copied, and can be in any order.
export fn Walk.new(settings: Settings, landmarks: [Landmark]) -> Walk fails Problem {
  claim succeeds == (settings.are_valid() and every it in landmarks { is_on_grid(it.x, it.y) })
  claim if fails problem { problem.is_true_of(settings, landmarks) }
  claim if succeeds {
    result.readings().points.size == 0
      and result.reached() == 0
      and settings.equal(result.readings().limits)
  }

  claim if succeeds {
    result.readings().landmarks.size == landmarks.size
      and every index, point in result.readings().landmarks {
        point.x == landmarks[index].x and point.y == landmarks[index].y
      }
  }

  limits = Limits {
    tolerance: Distance.of(settings.tolerance) else fail :bad_tolerance,
    pause_radius: Distance.of(settings.pause_radius) else fail :bad_pause_radius,
    pause_positions: PauseSize.of(settings.pause_positions) else fail :bad_pause_positions,
    retrace_length: Distance.of(settings.retrace_length) else fail :bad_retrace_length,
    retrace_width: Distance.of(settings.retrace_width) else fail :bad_retrace_width,
    burst_length: BurstLength.of(settings.burst_length) else fail :bad_burst_length,
    jump_distance: Distance.of(settings.jump_distance) else fail :bad_jump_distance,
    skip_repeats: settings.skip_repeats,
  }

  var points = List<Point>()
  for index, landmark in landmarks {
    points.push(point_at(landmark.x, landmark.y) else fail :landmark_off_grid(index))
  }

  Walk {
    rules: Rules { limits, landmarks: Landmarks.new(points) },
    logbook: Logbook.new(proof_only(limits), proof_only(points)),
    trail: Trail.new(proof_only(limits)),
    stages: Stages {
      bursts: Bursts.new(),
      pauses: Pauses.new(limits.pause_radius, limits.pause_positions),
      retracings: Retracings.new(limits.retrace_length, limits.retrace_width),
      line: Line.new(),
    },
  }
}

// Adds the next position, and returns the segments that it settles, which are usually none. A
// position that's off the grid, or is skipped as a repeat, gets no number, and the walk can go on.
export fn Walk.push(edit self, x: Int, y: Int, is_monument: Bool) -> List<Segment> fails Problem {
  // At a million positions a second, the numbers would last for 2,000 years.
  require @logbook.count < 1 << 56

  claim succeeds == (is_on_grid(x, y) and not is_repeat(x, y, is_monument, old @readings()))
  claim if fails problem {
    problem == if is_on_grid(x, y) { :repeated_position } else { :position_off_grid }
  }

  claim if fails { identical(self, old self) }
  claim if succeeds {
    @readings() == (old @readings()).and_then(Point { x, y }, is_monument)
  }

  claim if succeeds {
    @are_faithful(result) and is_unbroken(result, old @reached(), @reached())
  }

  // No setting can cost the line a monument, or the walk its first position.
  claim if is_on_grid(x, y) and (is_monument or old @readings().points.size == 0) { succeeds }
  claim if succeeds and is_monument { @reached() == @readings().points.size - 1 }

  // A settled position can't become wild later, or stop being wild.
  claim every number in 0..old @reached() + 1 {
    is_wild(number, @readings()) == is_wild(number, old @readings())
  }

  point = point_at(x, y) else fail :position_off_grid
  if @rules.limits.skip_repeats and not is_monument and @logbook.ends_at(point) {
    fail :repeated_position
  }

  position = @logbook.add(point, is_monument)
  @stages.push(position, edit @trail, @rules, proof_only(old @readings()))
}

// Returns the rest of the line, up to the last position. If more are pushed, it goes on from there.
// A walk of just one position gives a segment from that position to itself.
export fn Walk.finish(edit self) -> List<Segment> {
  spec count = old @readings().points.size

  claim @readings() == (old @readings()).finished() and @reached() == max(count - 1, 0)
  claim @are_faithful(result)
  claim if count == 1 and not old @has_finished {
    result.size == 1
  } else {
    is_unbroken(result, old @reached(), @reached())
  }

  claim every number in 0..old @reached() + 1 {
    is_wild(number, @readings()) == is_wild(number, old @readings())
  }

  if @logbook.count == 0 { return [] }
  is_lone_position = @logbook.count == 1 and not @has_finished
  @has_finished = true

  @logbook.finish()
  segments = @stages.finish(edit @trail, @rules, proof_only(old @readings()))
  if not is_lone_position { return segments }

  lone = Segment.between(@trail, 0, 0)

  // It leaves nothing out, so it needs no test.
  proof permitted_is_faithful(@rules, @trail, @readings(), lone, 0, 0)
  [lone]
}

// Positions pass through these in turn. The first drops the wild ones. The next two only mark
// positions to leave out, and the line checks each segment against all that was walked, so the
// claims about distances and sides don't depend on their guesses.
type Stages { bursts: Bursts, pauses: Pauses, retracings: Retracings, line: Line }

spec fn Stages.reached(self, trail: Trail) -> Int { trail.number_at(@line.reached) }

// Each stage has been given all that the one before it has kept.
spec fn Stages.fit(self, trail: Trail, rules: Rules, readings: Readings) -> Bool {
  rules.are_for(trail, readings)
    and @bursts.fit(readings, @reached(trail))
    and @pauses.fit(trail)
    and @retracings.fit(trail)
    and @retracings.are_true_to(trail.history)
    and @retracings.last_given() == @pauses.last_kept
    and trail.first <= @line.reached
    and leads(@line.waiting(), @line.reached, @retracings.last_kept())
}

// Whether the trail has all that has been passed on, and no monument in it is still to be settled.
spec fn Stages.have_kept_up(self, trail: Trail, readings: Readings) -> Bool {
  trail.last_number() == @bursts.decided(readings) - 1
    and trail.has_no_monument_between(@line.reached, trail.end())
}

// Whether there's also nothing more to pass on.
spec fn Stages.are_at_rest(self, trail: Trail, readings: Readings) -> Bool {
  @have_kept_up(trail, readings) and @bursts.is_idle(readings)
}

// Takes the position that comes after the readings `before`.
fn Stages.push(
  edit self,
  position: Position,
  edit trail: Trail,
  rules: Rules,
  before: ProofOnly<Readings>,
) -> List<Segment> {
  spec readings = before.and_then(position.point, position.is_monument)
  proved require @fit(trail, rules, before) and @are_at_rest(trail, before)
  proved require position.number == before.points.size < 1 << 56
  claim @fit(trail, rules, readings) and @are_at_rest(trail, readings)
  claim is_unbroken(result, old @reached(trail), @reached(trail))
  claim are_faithful_to(result, readings, trail.history)
  claim agree_before(old @bursts.decided(before), before, readings)

  passed = @bursts.add(position, rules, before, proof_only(@reached(trail)))

  // The new position can't change which of the earlier ones belong on the trail.
  proof stays_without_wild(trail.history, old @bursts.decided(before), before, readings)
  var segments = match passed {
    some(earliest) => @follow(earliest, edit trail, rules, proof_only(readings))
    none => List<Segment>()
  }

  if position.is_monument {
    @follow_waiting(
      edit segments,
      edit trail,
      rules,
      proof_only(readings),
      proof_only(old @reached(trail)),
    )
  }

  segments
}

// Settles all of the readings `before`, at whose end the walk is now finished.
fn Stages.finish(
  edit self,
  edit trail: Trail,
  rules: Rules,
  before: ProofOnly<Readings>,
) -> List<Segment> {
  spec readings = before.finished()
  proved require @fit(trail, rules, before) and @are_at_rest(trail, before)
  proved require 0 < before.points.size <= 1 << 56
  claim @fit(trail, rules, readings) and @are_at_rest(trail, readings)
  claim is_unbroken(result, old @reached(trail), @reached(trail))
  claim are_faithful_to(result, readings, trail.history)
  claim agree_before(old @bursts.decided(before), before, readings)
  claim @reached(trail) == readings.points.size - 1

  proof fit_after_finish(@bursts, before, @reached(trail))
  proof stays_without_wild(trail.history, @bursts.decided(before), before, readings)
  var segments = List<Segment>()
  @follow_waiting(
    edit segments,
    edit trail,
    rules,
    proof_only(readings),
    proof_only(@reached(trail)),
  )
  segments.append(@settle(edit trail, rules, proof_only(readings), :finish))
  segments
}

// Follows the positions that are still waiting at a monument or a finish, and adds to the segments,
// which begin at the number `from`.
fn Stages.follow_waiting(
  edit self,
  edit segments: List<Segment>,
  edit trail: Trail,
  rules: Rules,
  readings: ProofOnly<Readings>,
  from: ProofOnly<Int>,
) {
  proved require @fit(trail, rules, readings) and @have_kept_up(trail, readings)
  proved require ends_closed(readings) and readings.points.size <= 1 << 56
  proved require is_unbroken(segments, from, @reached(trail))
  proved require are_faithful_to(segments, readings, trail.history)
  claim @fit(trail, rules, readings) and @are_at_rest(trail, readings)
  claim is_unbroken(segments, from, @reached(trail))
  claim are_faithful_to(segments, readings, trail.history)

  while @bursts.next(rules, readings, proof_only(@reached(trail))) is some(position) {
    decreases @bursts.waiting_count()
    invariant @fit(trail, rules, readings) and @have_kept_up(trail, readings)
    invariant is_unbroken(segments, from, @reached(trail))
    invariant are_faithful_to(segments, readings, trail.history)

    spec before = trail.history
    settled = @follow(position, edit trail, rules, readings)
    prove every segment in segments { is_faithful(segment, readings, trail.history) } by {
      stays_faithful(segment, readings, before, trail.history)
    }

    segments.append(settled)
  }
}

// The later stages get one position at a time, so they do just what they'd do if the wild ones had
// never been pushed.
inline fn Stages.follow(
  edit self,
  position: Position,
  edit trail: Trail,
  rules: Rules,
  readings: ProofOnly<Readings>,
) -> List<Segment> {
  proved require @fit(trail, rules, readings) and readings.points.size <= 1 << 56
  proved require @bursts.has_passed(position, trail.last_number(), readings)
  proved require trail.has_no_monument_between(@line.reached, trail.end())
  claim @fit(trail, rules, readings) and @have_kept_up(trail, readings)
  claim @bursts.decided(readings) == old @bursts.decided(readings)
  claim grows_into(old trail.history, trail.history)
  claim (old trail.history).numbers.is_prefix_of(trail.history.numbers)
  claim is_unbroken(result, old @reached(trail), @reached(trail))
  claim are_faithful_to(result, readings, trail.history)

  trail.add(position)
  proof steps_stay_true(@retracings, old trail.history, trail.history)
  @settle(edit trail, rules, readings, if position.is_monument { :monument } else { :position })
}

fn Stages.settle(
  edit self,
  edit trail: Trail,
  rules: Rules,
  readings: ProofOnly<Readings>,
  arrival: Arrival,
) -> List<Segment> {
  proved require trail.has_no_monument_between(@line.reached, trail.end() - 1)
  proved require trail.end() > 0 and @fit(trail, rules, readings)
  proved require trail.last_number() == @bursts.decided(readings) - 1
  claim @fit(trail, rules, readings) and identical(trail.history, old trail.history)
  claim @bursts.decided(readings) == old @bursts.decided(readings)
  claim is_unbroken(result, old @reached(trail), @reached(trail))
    and @line.reached >= old @line.reached
  claim if arrival.is_closing { @line.reached == trail.end() - 1 }
  claim are_faithful_to(result, readings, trail.history)

  moving = @pauses.sift(edit trail, rules.landmarks, arrival.is_closing)
  @line.offer(@retracings.sift(moving, edit trail, rules.landmarks, arrival))
  var segments = @line.settle(trail, rules, readings, arrival.is_closing)
  @bursts.give_held(
    edit segments,
    readings,
    proof_only(trail.history),
    proof_only(old @reached(trail)),
    proof_only(@reached(trail)),
  )
  if not segments.is_empty() {
    trail.forget_before(min(@retracings.oldest(), min(@line.reached, @pauses.start)))
  }

  segments
}
