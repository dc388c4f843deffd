// Removes short stretches that the surveyor walked out along and then came back along.
//
// It supposes that the walk turned back at some position, the *tip*, and matches the way out with
// the way back from there, like closing a zip. The match that's farthest along is the *foot*, where
// the two ways part. If that makes a short retracing, the foot is all that's kept of it.

import ./grid { Distance, Point }
import ./landmarks { Landmarks }
import ./meaning {
  Fraction, History, Run, Trip, are_near, is_beside, is_in_pause, is_leg, is_passed_twice,
  is_retraced, is_retraced_by, is_retracing, is_short, is_within, is_within_at,
}
import ./outline { keep_corners, surround }
import ./trail { Rank, Trail, grows_into, leads, pauses_and_legs_stay }

part junctions, proofs/retracings

// A position that's been kept so far. If it's a foot, it stands for those from `first` to `last`.
type Step {
  rank: Rank,
  point: Point,
  first: Rank,
  last: Rank,
  // The outline of the others that it stands for, so that a long or a wide stretch can't be eaten
  // away a little at a time.
  covers: List<Point> = [],
  // The position where the walk really went through: the step's own, or a foot's junction.
  junction: Rank,
  // If a pause comes just before it, the way that was really walked from the step before.
  approach: List<Rank>,
}

fn Step.is_foot(self) -> Bool { @first < @last }

fn Step.absorb(edit self, other: Step) {
  claim @holds(old self) and @holds(other)

  if other.first < @first { (@first, @approach) = (other.first, other.approach) }
  @last = max(@last, other.last)
  @covers.push(other.point)
  @covers.extend(other.covers)
}

// Ends a run of `absorb`s.
fn Step.close(edit self, junction: Rank) {
  claim @holds(old self)

  @junction = junction
  keep_corners(edit @covers)
}

// Whether all that it stands for, apart from pauses, is at most `limit` from the center.
fn Step.is_near(self, center: Point, limit: Distance) -> Bool {
  @point.is_near(center, limit) and @covers.all(corner => corner.is_near(center, limit))
}

// Indexes of steps. All those from `first` to `last` have been matched. Progress is measured from
// `bend`, which starts at the tip, and moves up to the foot whenever the ways curve back toward it.
type Zip { first: Size, tip: Size, bend: Size, foot: Size, last: Size, scope: Scope = :unsettled }

// Steps that a finish has settled can't be removed, but they can show that a retracing is long. So
// a short zip that has reached them goes on over the `whole` way out. If it's still short, it's
// zipped again as `checked`, and only what's unsettled goes.
type Scope = unsettled | whole | checked

fn Zip.at(tip: Size) -> Zip { Zip { first: tip, tip, bend: tip, foot: tip, last: tip } }

// Indexes of steps. Those strictly between `before` and `after` are to go, apart from the foot.
type Cut { before: Size, foot: Size, after: Size }

// The ranks of a zip's tip and its last step.
type Stall { tip: Rank, last: Rank }

pub type Retracings {
  length: Distance,
  width: Distance,
  // Those up to the index `settled` are already decided, and the rest may yet be removed. That
  // index is 0, unless the walk has lately been finished.
  steps: List<Step> = [],
  settled: Size = 0,
  zip: Zip = Zip.at(1),
  // Up to this position, a jammed zip has had its one retry. More could take quadratic time.
  retried_to: Rank = 0,
  // The latest zip that turned back and wasn't removed. It may have stopped at a second branch.
  stalled: Stall? = none,
}

// The latest position that's sure to be kept, and the latest that has come in.
pub spec fn Retracings.last_kept(self) -> Int { @steps.get(@settled)?.rank else 0 }
pub spec fn Retracings.last_given(self) -> Int { @steps.last()?.rank else 0 }

// Whether the steps are in order on the trail, and the zip is among them.
pub spec fn Retracings.fit(self, trail: Trail) -> Bool { @steps_fit(trail) and @zip_fits() }

// Whether what the steps stand for, and what the zip has matched, are true of the walk.
pub spec fn Retracings.are_true_to(self, history: History) -> Bool {
  @length == history.limits.retrace_length
    and @width == history.limits.retrace_width
    and every step in @steps { step.is_true_to(history) }
    and @has_legs(history)
    and @zip_is_matched(history)
}

pub fn Retracings.new(length: Distance, width: Distance) -> Retracings {
  Retracings { length, width }
}

// No short retracing is farther across than this.
fn Retracings.max_span(self) -> Int { 2 * @length }

// The two sides of any corner match for a little way, so a zip has to be deeper than this.
fn Retracings.corner_depth(self) -> Int { 2 * @width }

// Two readings may each be a width from one place, so only those farther apart are clearly apart.
fn Retracings.clearance(self) -> Int { 2 * @width }

// How far one end of a zip can get ahead of the other, around a corner.
fn Retracings.max_lead(self) -> Int { 2 * @width }

// How far from its junction a zip's foot can be. The zip runs on for a width after its two ways
// have parted, or for longer if they part at a slant.
fn Retracings.max_overrun(self) -> Int { 2 * @width }

// The earliest position that it may still look at.
pub fn Retracings.oldest(self) -> Rank { @steps.first()?.first else 0 }

// Takes the ranks of more positions, and returns those that are now sure to be kept. If
// `is_closing`, it decides them all, and keeps the last.
pub fn Retracings.sift(
  edit self,
  ranks: [Rank],
  edit trail: Trail,
  landmarks: Landmarks,
  is_closing: Bool,
) -> List<Rank> {
  spec given = ranks.last() else old @last_given()
  proved require @fit(trail) and trail.first <= @last_kept()
  proved require leads(ranks, @last_given(), given) and trail.has(given)
  proved require every rank in @last_given() + 1..given {
    ranks.has(rank) or is_in_pause(rank, trail.history)
  }

  proved require @are_true_to(trail.history)
  claim @are_true_to(trail.history)
  claim trail.history == old trail.history and trail.first == old trail.first
  claim @fit(trail) and @last_given() == given and leads(result, old @last_kept(), @last_kept())
  claim if is_closing { @last_kept() == given }
  claim trail.first <= @oldest()

  if @steps.is_empty() { @add(trail, trail.first) }
  for at, rank in ranks {
    invariant @fit(trail) and @steps.size > 0 and @last_kept() == old @last_kept()
    invariant @last_given() == if at == 0 { old @last_given() } else { ranks[at - 1] }

    @add(trail, rank)
  }

  while @zip.tip < @steps.size - 1 and (@zip.last < @steps.size - 1 or is_closing) {
    invariant @fit(trail) and @steps.size > 0
    decreases (@work_left().0, @work_left().1, @work_left().2, @work_left().3)

    match @next_match(trail) {
      some(index) if @is_near(index, @zip.tip, @max_span()) => @extend_zip(index, proof_only(trail))
      some(_) => @skip_zip()  // It's a long retracing, so even its tip stays.
      none => @end_zip(edit trail, landmarks)
    }
  }

  @release(trail, is_closing)
}

fn Retracings.add(edit self, trail: Trail, rank: Rank) {
  proved require @fit(trail) and trail.has(rank) and (@steps.is_empty() or rank > @last_given())
  proved require @steps.is_empty()
    or is_leg(Run { first: @last_given(), last: rank }, trail.history)
  proved require @are_true_to(trail.history)
  claim @fit(trail) and @are_true_to(trail.history)

  point = trail.point(rank)
  approach = way_through_pause(trail, @steps.last()?.last else rank, rank)
  @steps.push(Step { rank, point, first: rank, last: rank, junction: rank, approach })
}

// A pause takes in the walking on either side of the stop, which may turn a corner. This returns
// the ends of a leg and the positions that got farther from its start than any before, or nothing
// if there's no pause between them. That leaves out nearly all of a long stop.
fn way_through_pause(trail: Trail, from: Rank, to: Rank) -> List<Rank> {
  proved require trail.has(from) and trail.has(to)
  claim goes_along(result, Run { first: from, last: to })

  if to <= from + 1 { return [] }

  var way: List<Rank> = [from], farthest = i128(0)
  for rank in from + 1..to {
    reach = trail.point(rank).squared_distance(trail.point(from))
    if reach > farthest {
      way.push(rank)
      farthest = reach
    }
  }

  way + [to]
}

fn Retracings.is_near(self, a: Size, b: Size, limit: Int) -> Bool {
  proved require a < @steps.size and b < @steps.size

  @steps[a].point.is_near(@steps[b].point, limit)
}

// The square of a step's distance from the bend.
fn Retracings.depth(self, index: Size) -> i128 {
  proved require index < @steps.size and @zip.bend < @steps.size

  @steps[index].point.squared_distance(@steps[@zip.bend].point)
}

// Returns the step just before the zip or just after it, if one is beside the other way.
fn Retracings.next_match(self, trail: Trail) -> Size? {
  proved require @can_zip(trail) and @are_true_to(trail.history)
  claim if result is some(index) { @is_next_to_zip(index) and @is_matched(index, trail.history) }

  Zip { first, last, .. } = @zip
  (before, after) = @zip_neighbors()
  matches_before = before < first and @is_match(trail, before, after)
  matches_after = after > last and @is_match(trail, after, before + 1)
  if matches_before and matches_after {
    // Keep the zip's two ends level.
    return if @depth(after) > @depth(before) { before } else { after }
  }

  if matches_before { return before }
  if matches_after { return after }
  if before < first and @is_behind(trail, before) { return before }
  if after > last and @is_behind(trail, after) { return after }

  // A finish settles the first readings of a stop before they can be a pause. They wander to and
  // fro, so the way back may have gone by already.
  is_back_ahead = @zip.foot > @zip.tip
  if @zip.scope is :whole and before < first and is_back_ahead and @is_on_zip(before) {
    return before
  }

  none
}

// Around a corner, one end of the zip can get ahead. This returns whether the step at the other end
// is beside a leg that it has just passed. It tries 1, 2, 4, ... legs back, as there can be many.
fn Retracings.is_behind(self, trail: Trail, index: Size) -> Bool {
  proved require @can_zip(trail) and @are_true_to(trail.history)
  proved require @is_next_to_zip(index)
  claim if result { @is_matched(index, trail.history) }

  // So near the tip, a slow walk straight on would pass for a retracing.
  Zip { first, tip, foot, last, .. } = @zip
  if @is_near(foot, tip, @corner_depth()) { return false }

  is_way_out = index < tip
  var back = 1
  while back <= if is_way_out { last - tip } else { tip - first } {
    passed = if is_way_out { last + 1 - back } else { first - 1 + back }
    if not @is_near(index, passed, @max_lead()) { break }
    if @is_match(trail, index, if is_way_out { passed } else { passed + 1 }) { return true }
    back *= 2
  }

  false
}

// Whether a step is beside the way that was walked to reach step `to`, and hasn't turned back
// along the zip. Next to a foot, the straight line between two steps is a shortcut that nobody
// walked.
fn Retracings.is_match(self, trail: Trail, index: Size, to: Size) -> Bool {
  proved require @can_zip(trail) and @are_true_to(trail.history) and @is_across(index, to)
  claim if result { @is_matched(index, trail.history) }

  is_beside_way = @is_beside_leg(trail, index, to, [@steps[to - 1].last, @steps[to].first])
    or @is_beside_leg(trail, index, to, @steps[to].approach)
    or @is_at_junction(trail, index, to)
  is_beside_way and not (@heads_back(index) and @is_on_zip(index))
}

// Whether a step is beside a line through some positions of the leg that leads to step `to`.
fn Retracings.is_beside_leg(self, trail: Trail, index: Size, to: Size, way: [Rank]) -> Bool {
  proved require @can_zip(trail) and @are_true_to(trail.history) and @is_across(index, to)
  proved require goes_along(way, @steps[to - 1].leg_to(@steps[to]))
  claim if result { @is_matched(index, trail.history) }

  for at in 1..way.size {
    if @steps[index].point.is_near_segment(trail.point(way[at - 1]), trail.point(way[at]), @width) {
      proof beside_is_matched(self, trail, index, to, Run { first: way[at - 1], last: way[at] })
      return true
    }
  }

  false
}

// A branch that was removed may have taken its fork with it. This returns whether a step is at the
// junction of an earlier foot, at the zip's end of the leg that leads to step `to`.
fn Retracings.is_at_junction(self, trail: Trail, index: Size, to: Size) -> Bool {
  proved require @can_zip(trail) and @are_true_to(trail.history) and @is_across(index, to)
  claim if result { @is_matched(index, trail.history) }

  (is_way_out, tip) = (index < @zip.tip, @steps[@zip.tip].rank)
  foot = @steps[if is_way_out { to - 1 } else { to }]
  is_across = if is_way_out { tip <= foot.junction } else { foot.junction <= tip }
  if foot.is_foot()
      and is_across
      and @steps[index].point.is_near(trail.point(foot.junction), @width) {
    proof near_is_matched(self, trail, index, foot.junction)
    return true
  }

  false
}

// Whether a step has clearly left the foot, and is no farther from the bend.
fn Retracings.heads_back(self, index: Size) -> Bool {
  proved require @zip_fits() and @zip.last < @steps.size and index < @steps.size

  @depth(index) <= @depth(@zip.foot) and not @is_near(index, @zip.foot, @clearance())
}

// Whether a step is beside the way from the tip to the foot.
fn Retracings.is_on_zip(self, index: Size) -> Bool {
  proved require @zip_fits() and @zip.last < @steps.size and index < @steps.size

  for at in min(@zip.tip, @zip.foot)..max(@zip.tip, @zip.foot) {
    if @steps[index].point.is_near_segment(@steps[at].point, @steps[at + 1].point, @width) {
      return true
    }
  }

  false
}

fn Retracings.extend_zip(edit self, index: Size, trail: ProofOnly<Trail>) {
  proved require @can_zip(trail) and @are_true_to(trail.history)
  proved require @is_next_to_zip(index) and @is_matched(index, trail.history)
  claim @fit(trail) and @are_true_to(trail.history)

  if @heads_back(index) { @zip.bend = @zip.foot }
  if @depth(index) > @depth(@zip.foot) { @zip.foot = index }
  @zip.first = min(@zip.first, index)
  @zip.last = max(@zip.last, index)
  proof matches_stay((old self).zipped(), @zipped(), @steps[@zip.tip].rank, trail.history)
}

// A tip inside the zip would mostly repeat its matches, and trying each would take quadratic time.
fn Retracings.skip_zip(edit self) {
  proved require @zip.tip < @steps.size

  @zip = Zip.at(max(@zip.last, @zip.tip + 1))
}

// A zip can jam because the walk turned back a little after the supposed tip, at the foot.
fn Retracings.try_next_tip(edit self) {
  proved require @zip_fits() and @zip.tip < @steps.size - 1

  @note_stall()
  Zip { tip, foot, last, .. } = @zip
  is_jammed = last < @steps.size - 1
  if is_jammed and foot > tip and @steps[tip].rank >= @retried_to {
    @retried_to = @steps[last].rank
    @zip = Zip.at(foot)
  } else {
    @skip_zip()
  }
}

// Where a branch meets its stem there's a sharp corner, which mustn't take the branch's place.
fn Retracings.note_stall(edit self) {
  proved require @zip_fits() and @zip.tip < @steps.size - 1

  Zip { tip, foot, last, .. } = @zip
  if @is_near(foot, tip, @width) { return }

  stall = Stall { tip: @steps[tip].rank, last: @steps[last].rank }
  is_inside = @stalled is some(earlier) and earlier.tip < stall.tip <= earlier.last
  if not is_inside or @is_deep(foot) { @stalled = stall }
}

// The steps on either side of those that the zip would remove. The first that it may reach, and the
// very last, always stay.
fn Retracings.zip_neighbors(self) -> (Size, Size) {
  proved require @steps.size > 0

  floor = if @zip.scope is :whole { 0 } else { @settled }
  (max(@zip.first - 1, floor), min(@zip.last + 1, @steps.size - 1))
}

// Removes the zip if it's a short retracing and no landmark holds it, and goes on to another tip.
fn Retracings.end_zip(edit self, edit trail: Trail, landmarks: Landmarks) {
  proved require @can_zip(trail) and @are_true_to(trail.history)
  claim trail.history == old trail.history and trail.first == old trail.first
  claim @fit(trail) and @are_true_to(trail.history) and @steps.size > 0
  claim @last_kept() == old @last_kept() and @last_given() == old @last_given()
  claim @work_left() < old @work_left()

  cut = @find_cut(trail) else return @try_next_tip()
  if @zip.scope is :whole {
    @zip_unsettled_again(proof_only(trail))
  } else if not @can_join(cut.before, cut.foot, landmarks)
      or not @can_join(cut.foot, cut.after, landmarks) {
    @try_next_tip()
  } else if @zip.scope is :unsettled and 0 < @settled and @zip.first == @settled {
    @zip.scope = :whole
  } else {
    @remove_zip(cut, edit trail)
  }
}

// The settled steps that the zip went over are part of a short trip, and can't make another long.
// So they're forgotten, or a finish at each lap of some pacing would take quadratic time.
fn Retracings.zip_unsettled_again(edit self, trail: ProofOnly<Trail>) {
  proved require @can_zip(trail) and @are_true_to(trail.history) and @zip.scope is :whole
  claim @fit(trail) and @are_true_to(trail.history) and @steps.size > 0
  claim @last_kept() == old @last_kept() and @last_given() == old @last_given()
  claim @work_left() < old @work_left()

  count = max(@settled - @zip.first - 1, 0)
  @steps.remove_range(@settled - count, @settled)
  @settled -= count
  @zip = Zip { ..Zip.at(@zip.tip - count), scope: :checked }
}

// Returns what's to go, if the zip is a short retracing.
fn Retracings.find_cut(self, trail: Trail) -> Cut? {
  proved require @can_zip(trail)
  claim if result is some(cut) { @can_cut(cut) }

  foot = @zip.foot
  if not @is_deep(foot) { return none }

  (before, after) = @zip_neighbors()
  if @is_short_from(foot) and @stays_near(trail, foot) { return Cut { before, foot, after } }
  @cut_at_junction(trail)
}

// Whether the zip is more than a corner, as seen from a foot.
fn Retracings.is_deep(self, foot: Size) -> Bool {
  proved require @zip_fits() and @zip.tip < @steps.size - 1 and foot < @steps.size

  matched = @steps[@zip.first..@zip.last + 1]
  matched.any(step => not step.point.is_near(@steps[foot].point, @corner_depth()))
    and not @is_near(foot, @zip.tip, @width)
}

fn Retracings.is_short_from(self, foot: Size) -> Bool {
  proved require @zip_fits() and @zip.tip < @steps.size - 1 and foot < @steps.size

  (before, after) = @zip_neighbors()
  @steps[before + 1..after].all(step => step.is_near(@steps[foot].point, @length))
}

fn Retracings.can_join(self, from: Size, to: Size, landmarks: Landmarks) -> Bool {
  proved require from <= to < @steps.size

  from == to or landmarks.allow_shortcut(@steps[from..to + 1].map(step => step.point))
}

fn Retracings.remove_zip(edit self, cut: Cut, edit trail: Trail) {
  proved require @can_zip(trail) and @are_true_to(trail.history)
  proved require @can_cut(cut) and @zip.scope is not :whole
  claim @are_true_to(trail.history)
  claim trail.history == old trail.history and trail.first == old trail.first
  claim @fit(trail) and 0 < @steps.size < old @steps.size
  claim @last_kept() == old @last_kept() and @last_given() == old @last_given()

  Cut { before, foot, after } = cut
  proof cut_is_retraced(self, trail, cut)
  @steps[foot] = @merged(cut, trail)
  spec merged = @steps[foot]
  proof foot_is_true(old self, trail, cut, merged)
  if foot < after { @remove_between(foot, after, edit trail) }
  if before < foot { @remove_between(before, foot, edit trail) }
  @zip = Zip.at(@next_tip(before))
  proof foot_fills_gap(old self, self, trail, cut, merged)
}

// Returns the foot, as it is once it stands for all of the cut.
fn Retracings.merged(self, cut: Cut, trail: Trail) -> Step {
  proved require @can_zip(trail) and @can_cut(cut)
  claim result.is_merger_of(@steps, cut)

  Cut { before, foot, after } = cut
  var merged = @steps[foot]
  for index in before + 1..after {
    invariant merged.first == @steps[if index == before + 1 { foot } else { cut.start() }].first
    invariant merged.approach
      == @steps[if index == before + 1 { foot } else { cut.start() }].approach
    invariant merged.last == @steps[max(foot, index - 1)].last
    invariant merged.holds(@steps[foot])
      and every i in before + 1..index { merged.holds(@steps[i]) }

    if index != foot { merged.absorb(@steps[index]) }
  }

  junction = @partings(trail).junction
  merged.close(if before < junction < after { @steps[junction].junction } else { merged.junction })
  merged
}

// Returns where to go on once the steps after `before` are removed. If those had stopped the zip of
// an earlier branch, that can now go on down the stem.
fn Retracings.next_tip(self, before: Size) -> Size {
  proved require @settled <= before < @steps.size
  claim @settled < result <= before + 1

  stalled = @stalled else return before + 1
  tip = @steps.partition_point(step => step.rank < stalled.tip)
  if @settled < tip <= before and @steps[before].rank <= stalled.last { tip } else { before + 1 }
}

fn Retracings.remove_between(edit self, from: Size, to: Size, edit trail: Trail) {
  proved require from < to < @steps.size and every step in @steps { trail.has(step.rank) }
  proved require every i in from + 1..to { is_retraced(@steps[i].rank, trail.history) }
  claim trail.history == old trail.history and trail.first == old trail.first
  claim @steps == (old @steps)[..from + 1] + (old @steps)[to..]

  for step in @steps[from + 1..to] {
    // A pause on the way is still reported as a pause.
    trail.set_role(
      step.rank,
      if trail.role(step.rank) is :standing { :scribble } else { :retraced },
    )
  }

  @steps.remove_range(from + 1, to)
}

// Decides the steps that have been left behind, or all if `is_closing`, and returns their ranks.
fn Retracings.release(edit self, trail: Trail, is_closing: Bool) -> List<Rank> {
  proved require @fit(trail) and @are_true_to(trail.history) and @steps.size > 0
  claim @fit(trail) and @are_true_to(trail.history)
  claim @last_given() == old @last_given() and leads(result, old @last_kept(), @last_kept())
  claim if is_closing { @last_kept() == @last_given() }
  claim @steps.size > 0

  was_settled = @settled
  if is_closing {
    @settled = @steps.size - 1
    @zip = Zip.at(@steps.size)
  }

  while @is_left_behind(@settled + 1) {
    decreases @steps.size - @settled

    @settled += 1
  }

  released = @steps[was_settled + 1..@settled + 1].map(step => step.rank)

  // A monument ends a retracing, but a finish doesn't. Settled steps are forgotten half at a time,
  // or finishing at every position would shift them all each time.
  is_at_monument = is_closing and trail.vertex(@steps[@settled].rank).is_monument
  if is_at_monument or (not is_closing and @settled > was_settled) {
    @forget(@settled, proof_only(trail))
  } else if @settled > 1 and @is_left_behind(@settled / 2) {
    @forget(@settled / 2, proof_only(trail))
  }

  released
}

// Whether no short retracing could reach back to a step, since the tip is too far from it.
fn Retracings.is_left_behind(self, index: Size) -> Bool {
  proved require @zip_fits() and @steps.size > 0

  index < min(@zip.first, @steps.size)
    and not @is_near(index, min(@zip.tip, @steps.size - 1), @max_span())
}

fn Retracings.forget(edit self, count: Size, trail: ProofOnly<Trail>) {
  proved require @fit(trail) and @are_true_to(trail.history) and @steps.size > 0
  proved require count <= @settled and count <= @zip.first
  claim @fit(trail) and @are_true_to(trail.history) and @steps.size > 0
  claim @last_kept() == old @last_kept() and @last_given() == old @last_given()

  @steps.remove_range(0, count)
  @settled -= count
  @zip = @zip.moved_back(count)
}

fn Zip.moved_back(self, count: Size) -> Zip {
  proved require count <= @first and @first <= min(min(@tip, @bend), min(@foot, @last))

  Zip {
    first: @first - count,
    tip: @tip - count,
    bend: @bend - count,
    foot: @foot - count,
    last: @last - count,
    scope: @scope,
  }
}
