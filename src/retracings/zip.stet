// Matches the way out with the way back, one step at a time, outward from the tip.

part of retracings

// Indexes of steps. All those from `first` to `last` have been matched. Progress is measured from
// `bend`, which starts at the tip, and moves up to the foot whenever the ways curve back toward it.
type Zip { first: Size, tip: Size, bend: Size, foot: Size, last: Size, scope: Scope = :unsettled }

fn Zip.at(tip: Size) -> Zip { Zip { first: tip, tip, bend: tip, foot: tip, last: tip } }

fn Zip.moved_back(self, count: Size) -> Zip {
  proved require count <= @first and @first <= min(min(@tip, @bend), min(@foot, @last))

  Zip {
    first: @first - count,
    tip: @tip - count,
    bend: @bend - count,
    foot: @foot - count,
    last: @last - count,
    scope: @scope,
  }
}

// The steps on either side of those that the zip would remove. The first that it may reach, and the
// very last, always stay.
fn Retracings.zip_neighbors(self) -> (Size, Size) {
  proved require @steps.size > 0

  (max(@zip.first - 1, @floor()), min(@zip.last + 1, @steps.size - 1))
}

// The square of a step's distance from the bend.
fn Retracings.depth(self, index: Size) -> i128 {
  proved require index < @steps.size and @zip.bend < @steps.size

  @steps[index].point.squared_distance(@steps[@zip.bend].point)
}

// Returns the step just before the zip or just after it, if one is beside the other way.
fn Retracings.next_match(self, trail: Trail) -> Size? {
  proved require @can_zip(trail) and @are_true_to(trail.history)
  claim if result is some(index) { @is_next_to_zip(index) and @is_matched(index, trail.history) }

  Zip { first, last, .. } = @zip
  (before, after) = @zip_neighbors()
  matches_before = before < first and @is_match(trail, before, after)
  matches_after = after > last and @is_match(trail, after, before + 1)
  if matches_before and matches_after {
    // Keep the zip's two ends level.
    return if @depth(after) > @depth(before) { before } else { after }
  }

  if matches_before { return before }
  if matches_after { return after }
  if before < first and @is_behind(trail, before) { return before }
  if after > last and @is_behind(trail, after) { return after }
  none
}

// Around a corner, one end of the zip can get ahead. This returns whether the step at the other end
// is beside a leg that it has just passed. It tries 1, 2, 4, ... legs back, as there can be many.
fn Retracings.is_behind(self, trail: Trail, index: Size) -> Bool {
  proved require @can_zip(trail) and @are_true_to(trail.history)
  proved require @is_next_to_zip(index)
  claim if result { @is_matched(index, trail.history) }

  // So near the tip, a slow walk straight on would pass for a retracing.
  Zip { first, tip, foot, last, .. } = @zip
  if @is_near(foot, tip, @corner_depth()) { return false }

  is_way_out = index < tip
  var back = 1
  while back <= if is_way_out { last - tip } else { tip - first } {
    passed = if is_way_out { last + 1 - back } else { first - 1 + back }
    if not @is_near(index, passed, @max_lead()) { break }
    if @is_match(trail, index, if is_way_out { passed } else { passed + 1 }) { return true }
    back *= 2
  }

  false
}

// Whether a step is beside the way to step `to`, and hasn't turned back along the zip.
fn Retracings.is_match(self, trail: Trail, index: Size, to: Size) -> Bool {
  proved require @can_zip(trail) and @are_true_to(trail.history) and @is_across(index, to)
  claim if result { @is_matched(index, trail.history) }

  proof beside_is_matched(self, trail, index, to)
  is_beside_way =
    @walked_way(to).passes(@steps[index].point, @width, trail) or @is_at_junction(trail, index, to)
  is_beside_way and not (@heads_back(index) and @is_on_zip(index))
}

// A branch that was removed may have taken its fork with it, so that no walked way goes there. This
// returns whether a step is at the junction of a foot, at the zip's end of the way to step `to`.
fn Retracings.is_at_junction(self, trail: Trail, index: Size, to: Size) -> Bool {
  proved require @can_zip(trail) and @are_true_to(trail.history) and @is_across(index, to)
  claim if result { @is_matched(index, trail.history) }

  (is_way_out, tip) = (index < @zip.tip, @steps[@zip.tip].rank)
  foot = @steps[if is_way_out { to - 1 } else { to }]
  is_across = if is_way_out { tip <= foot.junction } else { foot.junction <= tip }
  if foot.is_foot()
      and is_across
      and @steps[index].point.is_near(trail.point(foot.junction), @width) {
    proof near_is_matched(self, trail, index, foot.junction)
    return true
  }

  false
}

// Whether a step has clearly left the foot, and is no farther from the bend.
fn Retracings.heads_back(self, index: Size) -> Bool {
  proved require @zip_fits() and @zip.last < @steps.size and index < @steps.size

  @depth(index) <= @depth(@zip.foot) and not @is_near(index, @zip.foot, @clearance())
}

// Whether a step is beside the way from the tip to the foot.
fn Retracings.is_on_zip(self, index: Size) -> Bool {
  proved require @zip_fits() and @zip.last < @steps.size and index < @steps.size

  for at in min(@zip.tip, @zip.foot)..max(@zip.tip, @zip.foot) {
    if @steps[index].point.is_near_segment(@steps[at].point, @steps[at + 1].point, @width) {
      return true
    }
  }

  false
}

// Extends the zip, unless that makes it a long retracing. Then even its tip stays.
fn Retracings.take_match(edit self, index: Size, trail: ProofOnly<Trail>) {
  proved require @can_zip(trail) and @are_true_to(trail.history)
  proved require @is_next_to_zip(index) and @is_matched(index, trail.history)
  claim @fit(trail) and @are_true_to(trail.history)

  if not @is_near(index, @zip.tip, @max_span()) { return @skip_zip() }

  if @heads_back(index) { @zip.bend = @zip.foot }
  if @depth(index) > @depth(@zip.foot) { @zip.foot = index }
  @zip.first = min(@zip.first, index)
  @zip.last = max(@zip.last, index)
  proof matches_stay((old self).zipped(), @zipped(), @steps[@zip.tip].rank, trail.history)
}
