// Decides whether a zip that has ended is a short retracing, and cuts it out.

part of retracings

// Indexes of steps. Those strictly between `before` and `after` are to go, apart from the foot.
type Cut { before: Size, foot: Size, after: Size }

// Returns what's to go, if the zip is a short retracing.
inline fn Retracings.find_cut(self, trail: Trail) -> Cut? {
  proved require @can_zip(trail)
  claim if result is some(cut) { @can_cut(cut) }

  Zip { tip, foot, .. } = @zip
  if not @is_deep(foot) { return none }
  if @is_short(trail, center: foot, kept: foot) { return @whole_cut(foot) }

  // The foot is a little past the junction, so a trip that's only just short looks long from it.
  if @is_near(foot, tip, @length + @max_overrun()) { @cut_at_junction(trail) } else { none }
}

// Returns what's to go, if the zip is a short retracing when it's measured from its junction.
fn Retracings.cut_at_junction(self, trail: Trail) -> Cut? {
  proved require @can_zip(trail)
  claim if result is some(cut) { @can_cut(cut) }

  Partings { out, back, junction } = @partings(trail)
  if @is_deep(junction) and @is_short(trail, center: junction, kept: junction) {
    // What the zip matched beyond the junction is part of the line, so it stays.
    if @steps[out].point == @steps[back].point {
      return Cut { before: out, foot: junction, after: back }
    }

    (before, after) = @zip_neighbors()
    return Cut { before: max(out - 1, before), foot: junction, after: min(back + 1, after) }
  }

  // The zip may have taken in the foot of another trip, which is short only from there.
  for at in @zip.first..@zip.last + 1 {
    if @steps[at].is_foot()
        and @is_near(at, junction, @max_overrun())
        and @is_deep(at)
        and @is_short(trail, center: junction, kept: at) {
      return @whole_cut(at)
    }
  }

  none
}

fn Retracings.whole_cut(self, foot: Size) -> Cut {
  proved require @steps.size > 0

  (before, after) = @zip_neighbors()
  Cut { before, foot, after }
}

// Whether the zip is more than a corner, as seen from a step.
fn Retracings.is_deep(self, index: Size) -> Bool {
  proved require @zip_fits() and @zip.tip < @steps.size - 1 and index < @steps.size

  if @is_near(index, @zip.tip, @width) { return false }

  matched = @steps[@zip.first..@zip.last + 1]
  matched.any(step => not step.point.is_near(@steps[index].point, @corner_depth()))
}

// Whether the zip is a short trip from the step `center`, and the step `kept` can stand for it.
// Those are one step, unless an earlier trip's foot is kept for both trips.
fn Retracings.is_short(self, trail: Trail, center: Size, kept: Size) -> Bool {
  proved require @can_zip(trail) and center < @steps.size and kept < @steps.size

  // This trip is measured as it was walked, up to its last step, even if that's a finish and stays.
  // A pause may be hiding the real tip, so the paths through those count too.
  from = @steps[center].point
  is_walk_short = @steps[@zip.first + 1..@zip.last + 1].all(
    step => step.point.is_near(from, @length)
      and step.through_pause.all(rank => trail.point(rank).is_near(from, @length))
  )

  // The steps that go may stand for branches or trips that were cut earlier. Those have to be near
  // what's kept, so that no retraced position is ever far from the line.
  (before, after) = @zip_neighbors()
  is_walk_short and @steps[before + 1..after].all(step => step.is_near(@steps[kept].point, @length))
}

fn Retracings.landmarks_allow(self, cut: Cut, landmarks: Landmarks) -> Bool {
  proved require cut.before <= cut.foot <= cut.after < @steps.size

  @can_join(cut.before, cut.foot, landmarks) and @can_join(cut.foot, cut.after, landmarks)
}

fn Retracings.can_join(self, from: Size, to: Size, landmarks: Landmarks) -> Bool {
  proved require from <= to < @steps.size

  from == to or landmarks.allow_shortcut(@steps[from..to + 1].map(step => step.point))
}

fn Retracings.remove_zip(edit self, cut: Cut, edit trail: Trail) {
  proved require @can_zip(trail) and @are_true_to(trail.history)
  proved require @can_cut(cut) and not @is_checking()
  claim @are_true_to(trail.history)
  claim trail.history == old trail.history and trail.first == old trail.first
  claim @fit(trail) and 0 < @steps.size < old @steps.size
  claim @last_kept() == old @last_kept() and @last_given() == old @last_given()

  Cut { before, foot, after } = cut
  proof cut_is_retraced(self, trail, cut)
  @steps[foot] = @merged(cut, trail)
  spec merged = @steps[foot]
  proof foot_is_true(old self, trail, cut, merged)
  if foot < after { @remove_between(foot, after, edit trail) }
  if before < foot { @remove_between(before, foot, edit trail) }
  @zip = Zip.at(@freed_branch(before) else (before + 1))
  proof foot_fills_gap(old self, self, trail, cut, merged)
}

// Returns the foot, as it is once it stands for all of the cut.
fn Retracings.merged(self, cut: Cut, trail: Trail) -> Step {
  proved require @can_zip(trail) and @can_cut(cut)
  claim result.is_merger_of(@steps, cut)

  Cut { before, foot, after } = cut
  var merged = @steps[foot]
  for index in before + 1..after {
    invariant merged.first == @steps[if index == before + 1 { foot } else { cut.start() }].first
    invariant merged.through_pause
      == @steps[if index == before + 1 { foot } else { cut.start() }].through_pause
    invariant merged.last == @steps[max(foot, index - 1)].last
    invariant merged.holds(@steps[foot])
      and every i in before + 1..index { merged.holds(@steps[i]) }

    if index != foot { merged.absorb(@steps[index]) }
  }

  junction = @partings(trail).junction
  merged.close(if before < junction < after { @steps[junction].junction } else { merged.junction })
  merged
}

fn Retracings.remove_between(edit self, from: Size, to: Size, edit trail: Trail) {
  proved require from < to < @steps.size and every step in @steps { trail.has(step.rank) }
  proved require every i in from + 1..to { is_retraced(@steps[i].rank, trail.history) }
  claim trail.history == old trail.history and trail.first == old trail.first
  claim @steps == (old @steps)[..from + 1] + (old @steps)[to..]

  for step in @steps[from + 1..to] {
    // A pause on the way is still reported as a pause.
    trail.set_role(
      step.rank,
      if trail.role(step.rank) is :standing { :scribble } else { :retraced },
    )
  }

  @steps.remove_range(from + 1, to)
}
