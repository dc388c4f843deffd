// Decides whether a zip that has ended is a short retracing, and cuts it out.

part of retracings

// Indexes of steps. Those strictly between `before` and `after` are to go, apart from the foot.
type Cut { before: Size, foot: Size, after: Size }

// Returns what's to go, if the zip is a short retracing.
fn Retracings.find_cut(self, trail: Trail) -> Cut? {
  proved require @can_zip(trail)
  claim if result is some(cut) { @can_cut(cut) }

  foot = @zip.foot
  if not @is_deep(foot) { return none }

  (before, after) = @zip_neighbors()
  if @is_short_from(foot) and @stays_near(trail, foot) { return Cut { before, foot, after } }
  @cut_at_junction(trail)
}

// Returns the cut for a zip that's too long from its foot, if it's short from its junction.
fn Retracings.cut_at_junction(self, trail: Trail) -> Cut? {
  proved require @can_zip(trail)
  claim if result is some(cut) { @can_cut(cut) }

  Zip { first, tip, foot, last, .. } = @zip
  if not @is_near(foot, tip, @length + @max_overrun()) { return none }

  Partings { out, back, junction } = @partings(trail)
  if not @stays_near(trail, junction) { return none }

  // What the zip matched beyond the junction is part of the line, so it stays.
  (before, after) = @zip_neighbors()
  if @can_be_foot(junction) {
    if @steps[out].point == @steps[back].point {
      return Cut { before: out, foot: junction, after: back }
    }

    return Cut { before: max(out - 1, before), foot: junction, after: min(back + 1, after) }
  }

  // The zip may have taken in the foot of another trip, which is short only from there.
  for at in first..last + 1 {
    if @steps[at].is_foot() and @is_near(at, junction, @max_overrun()) and @can_be_foot(at) {
      return Cut { before, foot: at, after }
    }
  }

  none
}

fn Retracings.can_be_foot(self, index: Size) -> Bool {
  proved require @zip_fits() and @zip.tip < @steps.size - 1 and index < @steps.size

  @is_deep(index) and @is_short_from(index)
}

// Whether the zip is more than a corner, as seen from a foot.
fn Retracings.is_deep(self, foot: Size) -> Bool {
  proved require @zip_fits() and @zip.tip < @steps.size - 1 and foot < @steps.size

  matched = @steps[@zip.first..@zip.last + 1]
  matched.any(step => not step.point.is_near(@steps[foot].point, @corner_depth()))
    and not @is_near(foot, @zip.tip, @width)
}

fn Retracings.is_short_from(self, foot: Size) -> Bool {
  proved require @zip_fits() and @zip.tip < @steps.size - 1 and foot < @steps.size

  (before, after) = @zip_neighbors()
  @steps[before + 1..after].all(step => step.is_near(@steps[foot].point, @length))
}

// Whether the zip's own steps are within the length of one. A pause may be hiding the real tip, so
// the ways through those count too.
fn Retracings.stays_near(self, trail: Trail, index: Size) -> Bool {
  proved require @can_zip(trail) and index < @steps.size

  center = @steps[index].point
  @steps[@zip.first + 1..@zip.last + 1].all(
    step => step.point.is_near(center, @length)
      and step.through_pause.all(rank => trail.point(rank).is_near(center, @length))
  )
}

fn Retracings.landmarks_allow(self, cut: Cut, landmarks: Landmarks) -> Bool {
  proved require cut.before <= cut.foot <= cut.after < @steps.size

  @can_join(cut.before, cut.foot, landmarks) and @can_join(cut.foot, cut.after, landmarks)
}

fn Retracings.can_join(self, from: Size, to: Size, landmarks: Landmarks) -> Bool {
  proved require from <= to < @steps.size

  from == to or landmarks.allow_shortcut(@steps[from..to + 1].map(step => step.point))
}

fn Retracings.remove_zip(edit self, cut: Cut, edit trail: Trail) {
  proved require @can_zip(trail) and @are_true_to(trail.history)
  proved require @can_cut(cut) and not @is_checking()
  claim @are_true_to(trail.history)
  claim trail.history == old trail.history and trail.first == old trail.first
  claim @fit(trail) and 0 < @steps.size < old @steps.size
  claim @last_kept() == old @last_kept() and @last_given() == old @last_given()

  Cut { before, foot, after } = cut
  proof cut_is_retraced(self, trail, cut)
  @steps[foot] = @merged(cut, trail)
  spec merged = @steps[foot]
  proof foot_is_true(old self, trail, cut, merged)
  if foot < after { @remove_between(foot, after, edit trail) }
  if before < foot { @remove_between(before, foot, edit trail) }
  @zip = Zip.at(@freed_branch(before) else (before + 1))
  proof foot_fills_gap(old self, self, trail, cut, merged)
}

// Returns the foot, as it is once it stands for all of the cut.
fn Retracings.merged(self, cut: Cut, trail: Trail) -> Step {
  proved require @can_zip(trail) and @can_cut(cut)
  claim result.is_merger_of(@steps, cut)

  Cut { before, foot, after } = cut
  var merged = @steps[foot]
  for index in before + 1..after {
    invariant merged.first == @steps[if index == before + 1 { foot } else { cut.start() }].first
    invariant merged.through_pause
      == @steps[if index == before + 1 { foot } else { cut.start() }].through_pause
    invariant merged.last == @steps[max(foot, index - 1)].last
    invariant merged.holds(@steps[foot])
      and every i in before + 1..index { merged.holds(@steps[i]) }

    if index != foot { merged.absorb(@steps[index]) }
  }

  junction = @partings(trail).junction
  merged.close(if before < junction < after { @steps[junction].junction } else { merged.junction })
  merged
}

fn Retracings.remove_between(edit self, from: Size, to: Size, edit trail: Trail) {
  proved require from < to < @steps.size and every step in @steps { trail.has(step.rank) }
  proved require every i in from + 1..to { is_retraced(@steps[i].rank, trail.history) }
  claim trail.history == old trail.history and trail.first == old trail.first
  claim @steps == (old @steps)[..from + 1] + (old @steps)[to..]

  for step in @steps[from + 1..to] {
    // A pause on the way is still reported as a pause.
    trail.set_role(
      step.rank,
      if trail.role(step.rank) is :standing { :scribble } else { :retraced },
    )
  }

  @steps.remove_range(from + 1, to)
}
