// Settles the steps that no retracing can still reach, and forgets them.

part of retracings

// Decides the steps that have been left behind, or all if `is_closing`, and returns their ranks.
fn Retracings.release(edit self, trail: Trail, is_closing: Bool) -> List<Rank> {
  proved require @fit(trail) and @are_true_to(trail.history) and @steps.size > 0
  claim @fit(trail) and @are_true_to(trail.history)
  claim @last_given() == old @last_given() and leads(result, old @last_kept(), @last_kept())
  claim if is_closing { @last_kept() == @last_given() }
  claim @steps.size > 0

  was_settled = @settled
  if is_closing {
    @settled = @steps.size - 1
    @zip = Zip.at(@steps.size)
  }

  while @is_left_behind(@settled + 1) {
    decreases @steps.size - @settled

    @settled += 1
  }

  released = @steps[was_settled + 1..@settled + 1].map(step => step.rank)

  // A monument ends a retracing, but a finish doesn't. Settled steps are forgotten half at a time,
  // or finishing at every position would shift them all each time.
  is_at_monument = is_closing and trail.vertex(@steps[@settled].rank).is_monument
  if is_at_monument or (not is_closing and @settled > was_settled) {
    @forget(@settled, proof_only(trail))
  } else if @settled > 1 and @is_left_behind(@settled / 2) {
    @forget(@settled / 2, proof_only(trail))
  }

  released
}

// Whether no short retracing could reach back to a step, since the tip is too far from it.
fn Retracings.is_left_behind(self, index: Size) -> Bool {
  proved require @zip_fits() and @steps.size > 0

  index < min(@zip.first, @steps.size)
    and not @is_near(index, min(@zip.tip, @steps.size - 1), @max_span())
}

fn Retracings.forget(edit self, count: Size, trail: ProofOnly<Trail>) {
  proved require @fit(trail) and @are_true_to(trail.history) and @steps.size > 0
  proved require count <= @settled and count <= @zip.first
  claim @fit(trail) and @are_true_to(trail.history) and @steps.size > 0
  claim @last_kept() == old @last_kept() and @last_given() == old @last_given()

  @steps.remove_range(0, count)
  @settled -= count
  @zip = @zip.moved_back(count)
}
