// Settles the steps that no retracing can still reach, and forgets them.

part of retracings

// Decides the steps that have been left behind, or all if the arrival is closing, and returns their
// ranks.
fn Retracings.release(edit self, arrival: Arrival, trail: ProofOnly<Trail>) -> List<Rank> {
  proved require @fit(trail) and @are_true_to(trail.history) and @steps.size > 0
  claim @fit(trail) and @are_true_to(trail.history)
  claim @last_given() == old @last_given() and leads(result, old @last_kept(), @last_kept())
  claim if arrival.is_closing { @last_kept() == @last_given() }
  claim @steps.size > 0

  was_settled = @settled
  if arrival.is_closing {
    @settled = @steps.size - 1
    @zip = Zip.at(@steps.size)
  } else {
    while @is_left_behind(@settled + 1) {
      decreases @steps.size - @settled

      @settled += 1
    }

    if @settled == was_settled {
      @forget(@stale_count(), trail)
      return []
    }
  }

  // No retracing goes back past a monument, or past a step that has been left behind.
  released = @steps[was_settled + 1..@settled + 1].map(step => step.rank)
  @forget(if arrival is :finish { @stale_count() } else { @settled }, trail)
  released
}

// Whether no short retracing could reach back to a step, since the tip is too far from it.
fn Retracings.is_left_behind(self, index: Size) -> Bool {
  proved require @zip_fits() and @steps.size > 0

  index < min(@zip.first, @steps.size)
    and not @is_near(index, min(@zip.tip, @steps.size - 1), @max_span())
}

fn Retracings.forget(edit self, count: Size, trail: ProofOnly<Trail>) {
  proved require @fit(trail) and @are_true_to(trail.history) and @steps.size > 0
  proved require count <= @settled and count <= @zip.first
  claim @fit(trail) and @are_true_to(trail.history) and @steps.size > 0
  claim @last_kept() == old @last_kept() and @last_given() == old @last_given()

  if count == 0 { return }

  @steps.remove_range(0, count)
  @settled -= count
  @zip = @zip.moved_back(count)
}
