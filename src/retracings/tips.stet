// Chooses the next tip to try, when a zip isn't removed.

part of retracings

// The ranks of a zip's tip and its last step.
type Stall { tip: Rank, last: Rank }

// A tip inside the zip would mostly repeat its matches, and trying each would take quadratic time.
fn Retracings.skip_zip(edit self) {
  proved require @zip.tip < @steps.size

  @zip = Zip.at(max(@zip.last, @zip.tip + 1))
}

// A zip can jam because the walk turned back a little after the supposed tip, at the foot.
fn Retracings.try_next_tip(edit self) {
  proved require @zip_fits() and @zip.tip < @steps.size - 1

  @note_stall()
  Zip { tip, foot, last, .. } = @zip
  is_jammed = last < @steps.size - 1
  if is_jammed and foot > tip and @steps[tip].rank >= @retried_to {
    @retried_to = @steps[last].rank
    @zip = Zip.at(foot)
  } else {
    @skip_zip()
  }
}

// Where a branch meets its stem there's a sharp corner, which mustn't take the branch's place.
fn Retracings.note_stall(edit self) {
  proved require @zip_fits() and @zip.tip < @steps.size - 1

  Zip { tip, foot, last, .. } = @zip
  if @is_near(foot, tip, @width) { return }

  stall = Stall { tip: @steps[tip].rank, last: @steps[last].rank }
  is_inside = @stalled is some(earlier) and earlier.tip < stall.tip <= earlier.last
  if not is_inside or @is_deep(foot) { @stalled = stall }
}

// Returns where to go on once the steps after `before` are removed. If those had stopped the zip of
// an earlier branch, that can now go on down the stem.
fn Retracings.next_tip(self, before: Size) -> Size {
  proved require @settled <= before < @steps.size
  claim @settled < result <= before + 1

  stalled = @stalled else return before + 1
  tip = @steps.partition_point(step => step.rank < stalled.tip)
  if @settled < tip <= before and @steps[before].rank <= stalled.last { tip } else { before + 1 }
}
