// Chooses the next tip to try, when a zip isn't removed.

part of retracings

// A tip inside the zip would mostly repeat its matches, and trying each would take quadratic time.
fn Retracings.skip_zip(edit self) {
  proved require @zip.tip < @steps.size

  @zip = Zip.at(max(@zip.last, @zip.tip + 1))
}

// A zip can jam because the walk turned back a little after the supposed tip, at the foot.
inline fn Retracings.try_next_tip(edit self) {
  proved require @zip_fits() and @zip.tip < @steps.size - 1

  @remember_branch()
  Zip { tip, foot, last, .. } = @zip
  is_jammed = last < @steps.size - 1
  if is_jammed and foot > tip and @steps[tip].rank >= @retried_to {
    @retried_to = @steps[last].rank
    @zip = Zip.at(foot)
  } else {
    @skip_zip()
  }
}
