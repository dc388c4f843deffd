// Goes back to a fork's first branch, once the second has been removed.
//
// The first branch may be too long or too shallow to go by itself, though the whole trip is short.
// Its zip can't go on down the stem, since the second branch is in the way. So each zip that stays
// is remembered, in case it's such a branch, and gets another turn if a cut then begins within it.

part of retracings

// The tip and the last step of a zip that turned back and stayed. These are ranks, since a cut
// changes the steps' indexes.
type Branch { tip: Rank, last: Rank }

// Remembers the zip that's being given up, if it turned back.
inline fn Retracings.remember_branch(edit self) {
  proved require @zip_fits() and @zip.tip < @steps.size - 1

  Zip { tip, foot, last, .. } = @zip
  if @is_near(foot, tip, @width) { return }

  // Where a branch meets its stem there's a sharp corner, which mustn't take the branch's place.
  branch = Branch { tip: @steps[tip].rank, last: @steps[last].rank }
  is_inside = @branch is some(earlier) and earlier.tip < branch.tip <= earlier.last
  if not is_inside or @is_deep(foot) { @branch = branch }
}

// Returns the branch's tip, if the steps that were just cut from after `before` had stopped its
// zip.
fn Retracings.freed_branch(self, before: Size) -> Size? {
  proved require before < @steps.size
  claim if result is some(tip) { @settled < tip <= before }

  branch = try @branch
  tip = @steps.partition_point(step => step.rank < branch.tip)
  if @settled < tip <= before and @steps[before].rank <= branch.last { tip } else { none }
}
