// Finds where a side trip really leaves the line, which is its *junction*.
//
// A zip runs on after its two ways have parted, so its foot is up to `max_overrun` past the
// junction. That matters for a trip that's nearly too long, and for the next one from there.

part of retracings

// Indexes of steps: where each way parts from the other, and which of those is the junction. They
// can differ, since one way may go straight through it and have no position there.
type Partings { out: Size, back: Size, junction: Size }

fn Retracings.partings(self, trail: Trail) -> Partings {
  proved require @can_zip(trail)
  claim @zip.first <= result.out <= @zip.tip <= result.back <= @zip.last
  claim result.junction == result.out or result.junction == result.back

  (out, back) = (@parting(trail, @zip.first), @parting(trail, @zip.last))
  junction = if @misfit(trail, out) < @misfit(trail, back) { out } else { back }
  Partings { out, back, junction }
}

// From one end of the zip, follows a way toward the tip for as long as it's closing in on the other
// way at 30 degrees or more. Noise, or a trip that narrows to its tip, is less than that.
fn Retracings.parting(self, trail: Trail, end: Size) -> Size {
  proved require @can_zip(trail) and @zip.first <= end <= @zip.last
  claim min(end, @zip.tip) <= result <= max(end, @zip.tip)

  tip = @zip.tip
  var at = end, gap = @gap(trail, end)
  while at + 1 < tip or tip < at - 1 {
    decreases max(at - tip, tip - at)

    next = if at < tip { at + 1 } else { at - 1 }
    stride = @steps[at].point.distance(@steps[next].point)
    next_gap = if stride == 0.0 { gap } else { @gap(trail, next) }
    if 2.0 * (gap - next_gap) < stride { break }
    (at, gap) = (next, next_gap)
  }

  at
}

// By the same measure, this is least for the step that's farthest from the bend and on both ways.
fn Retracings.misfit(self, trail: Trail, index: Size) -> F64 {
  proved require @can_zip(trail) and index < @steps.size

  2.0 * @gap(trail, index) - @steps[index].point.distance(@steps[@zip.bend].point)
}

// How near the other way comes to a step, as it goes by on its way in from the zip's end.
fn Retracings.gap(self, trail: Trail, index: Size) -> F64 {
  proved require @can_zip(trail) and index < @steps.size

  (before, after) = @zip_neighbors()
  tip = @zip.tip
  var at = if index < tip { after } else { before }, gap = F64.infinity()
  while at != tip {
    decreases max(at - tip, tip - at)

    next = if at < tip { at + 1 } else { at - 1 }
    distance = @way_between_junctions(max(at, next)).distance_to(@steps[index].point, trail)
    if gap <= F64(@width) and distance > F64(@clearance()) { break }
    (at, gap) = (next, min(gap, distance))
  }

  gap
}
