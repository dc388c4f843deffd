// Why pushing more positions can't make a report untrue.

part of trail

spec fn grows_into(before: History, after: History) -> Bool {
  before.limits == after.limits and before.points.is_prefix_of(after.points)
}

proof fn stays_justified(before: History, after: History) {
  require grows_into(before, after)
  claim every number in 0..before.points.size {
    if is_in_pause(number, before) { is_in_pause(number, after) }
  }

  prove every run: Run {
    if is_pause(run, before) { is_pause(run, after) }
  }
}
