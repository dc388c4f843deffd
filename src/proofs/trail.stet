// Why pushing more positions can't make a report untrue.

part of trail

pub spec fn grows_into(before: History, after: History) -> Bool {
  before.limits == after.limits and before.points.is_prefix_of(after.points)
}

pub proof fn stays_justified(before: History, after: History) {
  require grows_into(before, after)
  claim every number in 0..before.points.size {
    every reason: Reason {
      if is_justified(reason, number, before) { is_justified(reason, number, after) }
    }
  }

  pauses_and_legs_stay(before, after)
  prove every number in 0..before.points.size {
    every trip: Trip {
      if is_retraced_by(trip, number, before) { is_retraced_by(trip, number, after) }
    }
  }
}

pub proof fn pauses_and_legs_stay(before: History, after: History) {
  require grows_into(before, after)
  claim every number in 0..before.points.size {
    if is_in_pause(number, before) { is_in_pause(number, after) }
  }

  claim every number in 0..before.points.size {
    every leg: Run {
      if is_beside(number, leg, before) { is_beside(number, leg, after) }
    }
  }
}
