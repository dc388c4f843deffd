// Why pushing more positions can't make a report untrue.

part of trail

pub spec fn grows_into(before: History, after: History) -> Bool {
  before.limits == after.limits and before.points.is_prefix_of(after.points)
}

pub proof fn stays_justified(before: History, after: History) {
  require grows_into(before, after)
  claim every rank in 0..before.points.size {
    every reason: Reason {
      if is_justified(reason, rank, before) { is_justified(reason, rank, after) }
    }
  }

  pauses_and_legs_stay(before, after)
  prove every rank in 0..before.points.size {
    every trip: Trip {
      if is_retraced_by(trip, rank, before) { is_retraced_by(trip, rank, after) }
    }
  }
}

pub proof fn pauses_and_legs_stay(before: History, after: History) {
  require grows_into(before, after)
  claim every rank in 0..before.points.size {
    if is_in_pause(rank, before) { is_in_pause(rank, after) }
  }

  claim every rank in 0..before.points.size {
    every leg: Run {
      if is_beside(rank, leg, before) { is_beside(rank, leg, after) }
    }
  }
}
