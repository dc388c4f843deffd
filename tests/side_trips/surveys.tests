// Helpers that walk a drawn side trip.

import math { tau }
import random
import ../walks { ahead, paced }

pub type Place = (Int, Int)

// Where a survey's trip leaves the border.
pub const foot: Place = (0, 0)

// An erratic surveyor takes any stride, and at some corners stands still for `stop_size` positions.
// A steady one's stride is about a meter. A survey's border goes `reach` each way from the foot.
pub table Pace | reach: Int {
  erratic      | 500
  steady       | 50000
}

pub const stop_size = 30

// At either pace, a few legs have no position but their ends.
fn draw_stride(pace: Pace, edit rng: random.Rng) -> Int {
  match pace {
    :erratic => [1, 3, 7, 13, 40, 5000][rng.below(6)]
    :steady => if rng.chance(0.2) { 1_000_000 } else { rng.between(900, 1400) }
  }
}

// Goes on from the route's end, and walks each leg at a stride of its own.
pub fn walk_on(edit route: List<Place>, pace: Pace, corners: [Place], edit rng: random.Rng) {
  for corner in corners {
    route.extend(paced([route[route.size - 1], corner], draw_stride(pace, edit rng))[1..])
    if pace is :erratic and rng.chance(0.1) { route.grow_by(stop_size, corner) }
  }
}

pub fn walk(pace: Pace, corners: [Place], edit rng: random.Rng) -> List<Place> {
  var route: List<Place> = [corners[0]]
  walk_on(edit route, pace, corners[1..], edit rng)
  route
}

// A straight border through the foot, with a trip from there.
pub fn survey(pace: Pace, heading: F64, trip: [Place], edit rng: random.Rng) -> List<Place> {
  (start, end) = (ahead(foot, heading + tau / 2.0, pace.reach), ahead(foot, heading, pace.reach))
  walk(pace, [start, foot] + trip + [foot, end], edit rng)
}
