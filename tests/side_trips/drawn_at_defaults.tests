// Side trips that are drawn at random, with a right answer that's known from their shape. They're
// at the C caller's defaults, where a stride is about the retrace width and a pause is wider.

import math { tau }
import random
import /boundary { Settings }
import /src/grid { Point }
import /src/segment { Segment }
import ../model { distance_to_segment }
import ../walks { ahead, defaults, reports, simplify, vertices }
import ./surveys { Place, foot, survey, walk }

fn point(place: Place) -> Point { Point { x: place.0, y: place.1 } }

fn are_near(limit: Int, a: Place, b: Place) -> Bool { point(a).is_near(point(b), limit) }

fn is_along(place: Place, from: Place, to: Place) -> Bool {
  distance_to_segment(point(place), point(from), point(to)) <= F64(defaults.tolerance)
}

// An angle between two numbers of degrees, to the left or the right.
fn turn(least: Int, most: Int, edit rng: random.Rng) -> F64 {
  F64(rng.between(least, most)).to_radians() * if rng.chance(0.5) { 1.0 } else { -1.0 }
}

// Returns the bend and the tip of a trip that leaves the border at a right angle.
fn bent(heading: F64, stem: Int, leg: Int, edit rng: random.Rng) -> (Place, Place) {
  out = heading + turn(90, 90, edit rng)
  bend = ahead(foot, out, stem)
  (bend, ahead(bend, out + turn(30, 110, edit rng), leg))
}

fn expect_end_kept(segments: [Segment], tip: Place) {
  expect vertices(segments).any(vertex => are_near(defaults.tolerance, vertex, tip))
  expect reports(segments).all(((reason, _, _)) => reason == :pause)
}

// Stands still at some position of the route that's within the pause radius of a place.
fn stop_near(place: Place, settings: Settings, edit route: List<Place>, edit rng: random.Rng) {
  numbers = List.filled_by(route.size, i => i)
  at = rng.choice(numbers.filter(i => are_near(settings.pause_radius, route[i], place))) else return
  ((x, y), shake) = (route[at], rng.below(3) * 150)
  for _ in 0..settings.pause_positions + rng.below(20) {
    route.insert(at + 1, (x + rng.between(-shake, shake), y + rng.between(-shake, shake)))
  }
}

test "stops near a bend don't change whether a side trip stays" {
  var rng = random.new(u64(each(0..1000)))
  settings = Settings { ..defaults, pause_radius: rng.between(1500, 3000), pause_positions: 20 }
  (heading, is_long) = (rng.float() * tau, rng.chance(0.5))
  (bend, tip) = bent(heading, if is_long { 50000 } else { 6000 }, 8000, edit rng)
  var route = survey(:steady, heading, [bend, tip, bend], edit rng)
  for _ in 0..rng.between(1, 3) { stop_near(bend, settings, edit route, edit rng) }

  segments = simplify(settings, route)
  if is_long { expect_end_kept(segments, tip) } else { expect segments.size == 1 }
}

// The angle at a corner, in degrees from 0 to 180.
fn angle(a: Place, corner: Place, b: Place) -> F64 {
  (ax, ay, bx, by) = (a.0 - corner.0, a.1 - corner.1, b.0 - corner.0, b.1 - corner.1)
  F64((ax * by - ay * bx).abs()).atan2(F64(ax * bx + ay * by)).to_degrees()
}

// Whether a branch is deeper than a corner, and parts clearly from each other way at its fork.
fn is_own_branch(tip: Place, fork: Place, others: [Place]) -> Bool {
  not are_near(4000, tip, fork) and others.all(other => angle(tip, fork, other) >= 50.0)
}

// Somewhere off to one side of the border, and within the retrace length of the foot.
fn within_reach(side: F64, edit rng: random.Rng) -> Place {
  ahead(foot, side + turn(0, 70, edit rng), rng.between(5000, defaults.retrace_length))
}

test "a short side trip goes, however it forks" {
  var rng = random.new(u64(each(0..3000)))
  heading = rng.float() * tau
  side = heading + turn(90, 90, edit rng)
  fork = ahead(foot, side + turn(0, 35, edit rng), rng.between(5000, defaults.retrace_length))
  var ends: List<Place> = [foot], trip: List<Place> = [fork]
  for _ in 0..6 {
    tip = within_reach(side, edit rng)
    if is_own_branch(tip, fork, ends) {
      ends.push(tip)
      trip.extend([tip, fork])
    }
  }

  // README.md lets it stay if two branches are long in their own right.
  if ends.count(end => not are_near(defaults.retrace_length, end, fork)) >= 2 { return }
  expect simplify(defaults, survey(:steady, heading, trip, edit rng)).size == 1
}

test "short side trips go, however many leave from one place" {
  var rng = random.new(u64(each(0..2000)))
  heading = rng.float() * tau
  var trips = List<Place>(), previous = ahead(foot, heading + tau / 2.0, 50000)
  for _ in 0..4 {
    out = heading + turn(55, 125, edit rng)
    bend = ahead(foot, out, rng.between(5000, defaults.retrace_length))
    if not is_own_branch(bend, foot, [previous]) { continue }
    tip = within_reach(out, edit rng)
    if is_own_branch(tip, bend, [foot]) { trips.extend([bend, tip]) }
    trips.extend([bend, foot])
    previous = bend
  }

  expect simplify(defaults, survey(:steady, heading, trips, edit rng)).size == 1
}

// `ahead` rounds toward its start by less than 2, so a depth just over the limit is left out.
fn near_limit(is_long: Bool, edit rng: random.Rng) -> Int {
  margin = rng.below(if rng.chance(0.5) { 30 } else { 1000 })
  defaults.retrace_length + if is_long { 2 + margin } else { -margin }
}

test "a side trip goes just if it's within the retrace length of where it leaves the border" {
  var rng = random.new(u64(each(0..2000)))
  (heading, is_long) = (rng.float() * tau, rng.chance(0.5))
  tip = ahead(foot, heading + turn(45, 135, edit rng), near_limit(is_long, edit rng))
  segments = simplify(defaults, survey(:steady, heading, [tip], edit rng))
  if is_long { expect_end_kept(segments, tip) } else { expect segments.size == 1 }
}

test "overshooting a corner goes just if it's within the retrace length of the corner" {
  var rng = random.new(u64(each(0..2000)))
  (heading, is_long) = (rng.float() * tau, rng.chance(0.5))
  start = ahead(foot, heading + tau / 2.0, 50000)
  tip = ahead(foot, heading, near_limit(is_long, edit rng))
  end = ahead(foot, heading + turn(60, 120, edit rng), 50000)
  segments = simplify(defaults, walk(:steady, [start, tip, foot, end], edit rng))
  if is_long {
    expect_end_kept(segments, tip)
  } else {
    expect vertices(segments).all(it => is_along(it, start, foot) or is_along(it, foot, end))
  }
}

test "a side trip that's only just short doesn't keep the next one on the map" {
  var rng = random.new(u64(each(0..2000)))
  heading = rng.float() * tau
  side = heading + turn(90, 90, edit rng)
  next = ahead(foot, heading, rng.below(3000))
  first = ahead(foot, side, near_limit(false, edit rng))
  second = ahead(next, side + tau / 2.0, rng.between(4000, defaults.retrace_length))
  (start, end) = (ahead(foot, heading + tau / 2.0, 50000), ahead(foot, heading, 50000))
  route = walk(:steady, [start, foot, first, foot, next, second, next, end], edit rng)
  expect simplify(defaults, route).size == 1
}

// Some positions up to the first that's at a place, mostly among the last few.
fn finishes_before(place: Place, route: [Place], edit rng: random.Rng) -> List<Int> {
  last = route.find(place) else panic("each corner is a position")
  List.filled_by(if rng.chance(0.2) { 30 } else { rng.between(1, 3) }, _ => last - rng.below(20))
}

test "finishes on the way out don't cost a long side trip its end" {
  var rng = random.new(u64(each(0..2000)))
  heading = rng.float() * tau
  (bend, tip) = bent(heading, rng.between(20000, 50000), rng.between(5000, 20000), edit rng)
  var route = survey(:steady, heading, [bend, tip, bend], edit rng)
  if rng.chance(0.3) { stop_near(bend, defaults, edit route, edit rng) }
  expect_end_kept(simplify(defaults, route, finishes: finishes_before(tip, route, edit rng)), tip)
}

test "finishes on the border don't keep the next short side trip on the map" {
  var rng = random.new(u64(each(0..2000)))
  heading = rng.float() * tau
  tip = ahead(foot, heading + turn(55, 125, edit rng), rng.between(4000, defaults.retrace_length))
  route = survey(:steady, heading, [tip], edit rng)
  segments = simplify(defaults, route, finishes: finishes_before(foot, route, edit rng))
  expect vertices(segments).all(vertex => is_along(vertex, route[0], route[route.size - 1]))
}
