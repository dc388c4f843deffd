// Removes short stretches that the surveyor walked out along and then came back along.
//
// Each position that the pauses leave is a *step*. The search supposes that the walk turned back at
// some step, the *tip*, and matches the way out with the way back from there, like closing a zip.
// The match that's farthest along is the *foot*. That's usually a little past the *junction*, where
// the two ways really part. If the zip makes a short retracing, it's cut out, and one step is kept
// as its foot. The search then goes on to another tip.
//
// The parts in retracings/ each have one job:
// - steps: what a step stands for.
// - ways: the way that was walked from one step to the next.
// - zip: matching the way out with the way back.
// - cuts: whether a zip is a short retracing, and cutting it out.
// - junctions: where a zip's two ways part.
// - tips: which tip to try after a zip that stays.
// - forks: going back to a fork's first branch, once the second is cut.
// - release: settling the steps that have been left behind.
// - finishes: letting a retracing go back past a finish.

import ./grid { Distance, Point }
import ./landmarks { Landmarks }
import ./meaning {
  Fraction, History, Run, Trip, are_near, is_beside, is_in_pause, is_leg, is_passed_twice,
  is_retraced, is_retraced_by, is_retracing, is_short, is_within, is_within_at,
}
import ./outline { keep_corners, surround }
import ./trail { Rank, Trail, grows_into, leads, pauses_and_legs_stay }

part retracings/steps, retracings/ways, retracings/zip, retracings/cuts, retracings/junctions
part retracings/tips, retracings/forks, retracings/release, retracings/finishes, proofs/retracings

// What has just come in. One that's closing settles the line at once.
pub table Arrival | is_closing: Bool {
  position        | false
  monument        | true
  finish          | true
}

pub type Retracings {
  length: Distance,
  width: Distance,
  // Those up to the index `settled` are already decided, and the rest may yet be removed. That
  // index is 0, unless the walk has lately been finished.
  steps: List<Step> = [],
  settled: Size = 0,
  zip: Zip = Zip.at(1),
  // Up to this position, a jammed zip has had its one retry. More could take quadratic time.
  retried_to: Rank = 0,
  // What may be a fork's first branch.
  branch: Branch? = none,
}

// The latest position that's sure to be kept, and the latest that has come in.
pub spec fn Retracings.last_kept(self) -> Int { @steps.get(@settled)?.rank else 0 }
pub spec fn Retracings.last_given(self) -> Int { @steps.last()?.rank else 0 }

// Whether the steps are in order on the trail, and the zip is among them.
pub spec fn Retracings.fit(self, trail: Trail) -> Bool { @steps_fit(trail) and @zip_fits() }

// Whether what the steps stand for, and what the zip has matched, are true of the walk.
pub spec fn Retracings.are_true_to(self, history: History) -> Bool {
  @length == history.limits.retrace_length
    and @width == history.limits.retrace_width
    and every step in @steps { step.is_true_to(history) }
    and @has_legs(history)
    and @zip_is_matched(history)
}

pub fn Retracings.new(length: Distance, width: Distance) -> Retracings {
  Retracings { length, width }
}

// No short retracing is farther across than this.
fn Retracings.max_span(self) -> Int { 2 * @length }

// The two sides of any corner match for a little way, so a zip has to be deeper than this.
fn Retracings.corner_depth(self) -> Int { 2 * @width }

// Two readings may each be a width from one place, so only those farther apart are clearly apart.
fn Retracings.clearance(self) -> Int { 2 * @width }

// How far one end of a zip can get ahead of the other, around a corner.
fn Retracings.max_lead(self) -> Int { 2 * @width }

// How far from its junction a zip's foot can be. The zip runs on for a width after its two ways
// have parted, or for longer if they part at a slant.
fn Retracings.max_overrun(self) -> Int { 2 * @width }

// The earliest position that it may still look at.
pub fn Retracings.oldest(self) -> Rank { @steps.first()?.first else 0 }

// Takes the ranks of more positions, and returns those that are now sure to be kept. If the
// arrival is closing, it decides them all, and keeps the last.
pub fn Retracings.sift(
  edit self,
  ranks: [Rank],
  edit trail: Trail,
  landmarks: Landmarks,
  arrival: Arrival,
) -> List<Rank> {
  spec given = ranks.last() else old @last_given()
  proved require @fit(trail) and trail.first <= @last_kept()
  proved require leads(ranks, @last_given(), given) and trail.has(given)
  proved require every rank in @last_given() + 1..given {
    ranks.has(rank) or is_in_pause(rank, trail.history)
  }

  proved require @are_true_to(trail.history)
  claim @are_true_to(trail.history)
  claim trail.history == old trail.history and trail.first == old trail.first
  claim @fit(trail) and @last_given() == given and leads(result, old @last_kept(), @last_kept())
  claim if arrival.is_closing { @last_kept() == given }
  claim trail.first <= @oldest()

  if @steps.is_empty() { @add(trail, trail.first) }
  for at, rank in ranks {
    invariant @last_given() == if at == 0 { old @last_given() } else { ranks[at - 1] }

    @add(trail, rank)
  }

  while @zip.tip < @steps.size - 1 and (@zip.last < @steps.size - 1 or arrival.is_closing) {
    invariant @fit(trail) and @steps.size > 0
    decreases (@work_left().0, @work_left().1, @work_left().2, @work_left().3)

    if @next_match(trail) is some(index) {
      @take_match(index, proof_only(trail))
    } else if @is_checking() {
      @continue_check(trail)
    } else {
      @end_zip(edit trail, landmarks)
    }
  }

  @release(arrival, proof_only(trail))
}

// Removes the zip if it's a short retracing and no landmark holds it, and goes on to another tip.
// This runs at nearly every step, which is why the first things that it calls are inline.
fn Retracings.end_zip(edit self, edit trail: Trail, landmarks: Landmarks) {
  proved require @can_zip(trail) and @are_true_to(trail.history) and not @is_checking()
  claim trail.history == old trail.history and trail.first == old trail.first
  claim @fit(trail) and @are_true_to(trail.history) and @steps.size > 0
  claim @last_kept() == old @last_kept() and @last_given() == old @last_given()
  claim @work_left() < old @work_left()

  cut = @find_cut(trail) else return @try_next_tip()
  if not @landmarks_allow(cut, landmarks) {
    @try_next_tip()
  } else if @needs_check() {
    @begin_check()
  } else {
    @remove_zip(cut, edit trail)
  }
}
