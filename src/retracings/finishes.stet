// Lets a retracing go back past a finish.
//
// A finish settles every step, but unlike a monument, it doesn't end a retracing. So the settled
// steps stay while they're within reach. They can't be removed, but they can show that a retracing
// is long. Before a short zip that has reached them is cut, it's checked against them:
//
// 1. It goes on from the `unsettled` steps over the `whole` way out. If that isn't short, it stays.
// 2. Otherwise it's zipped again as `checked`, and only what's unsettled goes.

part of retracings

type Scope = unsettled | whole | checked

// The first step that the zip may reach.
fn Retracings.floor(self) -> Size {
  if @is_checking() { 0 } else { @settled }
}

fn Retracings.needs_check(self) -> Bool {
  @zip.scope is :unsettled and 0 < @settled and @zip.first == @settled
}

fn Retracings.begin_check(edit self) { @zip.scope = :whole }

fn Retracings.is_checking(self) -> Bool { @zip.scope is :whole }

// Goes on from where a zip over the whole way out has no ordinary match.
fn Retracings.continue_check(edit self, trail: Trail) {
  proved require @can_zip(trail) and @are_true_to(trail.history) and @is_checking()
  claim @fit(trail) and @are_true_to(trail.history) and @steps.size > 0
  claim @last_kept() == old @last_kept() and @last_given() == old @last_given()
  claim @work_left() < old @work_left()

  // A finish settles the first readings of a stop before they can be a pause. They wander to and
  // fro, so the way back may have gone by already.
  Zip { first, tip, foot, .. } = @zip
  if first > 0 and foot > tip and @is_on_zip(first - 1) {
    @take_match(first - 1, proof_only(trail))
  } else if @find_cut(trail) is none {
    @try_next_tip()
  } else {
    @pass_check(proof_only(trail))
  }
}

// The settled steps that the zip went over are part of a short trip, and can't make another long.
// So they're forgotten, or a finish at each lap of some pacing would take quadratic time.
fn Retracings.pass_check(edit self, trail: ProofOnly<Trail>) {
  proved require @can_zip(trail) and @are_true_to(trail.history) and @is_checking()
  claim @fit(trail) and @are_true_to(trail.history) and @steps.size > 0
  claim @last_kept() == old @last_kept() and @last_given() == old @last_given()
  claim @work_left() < old @work_left()

  count = max(@settled - @zip.first - 1, 0)
  @steps.remove_range(@settled - count, @settled)
  @settled -= count
  @zip = Zip { ..Zip.at(@zip.tip - count), scope: :checked }
}

// How many of the steps that finishes have settled can be forgotten. They go half at a time, or
// finishing at every position would shift them all each time.
fn Retracings.stale_count(self) -> Size {
  proved require @zip_fits() and @steps.size > 0
  claim result <= min(@settled, @zip.first)

  if @settled > 1 and @is_left_behind(@settled / 2) { @settled / 2 } else { 0 }
}
