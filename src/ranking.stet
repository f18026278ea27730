// The rules that turn counts of jobs into a few reminders. ranking_spec.stet states them again,
// under the same names, for the claims.
//
// The "trigger" is the part type that calls for another, and the "companion" is that other type.
// Reminders and mutes show them to users as `because_of` and `part_type`. In the report, a trigger
// that a forgotten type is put down to is its "cause", and is listed in `after`.
import json { Json }
import sql { Row }
import ./ranking_spec { Cells }

const max_reminders = 3

// A job in which the customer came back for the companion weighs as much as this many others.
pub const comeback_weight = 3

// Fewer shared jobs than this are anecdotes.
pub const min_together = 5

// A lower score isn't worth the counter's time.
pub const min_score = 100

// Four of these can be multiplied in an i128.
pub type Count = Int where 0 <= it < 1 << 31

pub data Evidence is Json, Row {
  all_jobs: Count,
  trigger_jobs: Count,
  companion_jobs: Count,
  together: Count,
  came_back: Count,  // Those of `together` in which the companion was bought on a later trip.

  // The jobs that had a single part type.
  all_alone: Count,
  trigger_alone: Count,
  companion_alone: Count,
}
  where came_back <= together
    and together + companion_alone <= companion_jobs
    and together + trigger_alone <= trigger_jobs
    and trigger_jobs > 0
    and trigger_jobs + companion_jobs - together <= all_jobs
    and trigger_jobs - trigger_alone + companion_jobs - companion_alone - together
      <= all_jobs - all_alone

// Weighted jobs with the companion, for each thousand jobs with the trigger.
pub fn Evidence.score(self) -> Int {
  claim result == 1000 * (@together + 2 * @came_back) / @trigger_jobs

  (@together - @came_back + @came_back * comeback_weight) * 1000 / @trigger_jobs
}

// Whether the companion is at least twice as common in jobs with the trigger as in those without.
fn Evidence.is_twice_as_common(self) -> Bool {
  claim result == ranking_spec.is_twice_as_common(ranking_spec.cells_of(self))

  @together * (@all_jobs - @trigger_jobs) >= 2 * (@companion_jobs - @together) * @trigger_jobs
}

// Whether the pair is at least four standard deviations more common than independent types would
// be, which is a chi-squared of 16. The bar is high because a store has many thousands of pairs.
fn Evidence.is_four_deviations_above(self) -> Bool {
  claim result == ranking_spec.is_four_deviations_above(ranking_spec.cells_of(self))

  excess: i128 = @together * @all_jobs - @trigger_jobs * @companion_jobs
  trigger_spread: i128 = @trigger_jobs * (@all_jobs - @trigger_jobs)
  companion_spread: i128 = @companion_jobs * (@all_jobs - @companion_jobs)
  least_square = (16 * trigger_spread * companion_spread + @all_jobs - 1) / @all_jobs  // rounded up
  proof rounding_up_is_exact(excess * excess, 16 * trigger_spread * companion_spread, @all_jobs)
  excess > 0 and excess * excess >= least_square
}

proof fn rounding_up_is_exact(n: Int, bound: Int, divisor: Int) {
  require bound >= 0, divisor > 0
  claim (n >= (bound + divisor - 1) / divisor) == (divisor * n >= bound)
}

fn Evidence.stands_out(self) -> Bool { @is_twice_as_common() and @is_four_deviations_above() }

// Where most sales are of one item, any two types that sell in larger jobs stand out, even if one
// of them goes with every repair. So a link is judged without those sales too.
fn Evidence.with_several_types(self) -> Evidence {
  require @together > 0
  claim ranking_spec.cells_of(result) == ranking_spec.with_several_types(self)

  Evidence {
    all_jobs: @all_jobs - @all_alone,
    trigger_jobs: @trigger_jobs - @trigger_alone,
    companion_jobs: @companion_jobs - @companion_alone,
    together: @together,
    came_back: @came_back,
    all_alone: 0,
    trigger_alone: 0,
    companion_alone: 0,
  }
}

// Whether the companion is in most of the trigger's jobs, and in no others. That has to do in a
// store with too few other repairs for this one to stand out from.
fn Evidence.is_usual_partner(self) -> Bool {
  @companion_jobs == @together and 2 * @together > @trigger_jobs
}

// Comebacks have no say here, so that they can't make a coincidence look like a link.
pub fn Evidence.is_linked(self) -> Bool {
  claim result == ranking_spec.is_linked(self)

  // A companion is never linked if it sells as well without the trigger, or is in most other jobs.
  claim if result { @together * @all_jobs > @companion_jobs * @trigger_jobs }
  claim if result {
    2 * (@companion_jobs - @together) <= @all_jobs - @trigger_jobs
  }

  // Nor if it's in most of the other jobs that have several types.
  claim if result {
    2 * (@companion_jobs - @companion_alone - @together)
      <= @all_jobs - @all_alone - (@trigger_jobs - @trigger_alone)
  }

  proof doubling_rules_out_most(ranking_spec.cells_of(self))
  proof doubling_rules_out_most(ranking_spec.with_several_types(self))
  if @together < min_together or not @stands_out() { return false }
  several = @with_several_types()
  several.stands_out() or several.is_usual_partner()
}

proof fn doubling_rules_out_most(cells: Cells) {
  require cells.only_trigger >= 0, cells.only_companion >= 0
  claim if cells.both > 0 and ranking_spec.is_twice_as_common(cells) {
    cells.only_companion <= cells.neither
  }
}

// Types that only ever sell together are linked, given five such jobs and eleven others.
pub proof fn a_kit_is_linked(kit: Evidence) {
  require kit.trigger_jobs == kit.together and kit.companion_jobs == kit.together
  require 5 <= kit.together <= kit.all_jobs - 11

  claim ranking_spec.is_linked(kit)

  spec excess = kit.together * (kit.all_jobs - kit.together)
  mul_monotonic(16, kit.all_jobs, excess * excess)
}

// With a thousand jobs or fewer for the trigger, a single comeback shows in the score.
pub proof fn comebacks_raise_the_score(usual: Evidence, forgotten: Evidence) {
  require usual.together == forgotten.together and usual.trigger_jobs == forgotten.trigger_jobs
  require usual.came_back < forgotten.came_back

  claim usual.score() <= forgotten.score()
  claim if usual.trigger_jobs <= 1000 { usual.score() < forgotten.score() }
}

pub data Candidate is Row { trigger: Text, companion: Text, evidence: Evidence, is_muted: Bool }

// Whether the trigger calls for the companion. The score has no say in that.
pub fn Candidate.is_called_for(self) -> Bool {
  claim result == ranking_spec.is_called_for(self)

  not @is_muted and @evidence.is_linked()
}

fn Candidate.qualifies(self, basket: Set<Text>, fitting: Set<Text>) -> Bool {
  claim result == ranking_spec.qualifies(self, basket, fitting)

  fitting.has(@companion)
    and not basket.has(@companion)
    and @is_called_for()
    and @evidence.score() >= min_score
}

// Picks the reminders, best first. `basket` has the types being bought, and `fitting` has the types
// of which some part fits the vehicle.
pub fn choose(candidates: [Candidate], basket: Set<Text>, fitting: Set<Text>) -> List<Candidate> {
  claim result.size <= 3
  claim every chosen in result {
    candidates.has(chosen) and ranking_spec.qualifies(chosen, basket, fitting)
  }

  // Whatever qualifying comes to mean, none is in the basket, muted or without a part that fits.
  claim every chosen in result {
    fitting.has(chosen.companion) and not basket.has(chosen.companion) and not chosen.is_muted
  }

  claim every i in 0..result.size {
    every j in 0..i { result[i].companion != result[j].companion }
  }

  // A type that qualifies is only left out if three were chosen.
  claim every candidate in candidates {
    if ranking_spec.qualifies(candidate, basket, fitting)
        and not has_type(result, candidate.companion) {
      result.size == 3
    }
  }

  // They're in order, and each is the best candidate whose type doesn't have an earlier place.
  claim every i in 0..result.size {
    every j in 0..i { ranking_spec.outranks(result[j], result[i]) }
  }

  claim every candidate in candidates {
    if ranking_spec.qualifies(candidate, basket, fitting) {
      ranking_spec.is_never_passed_over(candidate, result)
    }
  }

  qualified = candidates.filter(candidate => candidate.qualifies(basket, fitting))
  var picked = List<Candidate>()
  while picked.size < max_reminders {
    invariant every candidate in qualified { ranking_spec.is_never_passed_over(candidate, picked) }
    invariant every chosen in picked { qualified.has(chosen) }
    invariant every i in 0..picked.size {
      every j in 0..i { ranking_spec.outranks(picked[j], picked[i]) }
    }

    left = qualified.filter(candidate => not has_type(picked, candidate.companion))
    picked.push(best_of(left) else break)
  }

  picked
}

// Of two types that the basket's calls for, and sells with equally often, the one with more
// comebacks has the earlier place. That's so however many jobs there are, even if their scores
// round to the same.
pub proof fn comebacks_rank_first(
  candidates: [Candidate],
  basket: Set<Text>,
  fitting: Set<Text>,
  usual: Candidate,
  forgotten: Candidate,
) {
  require candidates.has(forgotten), ranking_spec.is_called_for(forgotten)
  require fitting.has(forgotten.companion), not basket.has(forgotten.companion)
  require forgotten.evidence.trigger_jobs == usual.evidence.trigger_jobs
  require forgotten.evidence.together == usual.evidence.together
  require forgotten.evidence.came_back > usual.evidence.came_back

  claim if choose(candidates, basket, fitting) returns chosen {
    every i in 0..chosen.size {
      if chosen[i] == usual {
        any j in 0..i { chosen[j].companion == forgotten.companion }
      }
    }
  }

  comebacks_raise_the_score(usual.evidence, forgotten.evidence)
}

fn has_type(picked: [Candidate], part_type: Str) -> Bool {
  picked.any(candidate => candidate.companion == part_type)
}

// Ties go to the one with more comebacks, and then by code.
fn best_of(candidates: [Candidate]) -> Candidate? {
  claim (result is none) == candidates.is_empty()
  claim if result is some(best) {
    candidates.has(best) and every other in candidates { not ranking_spec.outranks(other, best) }
  }

  candidates.min_by(
    each => (-each.evidence.score(), -each.evidence.came_back, each.companion[..], each.trigger[..])
  )
}
