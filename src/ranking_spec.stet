// The rules that the code in ranking.stet is proved to follow, under the same names. They're in
// textbook form, with numbers of their own, so that a slip in the code can't change them too.
import ./ranking { Candidate, Evidence }

// Jobs in a two-by-two table, by which of the two types they have.
pub spec data Cells { both: Int, only_trigger: Int, only_companion: Int, neither: Int }

pub spec fn cells_of(evidence: Evidence) -> Cells {
  Evidence { all_jobs, trigger_jobs, companion_jobs, together, .. } = evidence
  Cells {
    both: together,
    only_trigger: trigger_jobs - together,
    only_companion: companion_jobs - together,
    neither: all_jobs - trigger_jobs - companion_jobs + together,
  }
}

pub spec fn with_several_types(evidence: Evidence) -> Cells {
  Evidence { all_alone, trigger_alone, companion_alone, .. } = evidence
  all = cells_of(evidence)
  Cells {
    both: all.both,
    only_trigger: all.only_trigger - trigger_alone,
    only_companion: all.only_companion - companion_alone,
    neither: all.neither - (all_alone - trigger_alone - companion_alone),
  }
}

pub spec fn is_twice_as_common(cells: Cells) -> Bool {
  Cells { both: a, only_trigger: b, only_companion: c, neither: d } = cells
  a * (c + d) >= 2 * c * (a + b)
}

pub spec fn is_four_deviations_above(cells: Cells) -> Bool {
  Cells { both: a, only_trigger: b, only_companion: c, neither: d } = cells
  excess = a * d - b * c
  excess > 0
    and (a + b + c + d) * (excess * excess) >= 4 * 4 * ((a + b) * (c + d)) * ((a + c) * (b + d))
}

pub spec fn is_linked(evidence: Evidence) -> Bool {
  (all, several) = (cells_of(evidence), with_several_types(evidence))
  evidence.together >= 5
    and is_twice_as_common(all)
    and is_four_deviations_above(all)
    and is_twice_as_common(several)
    and (is_four_deviations_above(several)
      or (several.only_companion == 0 and several.both > several.only_trigger))
}

pub spec fn is_called_for(candidate: Candidate) -> Bool {
  is_linked(candidate.evidence) and not candidate.is_muted
}

pub spec fn qualifies(candidate: Candidate, basket: Set<Text>, fitting: Set<Text>) -> Bool {
  fitting.has(candidate.companion)
    and not basket.has(candidate.companion)
    and is_called_for(candidate)
    and candidate.evidence.score() >= 100
}

// The order of reminders is by score, then by comebacks, and then by the type's code.
pub spec fn outranks(one: Candidate, other: Candidate) -> Bool {
  (ours, theirs) = (one.evidence, other.evidence)
  if ours.score() != theirs.score() { return ours.score() > theirs.score() }
  if ours.came_back != theirs.came_back { return ours.came_back > theirs.came_back }
  one.companion < other.companion
}

// It outranks none of `picked`, except those that come after its own type's place.
pub spec fn is_never_passed_over(candidate: Candidate, picked: [Candidate]) -> Bool {
  every i in 0..picked.size {
    if outranks(candidate, picked[i]) {
      any j in 0..i { picked[j].companion == candidate.companion }
    }
  }
}
