// The public theorems, which each compare two calls. What's proved about a single call is in that
// call's own claims.

part of switchback

// Whether an excluded or unclean period has an outcome, and what it is, can't move the estimate or
// stop it. A second outcome for such a period is still refused.
pub proof fn unused_outcomes_change_nothing(
  design: Design,
  schedule: Schedule,
  one: [Outcome],
  other: [Outcome],
) {
  require observations.are_valid(one, design.plan), observations.are_valid(other, design.plan)
  require agree_where_needed(design.plan, schedule, one, other)
  claim if design.estimate(schedule, one) returns first {
    design.estimate(schedule, other) returns second
      and identical(first.effect, second.effect)
      and identical(first.unbiased_effect, second.unbiased_effect)
  }

  same_samples(design, :control, schedule, one, other, design.plan.sites.size)
  same_samples(design, :treated, schedule, one, other, design.plan.sites.size)
}

// Whether an excluded period has an outcome, and what it is, can't change an analysis.
pub proof fn excluded_outcomes_change_no_analysis(
  design: Design,
  schedule: Schedule,
  one: [Outcome],
  other: [Outcome],
  seed: i128,
  cycle: Int?,
  redraws: Int,
  confidence: Int,
) {
  require agree_where_included(design.plan, one, other)
  claim if design.analyze(schedule, one, seed, cycle, redraws, confidence) returns first {
    if design.analyze(schedule, other, seed, cycle, redraws, confidence) returns second {
      identical(first, second)
    }
  }

  same_readings(design, rows_of(design.plan, schedule), one, other, design.plan.sites.size)
}

// Nor can an unclean period's outcome move the adjusted effect.
pub proof fn unclean_outcomes_keep_the_adjusted_effect(
  design: Design,
  schedule: Schedule,
  one: [Outcome],
  other: [Outcome],
  seed: i128,
  cycle: Int?,
  redraws: Int,
  confidence: Int,
) {
  require agree_where_needed(design.plan, schedule, one, other)
  claim if design.analyze(schedule, one, seed, cycle, redraws, confidence) returns first {
    if design.analyze(schedule, other, seed, cycle, redraws, confidence) returns second {
      identical(first.adjusted_effect, second.adjusted_effect)
    }
  }

  if design.analyze(schedule, one, seed, cycle, redraws, confidence) returns first {
    if design.analyze(schedule, other, seed, cycle, redraws, confidence) returns second {
      same_adjusted_effect(
        design, schedule, one, other, cycle, first.adjusted_effect, second.adjusted_effect,
      )
    }
  }
}

// In a staggered trial, a cycle of 1 or more gets an analysis just when no cycle does, and the same
// one.
pub proof fn a_cycle_changes_no_staggered_analysis(
  design: Design,
  schedule: Schedule,
  outcomes: [Outcome],
  seed: i128,
  cycle: Int,
  redraws: Int,
  confidence: Int,
) {
  require design.plan.pattern == :staggered, cycle >= 1
  claim if design.analyze(schedule, outcomes, seed, none, redraws, confidence) returns first {
    design.analyze(schedule, outcomes, seed, cycle, redraws, confidence) returns second
      and identical(first, second)
  }

  claim if design.analyze(schedule, outcomes, seed, cycle, redraws, confidence) returns _ {
    design.analyze(schedule, outcomes, seed, none, redraws, confidence) returns _
  }
}
