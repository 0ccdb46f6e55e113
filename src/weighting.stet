// Weights the outcomes of clean periods into an estimated effect.

import ./plan { Treatment }
import ./problems { EstimateProblem }
import ./standing { Exclusion, Standing }

pub data Estimate {
  // The weighted mean of the clean treated outcomes, less that of the clean control ones (Hájek's
  // estimator). A level that all sites share cancels out, at the cost of bias if there are few.
  effect: F64,
  // The same, but each weighted sum is divided by included_periods (Horvitz and Thompson's
  // estimator). It's right on average over all draws, but noisy if outcomes are far from 0.
  unbiased_effect: F64,
  // The effect is an average over these, and each site's periods count separately.
  included_periods: Int,
  // How many of the included periods were clean under each treatment in this schedule.
  treated_periods: Int,
  control_periods: Int,
  excluded: List<Exclusion>,
}

// An outcome that the estimate uses, and the chance that its period would be clean in this way.
pub data Sample { treatment: Treatment, chance: F64, outcome: F64 }

// Returns none if the estimate has no use for this period, whatever its outcome is.
fn sample(site: Str, period: Int, standing: Standing, mark: Treatment?, observed: F64?) -> Sample?
    fails EstimateProblem {
  spec is_needed = standing is :included(_) and mark is not none

  claim fails == (is_needed and not (observed is some(value) and value.is_finite()))
  claim if succeeds { (result is not none) == is_needed }
  claim if succeeds and result is some(used) {
    mark == used.treatment
      and identical(observed, some(used.outcome))
      and standing is :included(chances)
      and identical(used.chance, if mark == :treated { chances.treated } else { chances.control })
  }

  :included(chances) = standing else return none
  treatment = try mark

  // Skipping it would count it as 0, and outcomes seldom go missing at random.
  outcome = observed else fail :missing_outcome(site, period)
  if not outcome.is_finite() { fail :not_finite(site, period) }

  chance = match treatment {
    :control => chances.control
    :treated => chances.treated
  }

  Sample { treatment, chance, outcome }
}

// The sums over one treatment's samples.
type Sums {
  samples: Int = 0,
  weight: F64 = 0.0,
  weighted_outcome: F64 = 0.0,
  added: ProofOnly<List<Sample>> = proof_only([]),
}
  claim @samples == @added.size
  claim identical(@weight, total_weight(@added))
  claim identical(@weighted_outcome, weighted_sum(@added))

fn Sums.add(edit self, used: Sample) {
  claim identical(@added, old @added + [used])

  @added = proof_only(@added + [used])
  @samples += 1
  @weight += 1.0 / used.chance
  @weighted_outcome += used.outcome / used.chance
}

fn Sums.mean(self) -> F64 { @weighted_outcome / @weight }

pub type Totals { included_periods: Int, control: Sums, treated: Sums }

pub fn Totals.new() -> Totals {
  claim result.holds(0, [], [])

  Totals { included_periods: 0, control: Sums {}, treated: Sums {} }
}

pub fn Totals.add_site(
  edit self,
  site: Str,
  standings: [Standing],
  marks: [Treatment?],
  outcomes: [F64?],
) fails EstimateProblem {
  require marks.size == standings.size, outcomes.size == standings.size
  claim succeeds == has_needed_outcomes(standings, marks, outcomes)
  claim if succeeds {
    @holds(
      old @included_periods + standings.count(standing => standing is :included(_)),
      old @control.added + samples_under(:control, standings, marks, outcomes),
      old @treated.added + samples_under(:treated, standings, marks, outcomes),
    )
  }

  for period, standing in standings {
    invariant @holds(
      old @included_periods + standings[..period].count(each => each is :included(_)),
      old @control.added + samples_under(:control, standings[..period], marks, outcomes),
      old @treated.added + samples_under(:treated, standings[..period], marks, outcomes),
    )

    if standing is :included(_) { @included_periods += 1 }
    used = sample(site, period, standing, marks[period], outcomes[period]) else continue
    match used.treatment {
      :control => @control.add(used)
      :treated => @treated.add(used)
    }
  }
}

pub fn Totals.estimate(self, take excluded: List<Exclusion>) -> Estimate fails EstimateProblem {
  claim succeeds == can_compare(@included_periods, @control.added, @treated.added)
  claim if succeeds {
    is_estimate_from(result, @included_periods, @control.added, @treated.added)
      and result.excluded == excluded
  }

  if @included_periods == 0 { fail :all_excluded }

  unbiased_effect = (@treated.weighted_outcome - @control.weighted_outcome) / F64(@included_periods)
  if not [unbiased_effect, @treated.weight, @control.weight].all(sum => sum.is_finite()) {
    fail :too_large
  }

  if @treated.samples == 0 or @control.samples == 0 { fail :one_sided(unbiased_effect) }

  effect = @treated.mean() - @control.mean()
  if not effect.is_finite() { fail :too_large }

  Estimate {
    effect,
    unbiased_effect,
    included_periods: @included_periods,
    treated_periods: @treated.samples,
    control_periods: @control.samples,
    excluded,
  }
}

pub spec fn Totals.holds(
  self,
  included_periods: Int,
  control: [Sample],
  treated: [Sample],
) -> Bool {
  @included_periods == included_periods
    and identical(@control.added, control)
    and identical(@treated.added, treated)
}

// Whether each of a site's periods that's included and clean has a finite outcome.
pub spec fn has_needed_outcomes(
  standings: [Standing],
  marks: [Treatment?],
  outcomes: [F64?],
) -> Bool {
  every period, standing in standings {
    if standing is :included(_) and marks.get(period) is some(some(_)) {
      outcomes.get(period) is some(some(outcome)) and outcome.is_finite()
    }
  }
}

// The outcomes of a site's periods that are included, and clean under this treatment.
pub spec fn samples_under(
  treatment: Treatment,
  standings: [Standing],
  marks: [Treatment?],
  outcomes: [F64?],
) -> [Sample] {
  standing = standings.last() else return []
  period = standings.size - 1
  earlier = samples_under(treatment, standings[..period], marks, outcomes)

  :included(chances) = standing else return earlier
  some(some(outcome)) = outcomes.get(period) else return earlier
  if not (marks.get(period) is some(some(mark)) and mark == treatment) { return earlier }

  chance = if treatment == :treated { chances.treated } else { chances.control }
  earlier + [Sample { treatment, chance, outcome }]
}

// The estimators, as floats that are added up in the samples' order.

pub spec fn is_estimate_from(
  estimate: Estimate,
  included_periods: Int,
  control: [Sample],
  treated: [Sample],
) -> Bool {
  identical(estimate.effect, hajek(control, treated))
    and identical(estimate.unbiased_effect, horvitz_thompson(included_periods, control, treated))
    and estimate.included_periods == included_periods
    and estimate.control_periods == control.size
    and estimate.treated_periods == treated.size
}

// Whether both treatments have samples, and no sum or result is too large for a float.
pub spec fn can_compare(included_periods: Int, control: [Sample], treated: [Sample]) -> Bool {
  included_periods != 0
    and control.size > 0
    and treated.size > 0
    and total_weight(control).is_finite()
    and total_weight(treated).is_finite()
    and horvitz_thompson(included_periods, control, treated).is_finite()
    and hajek(control, treated).is_finite()
}

spec fn hajek(control: [Sample], treated: [Sample]) -> F64 {
  weighted_sum(treated) / total_weight(treated) - weighted_sum(control) / total_weight(control)
}

spec fn horvitz_thompson(included_periods: Int, control: [Sample], treated: [Sample]) -> F64 {
  (weighted_sum(treated) - weighted_sum(control)) / F64(included_periods)
}

spec fn total_weight(samples: [Sample]) -> F64 {
  last = samples.last() else return 0.0
  total_weight(samples[..samples.size - 1]) + 1.0 / last.chance
}

spec fn weighted_sum(samples: [Sample]) -> F64 {
  last = samples.last() else return 0.0
  weighted_sum(samples[..samples.size - 1]) + last.outcome / last.chance
}
