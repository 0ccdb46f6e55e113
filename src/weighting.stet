// Weights the outcomes of clean periods into an estimated effect.

import ./plan { Treatment }
import ./standing { Exclusion, Standing }

pub data Estimate {
  // The weighted mean of the clean treated outcomes, less that of the clean control ones (Hájek's
  // estimator). The outcomes' usual level cancels out, at the cost of some bias in a small trial.
  effect: F64,
  // The same, but each weighted sum is divided by included_periods (Horvitz and Thompson's
  // estimator). It's right on average over all draws, but noisy if outcomes are far from 0.
  unbiased_effect: F64,
  // The effect is an average over these, and each site's periods count separately.
  included_periods: Int,
  // How many of the included periods were clean under each treatment in this schedule.
  treated_periods: Int,
  control_periods: Int,
  excluded: List<Exclusion>,
}

// A case with a Text and an Int names a site and a period.
pub type EstimateProblem =
  | unknown_period(Text, Int)
  | repeated_outcome(Text, Int)
  | missing_outcome(Text, Int)
  | not_finite(Text, Int)
  | all_excluded
  // No included period was clean under one of the treatments, so there's nothing to compare. This
  // holds what unbiased_effect would be, since an average over many draws has to count it.
  | one_sided(F64)
  | too_large

EstimateProblem is Shown {
  fn text(self) -> Text {
    match self {
      :unknown_period(site, period) => "the plan has no period {period} at {site}"
      :repeated_outcome(site, period) => "period {period} at {site} has two outcomes"
      :missing_outcome(site, period) => "period {period} at {site} is clean, but has no outcome"
      :not_finite(site, period) => "the outcome of period {period} at {site} isn't finite"
      :all_excluded => "no period could ever be clean under both treatments"
      :one_sided(_) => "this schedule doesn't have clean periods to compare for both treatments"
      :too_large => "the weighted outcomes are too large for a float"
    }
  }
}

// An outcome that the estimate uses, and the chance that its period would be clean in this way.
data Sample { treatment: Treatment, chance: F64, outcome: F64 }

// Returns none if the estimate has no use for this period, whatever its outcome is.
fn sample(site: Str, period: Int, standing: Standing, mark: Treatment?, observed: F64?) -> Sample?
    fails EstimateProblem {
  spec is_needed = standing is :included(_) and mark is not none

  claim fails == (is_needed and not (observed is some(value) and value.is_finite()))
  claim if succeeds { (result is not none) == is_needed }
  claim if succeeds and result is some(used) {
    mark == used.treatment
      and identical(observed, some(used.outcome))
      and standing is :included(chances)
      and identical(used.chance, if mark == :treated { chances.treated } else { chances.control })
  }

  :included(chances) = standing else return none
  treatment = try mark

  // Skipping it would count it as 0, and outcomes seldom go missing at random.
  outcome = observed else fail :missing_outcome(site, period)
  if not outcome.is_finite() { fail :not_finite(site, period) }

  chance = match treatment {
    :control => chances.control
    :treated => chances.treated
  }

  Sample { treatment, chance, outcome }
}

// The sums over one treatment's samples.
type Sums { samples: Int = 0, weight: F64 = 0.0, weighted_outcome: F64 = 0.0 }

fn Sums.add(edit self, used: Sample) {
  @samples += 1
  @weight += 1.0 / used.chance
  @weighted_outcome += used.outcome / used.chance
}

fn Sums.mean(self) -> F64 { @weighted_outcome / @weight }

pub type Totals { included_periods: Int, control: Sums, treated: Sums }

pub fn Totals.new() -> Totals {
  Totals { included_periods: 0, control: Sums {}, treated: Sums {} }
}

pub fn Totals.add_site(
  edit self,
  site: Str,
  standings: [Standing],
  marks: [Treatment?],
  outcomes: [F64?],
) fails EstimateProblem {
  require marks.size == standings.size, outcomes.size == standings.size

  for period, standing in standings {
    if standing is :included(_) { @included_periods += 1 }
    used = sample(site, period, standing, marks[period], outcomes[period]) else continue
    match used.treatment {
      :control => @control.add(used)
      :treated => @treated.add(used)
    }
  }
}

pub fn Totals.estimate(self, take excluded: List<Exclusion>) -> Estimate fails EstimateProblem {
  if @included_periods == 0 { fail :all_excluded }

  unbiased_effect = (@treated.weighted_outcome - @control.weighted_outcome) / F64(@included_periods)
  if not [unbiased_effect, @treated.weight, @control.weight].all(sum => sum.is_finite()) {
    fail :too_large
  }

  if @treated.samples == 0 or @control.samples == 0 { fail :one_sided(unbiased_effect) }

  effect = @treated.mean() - @control.mean()
  if not effect.is_finite() { fail :too_large }

  Estimate {
    effect,
    unbiased_effect,
    included_periods: @included_periods,
    treated_periods: @treated.samples,
    control_periods: @control.samples,
    excluded,
  }
}
