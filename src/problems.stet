// The refusals that several of a design's calls share.

import ./rules { Breach }

// Why the design couldn't have drawn a schedule.
pub type ScheduleProblem =
  | missing_site(Text)
  | unknown_site(Text)
  | breach(Text, Breach)
  // Two linked sites, and the first period in which they differ.
  | broken_link(Text, Text, Int)

ScheduleProblem is Shown {
  fn text(self) -> Text {
    match self {
      :missing_site(site) => "the schedule leaves out {site}"
      :unknown_site(site) => "the schedule has {site}, which isn't in the plan"
      :breach(site, breach) => "the plan doesn't allow the schedule for {site}: {breach}"
      :broken_link(one, other, period) =>
        "{one} and {other} are linked, but differ in period {period}"
    }
  }
}

// Why the outcomes give no effect. Despite its name, which callers use, it serves the analysis too,
// apart from `one_sided`. A case with a Text and an Int names a site and a period.
pub type EstimateProblem =
  | unknown_period(Text, Int)
  | repeated_outcome(Text, Int)
  | missing_outcome(Text, Int)
  | not_finite(Text, Int)
  | all_excluded
  // No included period was clean under one of the treatments, so there's nothing to compare. This
  // holds what unbiased_effect would be, since an average over many draws has to count it.
  | one_sided(F64)
  | too_large

EstimateProblem is Shown {
  fn text(self) -> Text {
    match self {
      :unknown_period(site, period) => "the plan has no period {period} at {site}"
      :repeated_outcome(site, period) => "period {period} at {site} has two outcomes"
      :missing_outcome(site, period) => "period {period} at {site} is included, but has no outcome"
      :not_finite(site, period) => "the outcome of period {period} at {site} isn't finite"
      :all_excluded => "no period could ever be clean under both treatments"
      :one_sided(_) => "this schedule doesn't have clean periods to compare for both treatments"
      :too_large => "the weighted outcomes are too large for a float"
    }
  }
}
