// What a user reads has to name the right site, period and treatment.

import switchback {
  AnalysisProblem, Breach, EstimateProblem, Exclusion, PlanProblem, ScheduleProblem,
}

fn exclusion_text(exclusion: Exclusion) -> Text { "{exclusion}" }

test exclusion_text {
  Exclusion { site: "north", period: 3, reason: :never_clean }         => "period 3 at north can never be clean"
  Exclusion { site: "north", period: 3, reason: :never_clean_treated } => "period 3 at north can never be clean and treated"
  Exclusion { site: "north", period: 3, reason: :never_clean_control } => "period 3 at north can never be clean and on control"
}

fn plan_text(problem: PlanProblem) -> Text { "{problem}" }

test plan_text {
  :repeated_site("north")   => "the site north is listed twice"
  :bad_run_limits(:treated) => "treated runs need 1 <= shortest <= longest"
  :bad_blackout_periods(2)  => "blackout 2 needs 0 <= first <= last < periods"
  :unknown_blackout_site(2) => "blackout 2 names a site that isn't in the plan"
  :short_link(2)            => "link 2 needs at least two sites"
  :unknown_link_site(2)     => "link 2 names a site that isn't in the plan"
  :linked_twice("north")    => "the links name the site north twice"
  :impossible_link(2)       => "no schedule for link 2 keeps all its sites' blackouts and the run limits"
  :impossible("north")      => "no schedule for north keeps both its blackouts and the run limits"
}

fn schedule_text(problem: ScheduleProblem) -> Text { "{problem}" }

test schedule_text {
  :missing_site("north")           => "the schedule leaves out north"
  :broken_link("north", "west", 3) => "north and west are linked, but differ in period 3"
  :unknown_site("east")            => "the schedule has east, which isn't in the plan"
  :breach("north", :blackout(3))   => "the plan doesn't allow the schedule for north: it breaks a blackout in period 3"
}

fn breach_text(breach: Breach) -> Text { "{breach}" }

test breach_text {
  :run_limit(3) => "the run that begins in period 3 is too short or too long"
  :reverted(3)  => "it reverts to control in period 3"
}

fn estimate_text(problem: EstimateProblem) -> Text { "{problem}" }

test estimate_text {
  :unknown_period("north", 3)   => "the plan has no period 3 at north"
  :repeated_outcome("north", 3) => "period 3 at north has two outcomes"
  :missing_outcome("north", 3)  => "period 3 at north is included, but has no outcome"
  :not_finite("north", 3)       => "the outcome of period 3 at north isn't finite"
}

fn analysis_text(problem: AnalysisProblem) -> Text { "{problem}" }

test analysis_text {
  :bad_cycle        => "the cycle has to be at least 1"
  :bad_redraws      => "there has to be at least one redraw"
  :bad_confidence   => "the confidence has to be from 1 to 99 percent"
  :too_many_redraws => "there are more schedules to compare than a list can hold"
  :inseparable      => "this schedule can't tell the effect from the sites' and periods' levels"
}
