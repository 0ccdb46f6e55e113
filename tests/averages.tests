// What has to hold on average over the draws, which no single schedule can show.

import switchback { Blackout, Design, Outcome, Plan, RunLimits, Schedule, Treatment }
import ./support/model { allowed_rows, can_be_clean, is_clean, whole_trials }
import ./support/small_plans { SmallPlan }

// The effect differs by site and period, so that a wrong weight or a wrong exclusion would show.
fn true_effect(site: Str, period: Int) -> F64 {
  F64(if site == "north" { 1 + period * period } else { -7 - period })
}

// Outcomes follow a trend, and those of unclean periods are wild.
fn observe(plan: Plan, schedule: Schedule) -> List<Outcome> {
  var outcomes = List<Outcome>()
  for site, row in schedule {
    for period in 0..plan.periods {
      level = F64(100 + 3 * period)
      value = if is_clean(row, period, plan.lookback, :control) {
        level
      } else if is_clean(row, period, plan.lookback, :treated) {
        level + true_effect(site, period)
      } else {
        1e6
      }

      outcomes.push(Outcome { site, period, value })
    }
  }

  outcomes
}

fn expect_unbiased(plan: Plan) {
  var effects = List<F64>()
  for site in plan.sites {
    rows = allowed_rows(plan, site)
    if rows.is_empty() { return }
    for period in 0..plan.periods {
      if Treatment.all.all(treatment => can_be_clean(rows, period, plan.lookback, treatment)) {
        effects.push(true_effect(site, period))
      }
    }
  }

  if effects.is_empty() { return }

  design = Design.new(plan)
  var estimates = List<F64>()
  for rows in whole_trials(plan) {
    schedule: Schedule = Map.of_pairs([("north", rows[0]), ("south", rows[1])])
    estimates.push(
      design.estimate(schedule, observe(plan, schedule)).unbiased_effect catch :one_sided(effect) {
        effect
      }
    )
  }

  expect (mean(estimates) - mean(effects)).abs() < 1e-9
}

fn mean(values: [F64]) -> F64 {
  var total = 0.0
  for value in values { total += value }
  total / F64(values.size)
}

test "over all schedules, unbiased_effect averages to the true effect" (small: SmallPlan) {
  set_time_limit(120s)
  expect_unbiased(small.plan())
}

test "it does so when the sites are linked, whatever their own blackouts" (small: SmallPlan) {
  expect_unbiased(Plan { ..small.plan(), links: [["south", "north"]] })
}

test "it does so with blackouts, run limits and a lingering effect together" {
  expect_unbiased(Plan {
    sites: ["north", "south"],
    periods: 8,
    pattern: each(:back_and_forth, :staggered),
    lookback: each(0..3),
    blackouts: [
      Blackout { first: 1, last: 1, site: "south" },
      Blackout { first: 5, last: 5, kind: :no_switching },
    ],
    treated_runs: RunLimits { shortest: 2, longest: 5 },
  })
}

// This trial is too long for the model, and its count of schedules takes several machine words.
test "in a long trial, draws are clean as often as the exact chances say" {
  set_time_limit(120s)
  draws = 2000
  design = Design.new(Plan {
    sites: List.filled_by(draws, at => "site {at}"),
    periods: 400,
    pattern: :back_and_forth,
    lookback: 2,
    blackouts: [
      Blackout { first: 100, last: 104 },
      Blackout { first: 300, last: 302, kind: :no_switching },
    ],
    treated_runs: RunLimits { shortest: 2, longest: 6 },
    control_runs: RunLimits { shortest: 3, longest: 9 },
  })

  rows = design.draw(1).values()
  exposures = design.exposures("site 0") else panic("site 0 is in the plan")
  expect exposures[0].control.out_of().bit_length() > 128
  for period, exposure in exposures {
    for (treatment, chance) in [
      (Treatment.control, exposure.control.to_float()),
      (Treatment.treated, exposure.treated.to_float()),
    ] {
      seen = F64(rows.count(row => is_clean(row, period, 2, treatment)))
      deviation = (F64(draws) * chance * (1.0 - chance)).sqrt()
      expect (seen - F64(draws) * chance).abs() <= 4.5 * deviation
    }
  }
}
