// Compares every field of an estimate with a plain calculation from the model's schedules.

import switchback { Design, Outcome, Pattern, Plan, Schedule, Treatment }
import ./support/helpers { random_outcomes, without }
import ./support/model { allowed_rows, is_clean }
import ./support/small_plans { SmallLinks, SmallPlan, five_sites, roomy_linked_plan, roomy_plan }

// A clean, included period's outcome, and one over its chance.
data Weighted { outcome: F64, weight: F64 }

data Expected {
  included_periods: Int = 0,
  control: List<Weighted> = [],
  treated: List<Weighted> = [],
}

fn expected_from(plan: Plan, schedule: Schedule, outcomes: [Outcome]) -> Expected {
  var expected = Expected {}
  for site, drawn in schedule {
    rows = allowed_rows(plan, site)
    for outcome in outcomes.filter(each => each.site == site) {
      control = rows.count(row => is_clean(row, outcome.period, plan.lookback, :control))
      treated = rows.count(row => is_clean(row, outcome.period, plan.lookback, :treated))
      if control == 0 or treated == 0 { continue }

      expected.included_periods += 1
      if is_clean(drawn, outcome.period, plan.lookback, :control) {
        expected.control.push(weighted(outcome, control, rows.size))
      }

      if is_clean(drawn, outcome.period, plan.lookback, :treated) {
        expected.treated.push(weighted(outcome, treated, rows.size))
      }
    }
  }

  expected
}

fn weighted(outcome: Outcome, ways: Int, out_of: Int) -> Weighted {
  Weighted { outcome: outcome.value, weight: F64(out_of) / F64(ways) }
}

fn total(samples: [Weighted], term: fn(Weighted) -> F64) -> F64 {
  var sum = 0.0
  for sample in samples { sum += term(sample) }
  sum
}

fn weighted_sum(samples: [Weighted]) -> F64 { total(samples, each => each.outcome * each.weight) }

fn weighted_mean(samples: [Weighted]) -> F64 {
  weighted_sum(samples) / total(samples, each => each.weight)
}

fn distinct_outcomes(plan: Plan, seed: Int) -> List<Outcome> {
  random_outcomes(plan, seed, rng => 100.0 * rng.float() - 20.0)
}

fn expect_model_estimate(plan: Plan, seed: Int) {
  if plan.sites.any(site => allowed_rows(plan, site).is_empty()) { return }

  design = Design.new(plan)
  drawn = design.draw(seed)
  outcomes = distinct_outcomes(plan, seed)

  // A schedule that was saved may come back with its sites in another order.
  schedule: Schedule = Map.of(plan.sites.sorted(), site => (site, drawn[site]))

  Expected { included_periods, control, treated } = expected_from(plan, schedule, outcomes)
  if included_periods == 0 {
    expect design.estimate(schedule, outcomes) fails :all_excluded
    return
  }

  unbiased_effect = (weighted_sum(treated) - weighted_sum(control)) / F64(included_periods)
  if control.is_empty() or treated.is_empty() {
    expect design.estimate(schedule, outcomes) fails :one_sided(held)
      and held.is_near(unbiased_effect, 1e-9)
    return
  }

  estimate = design.estimate(schedule, outcomes)
  expect estimate.effect.is_near(weighted_mean(treated) - weighted_mean(control), 1e-9)
  expect estimate.unbiased_effect.is_near(unbiased_effect, 1e-9)
  expect (estimate.included_periods, estimate.treated_periods, estimate.control_periods)
    == (included_periods, treated.size, control.size)
  expect estimate.excluded == design.excluded()
  expect estimate.excluded.size == plan.sites.size * plan.periods - included_periods
}

test "an estimate is the model's" (small: SmallPlan, seed: Int) {
  expect_model_estimate(small.plan_at(five_sites[..each(1, 5)]), seed)
}

test "an estimate is the model's when the sites have different chances" {
  expect_model_estimate(roomy_plan(each(Pattern.all), each(0..4)), each(0..5))
}

test "an estimate with links is the model's" (small: SmallPlan, links: SmallLinks, seed: Int) {
  expect_model_estimate(links.added_to(small.plan_at(five_sites)), seed)
}

test "an estimate is the model's when linked sites have different blackouts" {
  expect_model_estimate(roomy_linked_plan(each(Pattern.all), each(0..4)), each(0..5))
}

test "no excluded period's outcome reaches the estimate, at any site" {
  plan = roomy_plan(each(Pattern.all), each(0..3))
  design = Design.new(plan)
  schedule = design.draw(3)
  outcomes = distinct_outcomes(plan, 3)
  excluded = Set.of(design.excluded().map(each => (each.site, each.period)))
  included = outcomes.filter(each => not excluded.has((each.site, each.period)))
  spoiled = excluded.map(((site, period)) => Outcome { site, period, value: 0.0 / 0.0 })

  expect not spoiled.is_empty()
  expect design.estimate(schedule, included) == design.estimate(schedule, outcomes)
  expect design.estimate(schedule, included + spoiled) == design.estimate(schedule, outcomes)
}

test "a missing outcome is refused, and named, at any site" {
  plan = roomy_plan(:back_and_forth, 0)
  design = Design.new(plan)
  lost = each(five_sites)
  outcomes = without(distinct_outcomes(plan, 3), lost, 5)
  expect design.estimate(design.draw(3), outcomes) fails :missing_outcome(site, 5) and site == lost
}
