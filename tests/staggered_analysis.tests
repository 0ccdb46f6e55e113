// A staggered trial treats its later periods more, so whatever else changes over time must never be
// taken for the effect.

import random
import switchback { Analysis, Design, Outcome, Plan }
import ./support/helpers {
  analysis_of, excluded_in, expect_same_but_for_rounding, figures, is_all_near, outcomes_from,
  schedule_of, tied_outcomes, without,
}
import ./support/model { allowed_rows }
import ./support/small_plans { SmallLinks, SmallPlan, five_sites, roomy_linked_plan, roomy_plan }
import ./support/wards { starts, waits, wards }

type Cycle = Int where 1 <= it <= 9
type Sites = Int where 1 <= it <= 4

test "staggered sites' levels and their trend are allowed for" {
  expect wards().estimate(starts(), waits()).effect.to_fixed(4) == "-604.0096"

  analysis = wards().analyze(starts(), waits(), 1)
  expect figures(analysis) == "-22.4026 -28.9880 -17.0041" and analysis.p_value == 2.0 / 252.0
  expect analysis.compared_schedules == 252 and analysis.is_exhaustive
  expect excluded_in(analysis) == ["a0", "b0", "c0"]
}

test "staggered sites' levels and their trend are allowed for with a cycle too" {
  analysis = wards().analyze(starts(), waits(), 1, cycle: 2)
  expect figures(analysis) == "-22.4026 -28.9880 -17.0041" and analysis.p_value == 2.0 / 252.0
}

test "a staggered trial's trend isn't taken for its effect, whatever the cycle" {
  design = Design.new(Plan { sites: ["a", "b"], periods: 6, pattern: :staggered, lookback: 0 })
  schedule = schedule_of(design, ["..####", "....##"])
  outcomes = outcomes_from("a", 0, [100.0, 110.0, 115.0, 125.0, 135.0, 145.0])
    + outcomes_from("b", 0, [100.0, 110.0, 120.0, 130.0, 135.0, 145.0])

  cycle = each(none, some(1), some(2), some(3))
  analysis = design.analyze(schedule, outcomes, 1, cycle, confidence: 80)
  expect is_all_near(analysis, -5.0) and analysis.p_value == 2.0 / 40.0
  expect analysis.compared_schedules == 40 and analysis.is_exhaustive
  expect design.analyze(schedule, outcomes, 1, cycle: 0, confidence: 80) fails :bad_cycle
}

test "staggered sites that start together are inseparable even with a cycle, but get an estimate" {
  apart = Plan { sites: ["a", "b"], periods: 6, pattern: :staggered, lookback: 0 }
  plan = each(Plan { ..apart, links: [["a", "b"]] }, apart, Plan { ..apart, sites: ["a"] })
  design = Design.new(plan)
  schedule = schedule_of(design, plan.sites.map(_ => "...###"))
  outcomes =
    plan.sites.flat_map(site => outcomes_from(site, 0, [100.0, 110.0, 120.0, 125.0, 135.0, 145.0]))

  expect design.analyze(schedule, outcomes, 1, cycle: 2) fails :inseparable
  expect design.estimate(schedule, outcomes).effect.to_fixed(4) == "22.2973"
}

// The effect is -5, half of which comes a period late, and the outcomes have a trend.
fn analyze_twelve_sites(cycle: Int?, redraws: Int) -> Analysis {
  sites = List.filled_by(12, at => "site {at}")
  design = Design.new(Plan { sites, periods: 56, pattern: :staggered, lookback: 1 })
  schedule = design.draw(1)
  var outcomes = List<Outcome>()
  for site, treatments in schedule {
    for period, treatment in treatments {
      var value = 100.0 + F64(period) / 2.0
      if treatment == :treated { value -= 2.5 }
      if period > 0 and treatments[period - 1] == :treated { value -= 2.5 }
      outcomes.push(Outcome { site, period, value })
    }
  }

  design.analyze(schedule, outcomes, 2, cycle, redraws)
}

test "twelve staggered sites with a trend and a weekly cycle find the effect" {
  analysis = analyze_twelve_sites(cycle: 7, redraws: 999)
  expect is_all_near(analysis, -5.0) and analysis.p_value == 1.0 / 1000.0
}

test "it takes 20 compared schedules to bound the effect at 95%" {
  (redraws, compared, is_bounded) = each((1999, 2000, true), (19, 20, true), (18, 19, false))
  analysis = analyze_twelve_sites(none, redraws)
  expect analysis.adjusted_effect.is_near(-5.0, 1e-9)
  expect analysis.compared_schedules == compared and analysis.p_value == 1.0 / F64(compared)
  if is_bounded {
    expect is_all_near(analysis, -5.0)
  } else {
    expect analysis.interval.low == -F64.infinity() and analysis.interval.high == F64.infinity()
  }
}

// The generated tests below make many analyses.
const few_redraws = 60

fn roomy_design() -> Design {
  lookback = each(0, 1)
  Design.new(each(roomy_plan(:staggered, lookback), roomy_linked_plan(:staggered, lookback)))
}

test "a constant that's added to one period changes only the rounding, whatever the cycle" (
  cycle: Cycle?,
  seed: Int,
) {
  design = roomy_design()
  schedule = design.draw(seed)
  outcomes = tied_outcomes(design.plan, seed, below: 4)
  before = analysis_of(design, schedule, outcomes, 1, cycle, few_redraws) else return

  for period in 0..design.plan.periods {
    shifted = outcomes.map(one => {
      Outcome { ..one, value: one.value + if one.period == period { 1000.1 } else { 0.0 } }
    })

    after = analysis_of(design, schedule, shifted, 1, cycle, few_redraws)
      else panic("it's as separable as before")
    expect_same_but_for_rounding(after, before, effect_tolerance: 1e-9, end_tolerance: 1e-8)
  }
}

test "an adjusted effect is the true one, however the outcomes move over time" (
  cycle: Cycle?,
  seed: Int,
) {
  design = roomy_design()
  schedule = design.draw(seed)
  var rng = random.new(seed)
  by_period = List.filled_by(design.plan.periods, _ => 100.0 * rng.float())
  outcomes = design.plan.sites.flat_map(site => {
    level = 900.0 * rng.float()
    List.filled_by(design.plan.periods, period => {
      effect = if schedule[site][period] == :treated { -5.0 } else { 0.0 }
      Outcome { site, period, value: level + by_period[period] + effect }
    })
  })

  analysis = analysis_of(design, schedule, outcomes, 1, cycle, few_redraws) else return
  expect analysis.adjusted_effect.is_near(-5.0, 1e-9)
}

test "a cycle changes no answer and no refusal" (
  small: SmallPlan,
  sites: Sites,
  links: SmallLinks,
  cycle: Cycle,
  seed: Int,
) {
  plan = Plan { ..links.added_to(small.plan_at(five_sites[..sites])), pattern: :staggered }
  if plan.sites.any(site => allowed_rows(plan, site).is_empty()) { return }

  design = Design.new(plan)
  schedule = design.draw(seed)
  complete = tied_outcomes(plan, seed, below: 4)
  outcomes = each(complete, without(complete, plan.sites[0], 0))
  without_cycle = design.analyze(schedule, outcomes, seed, none, few_redraws) catch problem {
    _ = design.analyze(schedule, outcomes, seed, cycle, few_redraws) catch same {
      expect "{same}" == "{problem}"
      return
    }

    panic("only the analysis with no cycle was refused")
  }

  expect design.analyze(schedule, outcomes, seed, cycle, few_redraws) == without_cycle
}

test "one site, or one link of them all, is always inseparable" (cycle: Cycle?, seed: Int) {
  roomy = roomy_plan(:staggered, each(0, 1))
  design = Design.new(
    each(Plan { ..roomy, sites: ["north"], blackouts: [] }, Plan { ..roomy, links: [five_sites] })
  )

  outcomes = tied_outcomes(design.plan, seed, below: 4)
  expect analysis_of(design, design.draw(seed), outcomes, 1, cycle, few_redraws) is none
}
