// A staggered trial treats its later periods more, so whatever else changes over time must never be
// taken for the effect.

import random
import switchback { Design, Outcome, Plan }
import ./support/helpers { analysis_of, expect_same_but_for_rounding, tied_outcomes, without }
import ./support/model { allowed_rows }
import ./support/small_plans { SmallLinks, SmallPlan, five_sites, roomy_linked_plan, roomy_plan }

type Cycle = Int where 1 <= it <= 9
type Sites = Int where 1 <= it <= 4

const redraws = 60

fn roomy_design() -> Design {
  lookback = each(0, 1)
  Design.new(each(roomy_plan(:staggered, lookback), roomy_linked_plan(:staggered, lookback)))
}

test "a constant that's added to one period changes only the rounding, whatever the cycle" (
  cycle: Cycle?,
  seed: Int,
) {
  design = roomy_design()
  schedule = design.draw(seed)
  outcomes = tied_outcomes(design.plan, seed, below: 4)
  before = analysis_of(design, schedule, outcomes, 1, cycle, redraws) else return

  for period in 0..design.plan.periods {
    shifted = outcomes.map(one => {
      Outcome { ..one, value: one.value + if one.period == period { 1000.1 } else { 0.0 } }
    })

    after = analysis_of(design, schedule, shifted, 1, cycle, redraws)
      else panic("it's as separable as before")
    expect_same_but_for_rounding(after, before, effect_tolerance: 1e-9, end_tolerance: 1e-8)
  }
}

test "an adjusted effect is the true one, however the outcomes move over time" (
  cycle: Cycle?,
  seed: Int,
) {
  design = roomy_design()
  schedule = design.draw(seed)
  var rng = random.new(seed)
  by_period = List.filled_by(design.plan.periods, _ => 100.0 * rng.float())
  outcomes = design.plan.sites.flat_map(site => {
    level = 900.0 * rng.float()
    List.filled_by(design.plan.periods, period => {
      effect = if schedule[site][period] == :treated { -5.0 } else { 0.0 }
      Outcome { site, period, value: level + by_period[period] + effect }
    })
  })

  analysis = analysis_of(design, schedule, outcomes, 1, cycle, redraws) else return
  expect analysis.adjusted_effect.is_near(-5.0, 1e-9)
}

test "a cycle changes no answer and no refusal" (
  small: SmallPlan,
  sites: Sites,
  links: SmallLinks,
  cycle: Cycle,
  seed: Int,
) {
  plan = Plan { ..links.added_to(small.plan_at(five_sites[..sites])), pattern: :staggered }
  if plan.sites.any(site => allowed_rows(plan, site).is_empty()) { return }

  design = Design.new(plan)
  schedule = design.draw(seed)
  complete = tied_outcomes(plan, seed, below: 4)
  outcomes = each(complete, without(complete, plan.sites[0], 0))
  without_cycle = design.analyze(schedule, outcomes, seed, none, redraws) catch problem {
    _ = design.analyze(schedule, outcomes, seed, cycle, redraws) catch same {
      expect "{same}" == "{problem}"
      return
    }

    panic("only the analysis with no cycle was refused")
  }

  expect design.analyze(schedule, outcomes, seed, cycle, redraws) == without_cycle
}

test "one site, or one link of them all, is always inseparable" (cycle: Cycle?, seed: Int) {
  roomy = roomy_plan(:staggered, each(0, 1))
  design = Design.new(
    each(Plan { ..roomy, sites: ["north"], blackouts: [] }, Plan { ..roomy, links: [five_sites] })
  )

  outcomes = tied_outcomes(design.plan, seed, below: 4)
  expect analysis_of(design, design.draw(seed), outcomes, 1, cycle, redraws) is none
}
