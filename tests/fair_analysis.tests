// What must never happen to someone who acts on an analysis, however it's worked out.

import random
import switchback { Blackout, Design, Outcome, Pattern, Plan, RunLimits, Schedule }
import ./support/helpers {
  analysis_of, expect_equally_often, expect_same_but_for_rounding, tied_outcomes,
}
import ./support/model { allowed_rows }
import ./support/small_plans { five_sites, roomy_plan }

// The sites have different chances, and some of the schedules are inseparable.
fn two_sites(pattern: Pattern) -> Design {
  Design.new(Plan {
    sites: ["a", "b"],
    periods: if pattern == :staggered { 9 } else { 6 },
    pattern,
    lookback: 1,
    blackouts: [Blackout { first: 2, last: 2, site: "b", kind: :no_switching }],
    treated_runs: RunLimits { shortest: 2 },
    control_runs: RunLimits { shortest: 2 },
  })
}

fn all_schedules(design: Design) -> List<Schedule> {
  allowed_rows(design.plan, "a").flat_map(a => {
    allowed_rows(design.plan, "b").map(b => Map.of_pairs([("a", a), ("b", b)]))
  })
}

// The treatment does nothing. Each site has its own level and trend, and the noise is skewed.
fn untouched_outcomes(plan: Plan, seed: Int) -> List<Outcome> {
  var rng = random.new(seed)
  plan.sites.flat_map(site => {
    level = 900.0 * rng.float()
    trend = 10.0 * rng.float()
    List.filled_by(plan.periods, period => Outcome {
      site,
      period,
      value: level + trend * F64(period) + 5.0 * rng.normal().exp(),
    })
  })
}

test "with no effect, at most a share x of the schedules get a p-value of x or less" (seed: Int) {
  design = two_sites(each(Pattern.all))
  cycle = each(none, some(2))
  outcomes = untouched_outcomes(design.plan, seed)
  found = all_schedules(design)
    .filter_map(schedule => analysis_of(design, schedule, outcomes, 0, cycle, 999))

  expect found.size >= 20
  for analysis in found {
    x = analysis.p_value
    expect F64(found.count(other => other.p_value <= x)) / F64(found.size) <= x
    expect (analysis.interval.low <= 0.0 <= analysis.interval.high) or x <= 0.2
  }
}

// Each analysis has four redraws, and a seed that's this far from the draw's.
fn expect_even_p_values(design: Design, outcomes: [Outcome], seed_offset: Int) {
  p_values: List<Text> = ["0.200", "0.400", "0.600", "0.800", "1.000"]
  expect_equally_often(p_values, margin: 50, seed => {
    analysis = design.analyze(design.draw(seed), outcomes, seed + seed_offset, cycle: 2, redraws: 4)
    analysis.p_value.to_fixed(3)
  })
}

// If the draw's seed gave the real schedule again as a redraw, no p-value would be below 2/5.
test "with no effect and four redraws, each p-value is as likely, even from the draw's seed" {
  design = Design.new(Plan {
    sites: five_sites[..each(1, 2)],
    periods: 30,
    pattern: :back_and_forth,
    lookback: 0,
  })

  outcomes = untouched_outcomes(design.plan, 1)
  expect_even_p_values(design, outcomes, seed_offset: each(0, 1, -1))
}

// Linked sites' outcomes often move together. Redraws that took them for independent evidence would
// make the real effect look extreme far too often.
test "with no effect and four redraws, each p-value is as likely when linked sites move together" {
  links: List<List<Text>> = [["a", "c", "e", "g"], ["h", "f", "d", "b"]]
  design = Design.new(Plan {
    sites: links.flat_map(link => link).sorted(),
    periods: 30,
    pattern: :back_and_forth,
    lookback: 0,
    links,
  })

  outcomes = untouched_outcomes(Plan { ..design.plan, sites: ["a", "b"] }, 1).flat_map(outcome => {
    links[Int(outcome.site == "b")].map(site => Outcome { ..outcome, site })
  })

  expect_even_p_values(design, outcomes, seed_offset: 0)
}

test "with no effect, small p-values stay rare when many redraws are inseparable" {
  design = two_sites(:staggered)
  outcomes = untouched_outcomes(design.plan, 1)
  found = List.filled_by(3000, seed => seed).filter_map(seed => {
    analysis_of(design, design.draw(seed), outcomes, seed, none, 9)
  })

  // The margin is about three standard deviations.
  x = each(0.1, 0.2, 0.25, 0.5)
  expect F64(found.count(analysis => analysis.p_value <= x)) / F64(found.size) <= x + 0.03
}

test "redraws keep their repeats, and leave out the inseparable schedules" {
  design = two_sites(:staggered)
  outcomes = untouched_outcomes(design.plan, 1)
  schedules = all_schedules(design)
  real = schedules.first_where(
    schedule => analysis_of(design, schedule, outcomes, 0, none, 1) is not none
  ) else panic("some schedule is separable")
  share = F64(design.analyze(real, outcomes, 0).compared_schedules) / F64(schedules.size)

  redraws = schedules.size - 1
  kept = List.filled_by(
    100,
    seed => design.analyze(real, outcomes, seed, none, redraws).compared_schedules - 1,
  )
  expect share < 0.8 and (F64(kept.sum()) / F64(100 * redraws)).is_near(share, 0.025)
}

// Users may publish a seed, so that others can get the same answer.
test "a seed keeps its analysis" {
  design = Design.new(roomy_plan(:back_and_forth, 1))
  outcomes = untouched_outcomes(design.plan, 1)
  found = [1, 2, 1 + (1 << 40)].map(seed => design.analyze(design.draw(1), outcomes, seed).p_value)
  expect found[..] == [885.0 / 995.0, 901.0 / 997.0, 870.0 / 998.0]
}

fn changed(outcomes: [Outcome], change: fn(Outcome) -> F64) -> List<Outcome> {
  outcomes.map(outcome => Outcome { ..outcome, value: change(outcome) })
}

test "an unclean outcome never moves the adjusted effect, and an excluded one moves nothing" (
  seed: Int,
) {
  design = Design.new(roomy_plan(each(Pattern.all), each(1, 2)))
  cycle = each(none, some(3))
  schedule = design.draw(seed)
  outcomes = untouched_outcomes(design.plan, seed)
  before = analysis_of(design, schedule, outcomes, seed, cycle, 20) else return

  unclean = changed(outcomes, one => {
    if design.clean_periods(schedule[one.site])[one.period] is none { 1e100 } else { one.value }
  })

  expect analysis_of(design, schedule, unclean, seed, cycle, 20)?.adjusted_effect
    == before.adjusted_effect

  excluded = Set.of(design.excluded().map(one => (one.site, one.period)))
  spoiled = changed(outcomes, one => if excluded.has((one.site, one.period)) {
    F64.nan()
  } else {
    one.value
  })

  expect analysis_of(design, schedule, spoiled, seed, cycle, 20) == before
  expect analysis_of(
    design,
    schedule,
    spoiled.filter(one => one.value.is_finite()),
    seed,
    cycle,
    20,
  ) == before
}

// Tied outcomes give it ties to lose. A billion is rounded to about 1e-7.
test "a constant that's added to a site or a period's level changes only the rounding" (seed: Int) {
  design = two_sites(each(Pattern.all))
  cycle = each(none, some(2))
  schedule = design.draw(seed)
  outcomes = tied_outcomes(design.plan, seed, below: 4)
  before = analysis_of(design, schedule, outcomes, seed, cycle, 999) else return

  constant = each(0.1, -1e9 / 3.0)
  is_by_site = each(true, false)
  shifted = changed(outcomes, one => {
    is_moved = if is_by_site { one.site == "b" } else { one.period % (cycle else 99) == 1 }
    one.value + if is_moved { constant } else { 0.0 }
  })

  after = analysis_of(design, schedule, shifted, seed, cycle, 999)
    else panic("it's as separable as before")
  tolerance = 1e-9 + 1e-12 * constant.abs()
  expect_same_but_for_rounding(after, before, tolerance, tolerance)
}
