// Analyses whose answers are written out, and what an analysis refuses. How a staggered trial
// treats a trend and a cycle is in staggered_analysis.tests.

import math { tau }
import switchback { Analysis, Blackout, Design, Outcome, Pattern, Plan, RunLimits, Schedule }
import ./support/helpers { excluded_in, figures, is_all_near, outcomes_from, schedule_of, without }
import ./support/wards { starts, waits, wards }

fn lone_site(periods: Int, lookback: Int) -> Design {
  Design.new(Plan { sites: ["a"], periods, pattern: :back_and_forth, lookback })
}

test "a lone back-and-forth site needs a cycle, and few schedules can't bound the effect with confidence" {
  design = lone_site(4, 0)
  schedule = schedule_of(design, ["..##"])
  outcomes = outcomes_from("a", 0, [10.0, 12.0, 20.0, 22.0])

  analysis = design.analyze(schedule, outcomes, 1, cycle: 1)
  expect analysis.adjusted_effect.is_near(10.0, 1e-12) and analysis.p_value == 2.0 / 14.0
  expect analysis.compared_schedules == 14 and analysis.is_exhaustive
  expect analysis.interval.low == -F64.infinity() and analysis.interval.high == F64.infinity()
  expect figures(design.analyze(schedule, outcomes, 1, cycle: 1, confidence: 80))
    == "10.0000 6.0000 14.0000"
  expect design.analyze(schedule, outcomes, 1) fails :inseparable
}

test "the comparison is exhaustive just if there are as many redraws as schedules" {
  analysis = wards().analyze(starts(), waits(), 1)
  seed = each(-1, 2)
  expect wards().analyze(starts(), waits(), seed, redraws: each(343, Int.max_value())) == analysis

  sampled = wards().analyze(starts(), waits(), seed, redraws: 342)
  expect not sampled.is_exhaustive and sampled.adjusted_effect == analysis.adjusted_effect
}

test "an unclean period's outcome is needed, since other schedules use it" {
  others = without(waits(), "b", 3)
  analysis = wards().analyze(starts(), others + outcomes_from("b", 3, [400.0]), 1)
  expect figures(analysis) == "-22.4026 -106.2841 59.1098" and analysis.p_value == 96.0 / 252.0

  expect wards().analyze(starts(), others, 1) fails :missing_outcome("b", 3)
  expect wards().estimate(starts(), others) succeeds
}

test "outcomes that are just levels tie in every schedule" {
  outcomes = [("a", 100.1), ("b", 300.7), ("c", 900.3)].flat_map(((site, level)) => {
    outcomes_from(site, 1, List.filled_by(5, at => level + F64(at + 1) / 10.0))
  })

  analysis = wards().analyze(starts(), outcomes, 1)
  expect is_all_near(analysis, 0.0) and analysis.p_value == 1.0
}

test "a cycle, run limits and a blackout work together" {
  design = Design.new(Plan {
    sites: ["a", "b"],
    periods: 9,
    pattern: :back_and_forth,
    lookback: 1,
    blackouts: [Blackout { first: 0, last: 1, site: "b" }],
    treated_runs: RunLimits { shortest: 2, longest: 4 },
    control_runs: RunLimits { shortest: 2 },
  })

  schedule = schedule_of(design, ["###...###", "...####.."])
  outcomes = outcomes_from("a", 1, [21.0, 24.0, 26.0, 33.0, 31.0, 25.0, 22.0, 23.0])
    + outcomes_from("b", 3, [58.0, 51.0, 52.0, 54.0, 57.0, 63.0])

  analysis = design.analyze(schedule, outcomes, 1, cycle: 3)
  expect figures(analysis) == "-9.8222 -14.8419 -6.0106" and analysis.p_value == 11.0 / 543.0
  expect analysis.compared_schedules == 543 and analysis.is_exhaustive
  expect excluded_in(analysis) == ["a0", "b0", "b1", "b2"]

  spoiled = outcomes + outcomes_from("b", 2, [each(1_000_000.0, F64.nan())])
  expect design.analyze(schedule, spoiled, 1, cycle: 3) == analysis
}

test "a freeze in the first period excludes a whole run, and an interval can have one end" {
  runs = RunLimits { shortest: 2 }
  design = Design.new(Plan {
    sites: ["a", "b"],
    periods: 5,
    pattern: :back_and_forth,
    lookback: 0,
    blackouts: [Blackout { first: 0, last: 0, site: "b", kind: :no_switching }],
    treated_runs: runs,
    control_runs: runs,
  })

  schedule = schedule_of(design, ["###..", "..###"])
  outcomes =
    outcomes_from("a", 0, [7.0, 9.0, 8.0, 15.0, 12.0]) + outcomes_from("b", 2, [27.0, 30.0, 28.0])

  estimate = design.estimate(schedule, outcomes)
  expect estimate.effect.is_near(4.5, 1e-9) and estimate.unbiased_effect.is_near(20.25, 1e-9)

  analysis = design.analyze(schedule, outcomes, 1, cycle: 2, confidence: 80)
  expect analysis.adjusted_effect.to_fixed(4) == "-5.1145" and analysis.p_value == 4.0 / 14.0
  expect analysis.interval.low.to_fixed(4) == "-6.1222" and analysis.interval.high == F64.infinity()
  expect analysis.compared_schedules == 14 and excluded_in(analysis) == ["b0", "b1"]

  // There are 18 schedules in all.
  redraws = each(17, 18)
  expect design.analyze(schedule, outcomes, 1, 2, redraws).is_exhaustive == (redraws == 18)
}

test "only a seed's low 64 bits count in an analysis" {
  design = lone_site(12, 0)
  schedule = schedule_of(design, ["#.#..#..###."])
  outcomes = outcomes_from("a", 0, List.filled_by(12, period => F64(period)))

  (seed, as_far) = each((5, 889.0), (-1, 916.0))
  analysis = design.analyze(schedule, outcomes, seed, cycle: 1)
  expect analysis.adjusted_effect.to_fixed(4) == "0.3333" and analysis.p_value == as_far / 1000.0
  expect design.analyze(schedule, outcomes, (i128(1) << 64) + seed, cycle: 1) == analysis
}

test "six sites over two weeks of hours find an effect that builds over the lookback" {
  set_time_limit(120s)
  runs = RunLimits { shortest: 3, longest: 8 }
  design = Design.new(Plan {
    sites: ["a", "b", "c", "d", "e", "f"],
    periods: 336,
    pattern: :back_and_forth,
    lookback: 1,
    treated_runs: runs,
    control_runs: runs,
  })

  schedule = design.draw(1)
  var outcomes = List<Outcome>()
  for at, site in design.plan.sites {
    for period, treatment in schedule[site] {
      var value = 200.0 + 60.0 * F64(at) + 80.0 * (tau * F64(period) / 24.0).sin()
      if treatment == :treated { value -= 5.0 }
      if period > 0 and schedule[site][period - 1] == :treated { value -= 5.0 }
      outcomes.push(Outcome { site, period, value })
    }
  }

  analysis = design.analyze(schedule, outcomes, 2, cycle: each(none, some(24)))
  expect is_all_near(analysis, -10.0) and analysis.p_value == 1.0 / 1000.0
  expect analysis.compared_schedules == 1000 and not analysis.is_exhaustive
}

test "options that are out of range are refused" {
  expect wards().analyze(starts(), waits(), 1, cycle: each(0, -1)) fails :bad_cycle
  expect wards().analyze(starts(), waits(), 1, redraws: each(0, -1)) fails :bad_redraws
  expect wards().analyze(starts(), waits(), 1, confidence: each(0, 100)) fails :bad_confidence
}

test "a cycle that's as long as the trial, or longer, is the same as none" {
  design = Design.new(Plan { ..wards().plan, pattern: each(Pattern.all) })
  expect design.analyze(starts(), waits(), 1, cycle: each(6, 7, Int.max_value()))
    == design.analyze(starts(), waits(), 1)
}

test "a schedule is refused if it's inseparable, or couldn't have been drawn" {
  together = each("...###", "......", "######")
  expect wards().analyze(schedule_of(wards(), [together; 3]), waits(), 1) fails :inseparable
  expect wards()
    .analyze(schedule_of(wards(), [".##.##", "...###", ".....#"]), waits(), 1) fails :breach(
      "a",
      :reverted(3),
    )
}

test "a bad outcome and a wholly excluded trial are refused as the estimate refuses them" {
  expect wards().analyze(starts(), waits() + outcomes_from("d", 1, [1.0]), 1) fails :unknown_period(
    "d",
    1,
  )
  expect wards()
    .analyze(starts(), waits() + outcomes_from("c", 2, [1.0]), 1) fails :repeated_outcome("c", 2)
  expect wards().analyze(
    starts(),
    without(waits(), "b", 3) + outcomes_from("b", 3, [F64.nan()]),
    1,
  ) fails :not_finite("b", 3)

  design = lone_site(4, each(4, Int.max_value()))
  expect design.analyze(schedule_of(design, ["..##"]), [], 1) fails :all_excluded
}

test "an outcome that's too large is refused, whichever schedule uses it" {
  period = each(2, 3)
  outcomes = without(waits(), "b", period) + outcomes_from("b", period, [F64.max_value()])
  expect wards().analyze(starts(), outcomes, 1) fails :too_large
}

test "a chance that's too small for a float is refused" {
  design = lone_site(2400, 1199)
  schedule = schedule_of(design, [".".repeat(1200) + "#".repeat(1200)])
  outcomes = outcomes_from("a", 0, List.filled(2400, 1.0))
  expect design.analyze(schedule, outcomes, 1, cycle: 1) fails :too_large
}

test "redraws that could never be held are refused" {
  design = lone_site(each(60, 70), 0)
  outcomes = outcomes_from("a", 0, List.filled(design.plan.periods, 1.0))
  expect design.analyze(
    design.draw(1),
    outcomes,
    1,
    cycle: 1,
    redraws: Int.max_value(),
  ) fails :too_many_redraws
}
