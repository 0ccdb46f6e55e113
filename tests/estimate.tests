// Estimates whose answers are written out, and what an estimate refuses.

import switchback { Blackout, Design, Outcome, Plan, Schedule }
import ./support/helpers { row }

// The site has five schedules. Period 0 is excluded, and periods 1, 2 and 3 are clean and treated
// in 1, 2 and 3 of them, and clean on control in 3, 2 and 1.
fn staggered() -> Design {
  Design.new(Plan { sites: ["north"], periods: 4, pattern: :staggered, lookback: 1 })
}

fn north(text: Str) -> Schedule { Map.of_pairs([("north", row(text))]) }

fn outcome(period: Int, value: F64) -> Outcome { Outcome { site: "north", period, value } }

test "each clean outcome is weighted by one over its chance" {
  design = Design.new(Plan { ..staggered().plan, lookback: 0 })
  estimate = design.estimate(north("..##"), [
    outcome(3, 16.0),
    outcome(0, 4.0),
    outcome(2, 6.0),
    outcome(1, 9.0),
  ])

  // The chances are 4/5 and 3/5 for the control periods, and 3/5 and 4/5 for the treated ones.
  expect estimate.unbiased_effect.is_near(((10.0 + 20.0) - (5.0 + 15.0)) / 4.0, 1e-9)
  expect estimate.effect.is_near((30.0 - 20.0) / (5.0 / 3.0 + 5.0 / 4.0), 1e-9)
}

test "an estimate says what it covers, and needs only clean, included outcomes" {
  estimate = staggered().estimate(north("..##"), [outcome(1, 3.0), outcome(3, 12.0)])
  expect estimate.effect.is_near(9.0, 1e-9)
  expect estimate.unbiased_effect.is_near((20.0 - 5.0) / 3.0, 1e-9)
  expect (estimate.included_periods, estimate.treated_periods, estimate.control_periods)
    == (3, 1, 1)
  expect estimate.excluded.map(exclusion => exclusion.period) == [0]
}

test "the outcome of an excluded or unclean period changes nothing" {
  // Period 1 is clean on control, but could never be clean and treated. Period 3 isn't clean.
  design =
    Design.new(Plan { ..staggered().plan, periods: 5, blackouts: [Blackout { first: 0, last: 0 }] })
  needed: List<Outcome> = [outcome(2, 3.0), outcome(4, 12.0)]
  extra = outcome(each(0, 1, 3), each(1e300, 0.0 / 0.0))
  expect design.estimate(north("...##"), needed + [extra])
    == design.estimate(north("...##"), needed)
}

test "an outcome that's needed has to be there, once, and finite" {
  design = staggered()
  first = outcome(1, 3.0)
  expect design.estimate(north("..##"), [first]) fails :missing_outcome("north", 3)
  expect design.estimate(north("..##"), [first, first]) fails :repeated_outcome("north", 1)
  expect design.estimate(north("..##"), [
    first,
    outcome(3, each(0.0 / 0.0, F64.infinity())),
  ]) fails :not_finite("north", 3)
  expect design.estimate(north("..##"), [first, outcome(3, F64.max_value())]) fails :too_large
}

test "an outcome from outside the plan is refused" {
  stray = each(outcome(-1, 0.0), outcome(4, 0.0), Outcome { site: "east", period: 0, value: 0.0 })
  expect staggered().estimate(north("..##"), [stray]) fails :unknown_period(_, _)
}

test "a schedule that couldn't have been drawn gets no estimate" {
  expect staggered().estimate(north("##.."), []) fails :breach("north", :reverted(2))
}

test "there's no estimate without something to compare" {
  expect staggered().estimate(north("...#"), [outcome(1, 3.0), outcome(2, 3.0)]) fails :one_sided(_)
  expect Design.new(Plan { ..staggered().plan, lookback: each(4, Int.max_value()) })
    .estimate(north("..##"), []) fails :all_excluded
}
