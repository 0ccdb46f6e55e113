// Runs a whole trial at the size that the README quotes, where the counts have thousands of bits.

import switchback { Blackout, Design, Outcome, Plan }

const hours = 8760

fn main() {
  design = Design.new(Plan {
    sites: ["north", "south", "west"],
    periods: hours,
    pattern: :back_and_forth,
    lookback: 2,
    blackouts: [Blackout { first: 4000, last: 4023, site: "west" }],
  })

  // With no run limits, each hour outside the blackout is a fair coin.
  west = design.exposures("west") else panic("west is in the plan")
  ensure(west[0].control.out_of().bit_length() == hours - 24 + 1, "the count of schedules")
  chances = [1, 2, 4000, 4010, 4025, hours - 1].map(at => "{west[at].control} {west[at].treated}")
  ensure(chances == ["0/1 0/1", "1/8 1/8", "1/4 0/1", "1/1 0/1", "1/4 0/1", "1/8 1/8"], "a chance")

  // The policy saves 20 seconds.
  schedule = design.draw(1)
  var outcomes = List<Outcome>()
  for site, treatments in schedule {
    for period, treatment in treatments {
      outcomes.push(Outcome {
        site,
        period,
        value: if treatment == :treated { 280.0 } else { 300.0 },
      })
    }
  }

  // Each site loses its first lookback, and west also its blackout and the lookback after it.
  estimate = design.estimate(schedule, outcomes)
  ensure(estimate.excluded.size == 3 * 2 + 24 + 2, "the list of exclusions")
  ensure(estimate.included_periods == 3 * hours - estimate.excluded.size, "included_periods")
  ensure((estimate.effect + 20.0).abs() < 1e-9, "the effect")

  // The default of 999 redraws would only take longer.
  analysis = design.analyze(schedule, outcomes, seed: 1, cycle: 24, redraws: 99)
  ensure((analysis.adjusted_effect + 20.0).abs() < 1e-9, "the adjusted effect")
  ensure(analysis.compared_schedules == 100 and analysis.p_value == 0.01, "the p-value")
  ensure(analysis.excluded == estimate.excluded, "the analysis's exclusions")
}

fn ensure(is_right: Bool, what: Str) {
  if not is_right { panic("{what} is wrong") }
}
