// Tries a new dispatch policy at three depots for two weeks, in periods of six hours. The waits are
// simulated: the policy saves 20 seconds, half of which arrives a period late.

import random
import switchback { Blackout, Design, Outcome, Pattern, Plan, RunLimits, Schedule, Treatment }

fn plan_for(pattern: Pattern) -> Plan {
  Plan {
    sites: ["harbor", "airport", "uptown"],
    periods: 56,
    pattern,
    lookback: 1,
    blackouts: [
      Blackout { first: 8, last: 11, site: "airport" },
      Blackout { first: 40, last: 42, kind: :no_switching },
    ],
    control_runs: RunLimits { shortest: 3 },
    treated_runs: RunLimits { shortest: 3, longest: if pattern == :staggered { none } else { 8 } },
  }
}

fn simulate_waits(schedule: Schedule) -> List<Outcome> {
  var rng = random.new(1), outcomes = List<Outcome>()
  for site, treatments in schedule {
    for period, treatment in treatments {
      var wait = 300.0 + 10.0 * (rng.float() - 0.5)
      if treatment == :treated { wait -= 10.0 }
      if period > 0 and treatments[period - 1] == :treated { wait -= 10.0 }
      outcomes.push(Outcome { site, period, value: wait })
    }
  }

  outcomes
}

table symbol(clean: Treatment?) -> Str {
  some(:treated) => "#"
  some(:control) => "."
  none           => "~"
}

fn run_trial(pattern: Pattern) {
  design = Design.new(plan_for(pattern))
  schedule = design.draw(7)

  Console.print("\n{pattern.name}")
  for site, treatments in schedule {
    Console.print(
      "  {site.pad_end(8)} {design.clean_periods(treatments).map(clean => symbol(clean)).join("")}"
    )
  }

  exposures = design.exposures("airport") else panic("the airport is in the plan")
  chance = exposures[20].treated
  Console.print("  The airport's period 20 is clean and treated with chance {chance}.")

  waits = simulate_waits(schedule)
  estimate = design.estimate(schedule, waits)
  Console.print(
    "  Effect: {estimate.effect.to_fixed(1)} s, over {estimate.included_periods} periods."
  )

  // A day has four periods. A staggered trial gives each period its own level, whatever the cycle.
  analysis = design.analyze(schedule, waits, seed: 8, cycle: 4)
  interval = "{analysis.interval.low.to_fixed(1)} to {analysis.interval.high.to_fixed(1)}"
  Console.print("  Adjusted effect: {analysis.adjusted_effect.to_fixed(1)} s (95%: {interval}).")
  Console.print(
    "  The p-value is {analysis.p_value.to_fixed(3)}, among {analysis.compared_schedules} schedules."
  )

  for site in design.plan.sites {
    periods = estimate.excluded.filter(each => each.site == site).map(each => each.period)
    Console.print("  Excluded at {site}: {periods}")
  }
}

fn main() {
  Console.print("# is clean and treated, . is clean on control, and ~ isn't clean.")
  for pattern in Pattern.all { run_trial(pattern) }
}
