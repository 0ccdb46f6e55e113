// A slow model that's written from the specification, and calls none of the package's code. It
// tries every way to assign a small trial's periods, and keeps those that break no rule.

import ./plan { Blackout, BlackoutKind, Pattern, Plan, RunLimits, Treatment }

type Few = Int where 0 <= it <= 3
type Period = Int where 0 <= it <= 7

data SmallLimits { extra_shortest: Few, spread: Few? }
data SmallBlackout { first: Period, extra: Few, kind: BlackoutKind, is_everywhere: Bool }

// The numbers from which a valid plan is generated.
pub data SmallPlan {
  last_period: Period,
  pattern: Pattern,
  lookback: Few,
  blackouts: [SmallBlackout?; 3],
  treated_runs: SmallLimits,
  control_runs: SmallLimits,
}

// Some of the blackouts cover both sites, and the others only north.
pub fn SmallPlan.plan(self) -> Plan {
  periods = @last_period + 1
  blackouts = @blackouts.filter_map(slot => {
    small = try slot
    first = small.first % periods
    site: Text? = if small.is_everywhere { none } else { "north" }
    Blackout { first, last: min(first + small.extra, @last_period), site, kind: small.kind }
  })

  Plan {
    sites: ["north", "south"],
    periods,
    pattern: @pattern,
    lookback: @lookback,
    blackouts,
    treated_runs: run_limits(@treated_runs),
    control_runs: run_limits(@control_runs),
  }
}

fn run_limits(small: SmallLimits) -> RunLimits {
  shortest = 1 + small.extra_shortest
  RunLimits { shortest, longest: small.spread.map(spread => shortest + spread) }
}

pub fn allowed_rows(plan: Plan, site: Str) -> List<List<Treatment>> {
  List
    .filled_by(1 << plan.periods, bits => {
      List.filled_by(plan.periods, at => if (bits >> at) % 2 == 1 {
        Treatment.treated
      } else {
        :control
      })
    })
    .filter(row => is_allowed(plan, site, row))
}

fn is_allowed(plan: Plan, site: Str, row: [Treatment]) -> Bool {
  for period, now in row {
    before: Treatment = if period == 0 { :control } else { row[period - 1] }
    if plan.pattern == :staggered and before == :treated and now == :control { return false }

    for blackout in plan.blackouts {
      if (blackout.site else site) != site or not (blackout.first <= period <= blackout.last) {
        continue
      }

      if blackout.kind == :no_treatment and now == :treated { return false }
      if blackout.kind == :no_switching and now != before { return false }
    }
  }

  row.chunks_by(treatment => treatment).all(run => {
    limits = if run[0] == :treated { plan.treated_runs } else { plan.control_runs }
    limits.shortest <= run.size <= (limits.longest else run.size)
  })
}

pub fn is_clean(row: [Treatment], period: Int, lookback: Int, treatment: Treatment) -> Bool {
  period >= lookback and row[period - lookback..period + 1].all(given => given == treatment)
}

pub fn can_be_clean(
  rows: [List<Treatment>],
  period: Int,
  lookback: Int,
  treatment: Treatment,
) -> Bool {
  rows.any(row => is_clean(row, period, lookback, treatment))
}
