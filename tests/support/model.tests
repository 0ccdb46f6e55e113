// A slow model that's written from the specification, and calls none of the package's code. It
// tries every way to assign a small trial's periods, and keeps those that break no rule.

import switchback { Plan, RunLimits, Treatment }

// Whatever a site is given, those that it's linked to are given too.
pub fn allowed_rows(plan: Plan, site: Str) -> List<List<Treatment>> {
  partners = plan.links.filter(link => link.has(site)).flat_map(link => link)
  own_rows(plan, site).filter(row => partners.all(partner => is_allowed(plan, partner, row)))
}

// Every whole trial in which each site keeps its own rules, and linked sites are the same.
pub fn whole_trials(plan: Plan) -> List<List<List<Treatment>>> {
  var trials: List<List<List<Treatment>>> = [[]]
  for at, site in plan.sites {
    rows = own_rows(plan, site)
    partner = plan.sites[..at].find_where(
      other => plan.links.any(link => link.has(site) and link.has(other))
    )
    trials = trials.flat_map(start => {
      rows
        .filter(row => if partner is some(earlier) { start[earlier] == row } else { true })
        .map(row => start + [row])
    })
  }

  trials
}

pub fn own_rows(plan: Plan, site: Str) -> List<List<Treatment>> {
  List
    .filled_by(1 << plan.periods, bits => {
      List.filled_by(plan.periods, at => if (bits >> at) % 2 == 1 {
        Treatment.treated
      } else {
        :control
      })
    })
    .filter(row => is_allowed(plan, site, row))
}

fn is_allowed(plan: Plan, site: Str, row: [Treatment]) -> Bool {
  for period, now in row {
    before: Treatment = if period == 0 { :control } else { row[period - 1] }
    if not is_allowed_step(plan, site, period, before, now) { return false }
  }

  row.chunks_by(treatment => treatment).all(run => {
    limits = limits_of(plan, run[0])
    limits.shortest <= run.size <= (limits.longest else run.size)
  })
}

// Whether the pattern and the blackouts let a period have one treatment after another.
pub fn is_allowed_step(
  plan: Plan,
  site: Str,
  period: Int,
  before: Treatment,
  now: Treatment,
) -> Bool {
  if plan.pattern == :staggered and before == :treated and now == :control { return false }

  for blackout in plan.blackouts {
    if (blackout.site else site) != site or not (blackout.first <= period <= blackout.last) {
      continue
    }

    if blackout.kind == :no_treatment and now == :treated { return false }
    if blackout.kind == :no_switching and now != before { return false }
  }

  true
}

pub fn limits_of(plan: Plan, treatment: Treatment) -> RunLimits {
  if treatment == :treated { plan.treated_runs } else { plan.control_runs }
}

pub fn is_clean(row: [Treatment], period: Int, lookback: Int, treatment: Treatment) -> Bool {
  period >= lookback and row[period - lookback..period + 1].all(given => given == treatment)
}

pub fn can_be_clean(
  rows: [List<Treatment>],
  period: Int,
  lookback: Int,
  treatment: Treatment,
) -> Bool {
  rows.any(row => is_clean(row, period, lookback, treatment))
}
