// Sorts the user's outcomes by site and period.

import ./plan { Plan, is_valid, site_positions }
import ./problems { EstimateProblem }

// What was measured at a site in one period.
pub data Outcome { site: Text, period: Int, value: F64 }

pub fn by_site_and_period(plan: Plan, outcomes: [Outcome]) -> List<List<F64?>>
    fails EstimateProblem {
  proved require is_valid(plan)
  claim succeeds == are_valid(outcomes, plan)
  claim if succeeds { is_table_of(result, outcomes, plan) }

  positions = site_positions(plan)
  var observed = List.filled(plan.sites.size, List<F64?>.filled(plan.periods, none))
  for done, outcome in outcomes {
    invariant are_valid(outcomes[..done], plan) and is_table_of(observed, outcomes[..done], plan)

    at = positions.get(outcome.site) else fail :unknown_period(outcome.site, outcome.period)
    edit slot =
      observed[at].get(outcome.period) else fail :unknown_period(outcome.site, outcome.period)
    if slot is not none { fail :repeated_outcome(outcome.site, outcome.period) }
    slot = outcome.value
  }

  observed
}

// Whether each outcome is for one of the plan's periods, and no period has two.
pub spec fn are_valid(outcomes: [Outcome], plan: Plan) -> Bool {
  every at, outcome in outcomes {
    plan.sites.has(outcome.site)
      and 0 <= outcome.period < plan.periods
      and value_at(outcomes[..at], outcome.site, outcome.period) is none
  }
}

// Whether the table has a row for each site, with each of its periods' outcomes.
pub spec fn is_table_of(observed: [List<F64?>], outcomes: [Outcome], plan: Plan) -> Bool {
  observed.size == plan.sites.size and every at, row in observed {
    row.size == plan.periods and every period, value in row {
      identical(value, value_at(outcomes, plan.sites[at], period))
    }
  }
}

// What was measured in this period, if anything was.
pub spec fn value_at(outcomes: [Outcome], site: Str, period: Int) -> F64? {
  last = outcomes.last() else return none
  if last.site == site and last.period == period { return last.value }
  value_at(outcomes[..outcomes.size - 1], site, period)
}
