// Helpers for writing out a worked case.

import switchback { Design, Outcome, Schedule }
import ../src/helpers { row }

pub fn schedule_of(design: Design, rows: [Str]) -> Schedule {
  Map.of_pairs(List.filled_by(rows.size, at => (design.plan.sites[at], row(rows[at]))))
}

pub fn outcomes_from(site: Str, first: Int, values: [F64]) -> List<Outcome> {
  List.filled_by(values.size, at => Outcome { site, period: first + at, value: values[at] })
}

pub fn without(outcomes: [Outcome], site: Str, period: Int) -> List<Outcome> {
  outcomes.filter(outcome => outcome.site != site or outcome.period != period)
}
