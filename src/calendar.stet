// Turns the plan's rules for one site into answers about where a run may begin and how long it may
// last. Sites with equal calendars have the same schedules, so they can share the counting.

import ./plan { Pattern, Plan, RunLimits, Treatment }

pub type Calendar {
  pub readonly periods: Int,
  pattern: Pattern,
  treated_runs: RunLimits,
  control_runs: RunLimits,
  is_frozen: List<Bool>,
  // For each period, how many in a row may be treated, beginning with it or ending with it.
  treatable_from: List<Int>,
  treatable_through: List<Int>,
}

// The lengths that a run may have, including both ends. There are none if longest < shortest.
pub data Lengths { shortest: Int, longest: Int }

pub fn Lengths.longer_than(self, periods: Int) -> Lengths {
  Lengths { ..self, shortest: max(@shortest, periods + 1) }
}

// The plan has to be a valid one.
pub fn Calendar.new(plan: Plan, site: Str) -> Calendar {
  var is_treatable = List.filled(plan.periods, true), is_frozen = List.filled(plan.periods, false)
  for blackout in plan.blackouts {
    if not blackout.applies_to(site) { continue }
    match blackout.kind {
      :no_treatment => is_treatable[blackout.first..blackout.last + 1].fill(false)
      :no_switching => is_frozen[blackout.first..blackout.last + 1].fill(true)
    }
  }

  Calendar {
    periods: plan.periods,
    pattern: plan.pattern,
    treated_runs: plan.treated_runs,
    control_runs: plan.control_runs,
    is_frozen,
    treatable_from: streaks(is_treatable.reversed()).reversed(),
    treatable_through: streaks(is_treatable),
  }
}

// Returns how many flags in a row are true, up to and including each one.
fn streaks(flags: [Bool]) -> List<Int> {
  var lengths = List<Int>(), length = 0
  for flag in flags {
    length = if flag { length + 1 } else { 0 }
    lengths.push(length)
  }

  lengths
}

pub fn Calendar.may_begin(self, treatment: Treatment, period: Int) -> Bool {
  match treatment {
    :treated => not @is_frozen[period]
    // Beginning the trial on control isn't a switch.
    :control => period == 0 or (@pattern == :back_and_forth and not @is_frozen[period])
  }
}

// The lengths of a run whose first period is `first`.
pub fn Calendar.lengths_from(self, treatment: Treatment, first: Int) -> Lengths {
  match treatment {
    :treated => fit(@treated_runs, @treatable_from[first])
    :control => fit(@control_runs, @periods - first)
  }
}

// The lengths of a run whose last period is `last`.
pub fn Calendar.lengths_through(self, treatment: Treatment, last: Int) -> Lengths {
  match treatment {
    :treated => fit(@treated_runs, @treatable_through[last])
    :control => fit(@control_runs, last + 1)
  }
}

fn fit(limits: RunLimits, room: Int) -> Lengths {
  Lengths { shortest: limits.shortest, longest: min(limits.longest else room, room) }
}
