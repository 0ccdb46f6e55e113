// Turns the plan's rules for one site, or for several that switch together, into answers about
// where a run may begin and how long it may last. Sites with equal calendars have the same
// schedules, so they can share the counting.

part proofs/calendar

import ./blackouts { Blackouts, applies_to_any }
import ./plan { Blackout, BlackoutKind, Pattern, Plan, RunLimits, Treatment, is_valid }
import ./rows { all_rows }
import ./rules { is_run, shared_rows, suits_all }

pub type Calendar {
  pub readonly periods: Int,
  pattern: Pattern,
  treated_runs: RunLimits,
  control_runs: RunLimits,
  is_frozen: List<Bool>,
  // For each period, how many in a row may be treated, beginning with it or ending with it.
  treatable_from: List<Int>,
  treatable_through: List<Int>,
}
  claim @periods >= 1 and @treated_runs.shortest >= 1 and @control_runs.shortest >= 1
  claim @is_frozen.size == @periods
  claim @treatable_from.size == @periods and @treatable_through.size == @periods
  claim streaks_agree(@treatable_from, @treatable_through)

// The lengths that a run may have, including both ends. There are none if longest < shortest.
pub data Lengths { shortest: Int, longest: Int }

pub fn Lengths.longer_than(self, periods: Int) -> Lengths {
  Lengths { ..self, shortest: max(@shortest, periods + 1) }
}

// The sites share one schedule, so a blackout at any of them holds for all.
pub fn Calendar.new(plan: Plan, blackouts: Blackouts, sites: [Text]) -> Calendar {
  proved require is_valid(plan), blackouts.are_of(plan), sites.size >= 1
  claim result.is_for(plan, sites)
  claim result.rows() == shared_rows(plan, sites) by { has_the_shared_rows(result, plan, sites) }

  var is_treatable = List.filled(plan.periods, true), is_frozen = List.filled(plan.periods, false)
  applying = blackouts.at(sites)
  for done, blackout in applying {
    invariant every period in 0..plan.periods {
      is_treatable[period] != is_covered(applying[..done], sites, :no_treatment, period)
        and is_frozen[period] == is_covered(applying[..done], sites, :no_switching, period)
    }

    match blackout.kind {
      :no_treatment => is_treatable[blackout.first..blackout.last + 1].fill(false)
      :no_switching => is_frozen[blackout.first..blackout.last + 1].fill(true)
    }
  }

  prove every period in 0..plan.periods {
    every kind: BlackoutKind {
      is_covered(applying, sites, kind, period) == is_covered(plan.blackouts, sites, kind, period)
    }
  }

  proof streaks_meet(is_treatable, streaks(is_treatable.reversed()), streaks(is_treatable))
  Calendar {
    periods: plan.periods,
    pattern: plan.pattern,
    treated_runs: plan.treated_runs,
    control_runs: plan.control_runs,
    is_frozen,
    treatable_from: streaks(is_treatable.reversed()).reversed(),
    treatable_through: streaks(is_treatable),
  }
}

// Returns how many flags in a row are true, up to and including each one.
fn streaks(flags: [Bool]) -> List<Int> {
  claim are_streaks(flags, result)

  var lengths = List<Int>(), length = 0
  for flag in flags {
    length = if flag { length + 1 } else { 0 }
    lengths.push(length)
  }

  lengths
}

pub fn Calendar.may_begin(self, treatment: Treatment, period: Int) -> Bool {
  proved require 0 <= period < @periods
  claim never panics

  match treatment {
    :treated => not @is_frozen[period]
    // Beginning the trial on control isn't a switch.
    :control => period == 0 or (@pattern == :back_and_forth and not @is_frozen[period])
  }
}

// The lengths of a run whose first period is `first`.
pub fn Calendar.lengths_from(self, treatment: Treatment, first: Int) -> Lengths {
  proved require 0 <= first < @periods
  claim never panics

  match treatment {
    :treated => lengths_within(@treated_runs, @treatable_from[first])
    :control => lengths_within(@control_runs, @periods - first)
  }
}

// The lengths of a run whose last period is `last`.
pub fn Calendar.lengths_through(self, treatment: Treatment, last: Int) -> Lengths {
  proved require 0 <= last < @periods
  claim never panics

  match treatment {
    :treated => lengths_within(@treated_runs, @treatable_through[last])
    :control => lengths_within(@control_runs, last + 1)
  }
}

fn lengths_within(limits: RunLimits, room: Int) -> Lengths {
  Lengths { shortest: limits.shortest, longest: min(limits.longest else room, room) }
}

// Whether a whole run of the treatment may begin in period `first`, and have this length.
pub spec fn Calendar.allows_run(self, treatment: Treatment, first: Int, length: Int) -> Bool {
  0 <= first < @periods
    and @may_begin(treatment, first)
    and @lengths_from(treatment, first).has(length)
}

pub spec fn Lengths.has(self, length: Int) -> Bool { @shortest <= length <= @longest }

// Whether a stretch of treatments that begins in period `start` is made of allowed runs.
pub spec fn Calendar.allows(self, start: Int, stretch: [Treatment]) -> Bool {
  every last in 0..stretch.size {
    every first in 0..=last {
      if is_run(stretch, first, last) {
        @allows_run(stretch[last], start + first, last - first + 1)
      }
    }
  }
}

// Lists the schedules that the calendar allows.
pub spec fn Calendar.rows(self) -> [[Treatment]] {
  all_rows(@periods).filter(row => @allows(0, row))
}

// Whether the calendar holds what the plan says of these sites.
pub spec fn Calendar.is_for(self, plan: Plan, sites: [Text]) -> Bool {
  @periods == plan.periods
    and @pattern == plan.pattern
    and @treated_runs == plan.treated_runs
    and @control_runs == plan.control_runs
    and every period in 0..@periods {
      @is_frozen[period] == is_covered(plan.blackouts, sites, :no_switching, period)
        and (@treatable_through[period] == 0)
          == is_covered(plan.blackouts, sites, :no_treatment, period)
    }
}

spec fn is_covered(blackouts: [Blackout], sites: [Text], kind: BlackoutKind, period: Int) -> Bool {
  any blackout in blackouts {
    applies_to_any(blackout, sites)
      and blackout.kind == kind
      and blackout.first <= period <= blackout.last
  }
}
