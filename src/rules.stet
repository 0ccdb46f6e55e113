// Decides whether one site's treatments keep the plan's rules. It reads the plan as the user wrote
// it, and not the calendar that schedules are counted and drawn from, so it can judge those draws.
// The two only share the lookup of a site's blackouts, which is proved.

import ./blackouts { Blackouts }
import ./links { switching_with }
import ./plan { Blackout, Plan, Treatment }
import ./rows { all_rows }

// The rule that was broken. The number is the period where it happened, or where the run began.
pub type Breach = wrong_length | blackout(Int) | run_limit(Int) | reverted(Int)

Breach is Shown {
  fn text(self) -> Text {
    match self {
      :wrong_length => "it doesn't have one treatment for each period"
      :blackout(period) => "it breaks a blackout in period {period}"
      :run_limit(period) => "the run that begins in period {period} is too short or too long"
      :reverted(period) => "it reverts to control in period {period}"
    }
  }
}

pub fn find_breach(
  plan: Plan,
  blackouts: Blackouts,
  site: Str,
  treatments: [Treatment],
) -> Breach? {
  proved require blackouts.are_of(plan)
  claim (result is none) == keeps_rules(plan, site, treatments)

  if treatments.size != plan.periods { return :wrong_length }
  if find_broken_blackout(blackouts.at([site]), treatments) is some(at) { return :blackout(at) }
  if plan.pattern == :staggered and find_revert(treatments) is some(at) { return :reverted(at) }
  if find_bad_run(plan, treatments) is some(at) { return :run_limit(at) }
  none
}

fn find_broken_blackout(blackouts: [Blackout], treatments: [Treatment]) -> Int? {
  claim (result is none) == every blackout in blackouts { keeps_blackout(blackout, treatments) }

  for blackout in blackouts {
    if find_forbidden_period(blackout, treatments) is some(period) { return period }
  }

  none
}

fn find_forbidden_period(blackout: Blackout, treatments: [Treatment]) -> Int? {
  claim (result is none) == keeps_blackout(blackout, treatments)

  for period in max(blackout.first, 0)..treatments.size {
    if period > blackout.last { break }
    is_held = blackout.kind == :no_switching and period > 0
    required: Treatment = if is_held { treatments[period - 1] } else { :control }
    if treatments[period] != required { return period }
  }

  none
}

fn find_revert(treatments: [Treatment]) -> Int? {
  claim (result is none) == never_reverts(treatments)

  var has_started = false
  for period, treatment in treatments {
    if has_started and treatment == :control { return period }
    if treatment == :treated { has_started = true }
  }

  none
}

fn find_bad_run(plan: Plan, treatments: [Treatment]) -> Int? {
  claim (result is none) == keeps_run_limits(plan, treatments)

  var start = 0
  for period, treatment in treatments {
    invariant 0 <= start <= period
    invariant period == treatments.size
      or (every at in start..period { treatments[at] == treatments[period] })
    invariant start == 0 or start == treatments.size or treatments[start - 1] != treatments[start]

    end = period + 1
    if end < treatments.size and treatments[end] == treatment { continue }

    limits = plan.run_limits(treatment)
    length = end - start
    is_too_long = limits.longest is some(longest) and length > longest
    if length < limits.shortest or is_too_long { return start }
    start = end
  }

  none
}

// The rules, in the words of the specification.

pub spec fn keeps_rules(plan: Plan, site: Str, treatments: [Treatment]) -> Bool {
  treatments.size == plan.periods
    and keeps_blackouts(plan.blackouts, site, treatments)
    and keeps_run_limits(plan, treatments)
    and (plan.pattern != :staggered or never_reverts(treatments))
}

// Lists every schedule that the plan allows a site, once each. A linked site's have to suit its
// whole link.
pub spec fn allowed_rows(plan: Plan, site: Str) -> [[Treatment]] {
  shared_rows(plan, switching_with(plan, site))
}

// Lists the schedules that keep the rules of all these sites.
pub spec fn shared_rows(plan: Plan, sites: [Text]) -> [[Treatment]] {
  all_rows(plan.periods).filter(row => suits_all(plan, sites, row))
}

pub spec fn suits_all(plan: Plan, sites: [Text], treatments: [Treatment]) -> Bool {
  every site in sites { keeps_rules(plan, site, treatments) }
}

pub spec fn keeps_blackouts(blackouts: [Blackout], site: Str, treatments: [Treatment]) -> Bool {
  every blackout in blackouts {
    if blackout.site is none or (blackout.site is some(name) and name == site) {
      keeps_blackout(blackout, treatments)
    }
  }
}

pub spec fn keeps_blackout(blackout: Blackout, treatments: [Treatment]) -> Bool {
  every period in 0..treatments.size {
    if blackout.first <= period <= blackout.last {
      match blackout.kind {
        :no_treatment => treatments[period] == :control
        :no_switching => treatments[period]
          == if period == 0 { :control } else { treatments[period - 1] }
      }
    }
  }
}

pub spec fn never_reverts(treatments: [Treatment]) -> Bool {
  every later in 0..treatments.size {
    every earlier in 0..later {
      if treatments[earlier] == :treated { treatments[later] == :treated }
    }
  }
}

pub spec fn keeps_run_limits(plan: Plan, treatments: [Treatment]) -> Bool {
  every last in 0..treatments.size {
    every first in 0..=last {
      if is_run(treatments, first, last) {
        is_allowed_length(plan, treatments[last], last - first + 1)
      }
    }
  }
}

// Whether the periods from first to last have one treatment, and neither neighbor has it.
pub spec fn is_run(treatments: [Treatment], first: Int, last: Int) -> Bool {
  0 <= first <= last < treatments.size
    and (every period in first..last { treatments[period] == treatments[last] })
    and (first == 0 or treatments[first - 1] != treatments[last])
    and (last == treatments.size - 1 or treatments[last + 1] != treatments[last])
}

pub spec fn is_allowed_length(plan: Plan, treatment: Treatment, length: Int) -> Bool {
  limits = if treatment == :treated { plan.treated_runs } else { plan.control_runs }
  length >= limits.shortest and length <= (limits.longest else length)
}
