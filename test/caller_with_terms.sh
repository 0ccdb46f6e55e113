#!/bin/sh
# A caller can import every public term and theorem. It proves claims of its own in those terms, and
# one from the theorem about cycles. NOTES.md says why it can't cite the other three.
set -eu
. test/helpers/caller.sh

enter_new_caller every_term <<'END'
import trials/switchback {
  Design, Outcome, Plan, Schedule, a_cycle_changes_no_staggered_analysis, agree_where_included,
  agree_where_needed, count_included, excluded_outcomes_change_no_analysis, has_included_outcomes,
  has_needed_outcomes, is_allowed, is_kept, is_needed, reason_to_exclude,
  unclean_outcomes_keep_the_adjusted_effect, unused_outcomes_change_nothing,
}

pub proof fn needs_no_cycle(design: Design, schedule: Schedule, outcomes: [Outcome]) {
  require design.plan.pattern == :staggered
  claim if design.analyze(schedule, outcomes, 1, 7) returns _ {
    design.analyze(schedule, outcomes, 1) returns _
  }

  a_cycle_changes_no_staggered_analysis(design, schedule, outcomes, 1, 7, 999, 95)
}

fn count_treated(design: Design, schedule: Schedule, outcomes: [Outcome]) -> Int {
  spec plan = design.plan
  claim if succeeds {
    result == design.samples_under(:treated, schedule, outcomes, plan.sites.size).size
      and is_allowed(plan, schedule)
      and count_included(plan, plan.sites) != 0
      and (every link in plan.links { is_kept(link, schedule) })
      and (every site in plan.sites { has_needed_outcomes(plan, site, schedule, outcomes) })
  }

  claim if is_needed(plan, "a", 0, schedule) { reason_to_exclude(plan, "a", 0) is none }

  design.estimate(schedule, outcomes).treated_periods
}

fn main() {
  design = Design.new(Plan { sites: ["a"], periods: 3, pattern: :back_and_forth, lookback: 0 })
  outcomes = List.filled_by(3, period => Outcome { site: "a", period, value: F64(period) })
  Console.print("{count_treated(design, design.draw(1), outcomes)} treated")
}
END

prove_and_release
expect_output <<'END'
2 treated
END
