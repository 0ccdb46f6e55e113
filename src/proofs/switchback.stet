// Steps in the proofs about Design.estimate.

part of switchback

// What a site's standings say is what its allowed schedules do.
proof fn standings_decide(design: Design, at: Int, schedule: Schedule, outcomes: [Outcome]) {
  require 0 <= at < design.plan.sites.size

  spec plan = design.plan
  spec site = plan.sites[at]
  spec own = design.standings_at(at)
  claim own.count(standing => standing is :included(_))
    == range_list(0, plan.periods).count(period => reason_to_exclude(plan, site, period) is none)
  claim weighting.has_needed_outcomes(
    own,
    marks_at(plan, site, schedule),
    values_at(plan, site, outcomes),
  ) == has_needed_outcomes(plan, site, schedule, outcomes)

  prove every period, standing in own {
    (standing is :included(_)) == (reason_to_exclude(plan, site, period) is none)
  }

  prove own.map(standing => standing is :included(_))
    == range_list(0, plan.periods).map(period => reason_to_exclude(plan, site, period) is none)
}
