// The terms in which the calls' claims and the theorems are stated. The public ones come first, in
// the order of the calls that they describe.

part of switchback

// Schedules.

// Whether the schedule has just the plan's sites, each of them keeps the plan's rules, and linked
// sites are the same.
pub spec fn is_allowed(plan: Plan, schedule: Schedule) -> Bool {
  (every site in plan.sites {
    schedule.get(site) is some(treatments) and rules.keeps_rules(plan, site, treatments)
  })
    and (every site, _ in schedule { plan.sites.has(site) })
    and every link in plan.links { is_kept(link, schedule) }
}

// Whether all of the link's sites have the same treatments.
pub spec fn is_kept(link: [Text], schedule: Schedule) -> Bool {
  opaque

  every one in link {
    every other in link { schedule.get(one) == schedule.get(other) }
  }
}

// Exclusions.

// Why the plan excludes a site's period, or none if it could be clean under both treatments.
pub spec fn reason_to_exclude(plan: Plan, site: Str, period: Int) -> ExclusionReason? {
  standings.reason_to_exclude(rules.allowed_rows(plan, site), period, plan.lookback)
}

// Whether the list has each period that's excluded at these sites, once and with its reason, and
// has nothing else.
pub spec fn lists_exclusions(list: [Exclusion], plan: Plan, sites: [Text]) -> Bool {
  (every listed in list {
    sites.has(listed.site)
      and 0 <= listed.period < plan.periods
      and reason_to_exclude(plan, listed.site, listed.period) == listed.reason
  })
    and (every site in sites {
      every period in 0..plan.periods {
        if reason_to_exclude(plan, site, period) is not none {
          list.any(listed => listed.site == site and listed.period == period)
        }
      }
    })
    and every later in 0..list.size {
      every earlier in 0..later {
        if list[earlier].site == list[later].site { list[earlier].period < list[later].period }
      }
    }
}

pub spec fn count_included(plan: Plan, sites: [Text]) -> Int {
  sites.sum(
    site => range_list(0, plan.periods)
      .count(period => reason_to_exclude(plan, site, period) is none)
  )
}

// The estimate.

// Whether the estimate uses a period's outcome, which it does if it's included and clean.
pub spec fn is_needed(plan: Plan, site: Str, period: Int, schedule: Schedule) -> Bool {
  reason_to_exclude(plan, site, period) is none
    and mark_at(plan, site, period, schedule) is not none
}

pub spec fn has_needed_outcomes(
  plan: Plan,
  site: Str,
  schedule: Schedule,
  outcomes: [Outcome],
) -> Bool {
  every period in 0..plan.periods {
    if is_needed(plan, site, period, schedule) {
      observations.value_at(outcomes, site, period) is some(value) and value.is_finite()
    }
  }
}

pub spec fn agree_where_needed(
  plan: Plan,
  schedule: Schedule,
  one: [Outcome],
  other: [Outcome],
) -> Bool {
  every site in plan.sites {
    every period in 0..plan.periods {
      if is_needed(plan, site, period, schedule) {
        identical(
          observations.value_at(one, site, period),
          observations.value_at(other, site, period),
        )
      }
    }
  }
}

// The outcomes that are used for this treatment at the plan's first few sites, with their chances.
pub spec fn Design.samples_under(
  self,
  treatment: Treatment,
  schedule: Schedule,
  outcomes: [Outcome],
  sites: Int,
) -> [Sample] {
  if not (1 <= sites <= @plan.sites.size) { return [] }

  site = @plan.sites[sites - 1]
  @samples_under(treatment, schedule, outcomes, sites - 1) + weighting.samples_under(
    treatment,
    @standings_at(sites - 1),
    marks_at(@plan, site, schedule),
    values_at(@plan, site, outcomes),
  )
}

// The analysis.

pub spec fn has_included_outcomes(plan: Plan, site: Str, outcomes: [Outcome]) -> Bool {
  every period in 0..plan.periods {
    if reason_to_exclude(plan, site, period) is none {
      observations.value_at(outcomes, site, period) is some(value) and value.is_finite()
    }
  }
}

pub spec fn agree_where_included(plan: Plan, one: [Outcome], other: [Outcome]) -> Bool {
  every site in plan.sites {
    every period in 0..plan.periods {
      if reason_to_exclude(plan, site, period) is none {
        identical(
          observations.value_at(one, site, period),
          observations.value_at(other, site, period),
        )
      }
    }
  }
}

// Whether it's what the fit gives for this schedule, from the included periods.
pub spec fn Design.is_adjusted_effect(
  self,
  effect: F64,
  schedule: Schedule,
  outcomes: [Outcome],
  cycle: Int?,
) -> Bool {
  rows = rows_of(@plan, schedule)
  levels = levels_of(@plan, cycle)
  is_allowed(@plan, schedule)
    and levels >= 1
    and @read_included(rows, outcomes) returns _
    and @read_included(rows, outcomes) returns included
    and analysis.effects_of(@plan, rows, included, levels) returns _
    and analysis.effects_of(@plan, rows, included, levels) returns some(own)
    and identical(effect, own.on_outcomes.value)
}

// The private terms that those are built from.

spec fn mark_at(plan: Plan, site: Str, period: Int, schedule: Schedule) -> Treatment? {
  clean.clean_under(try schedule.get(site), period, plan.lookback)
}

spec fn marks_at(plan: Plan, site: Str, schedule: Schedule) -> [Treatment?] {
  range_list(0, plan.periods).map(period => mark_at(plan, site, period, schedule))
}

spec fn values_at(plan: Plan, site: Str, outcomes: [Outcome]) -> [F64?] {
  range_list(0, plan.periods).map(period => observations.value_at(outcomes, site, period))
}

spec fn Design.standings_at(self, at: Int) -> [Standing] {
  require 0 <= at < @plan.sites.size

  // They're this site's own, and hold its exact chances, rounded.
  claim result.size == @plan.periods
  claim standings.are_right(result, rules.allowed_rows(@plan, @plan.sites[at]), @plan.lookback)

  // This doesn't call group_at, which is among the code that it checks.
  @grouping.groups[@grouping.group_of[at]].standings
}

spec fn rows_of(plan: Plan, schedule: Schedule) -> [List<Treatment>] {
  plan.sites.map(site => schedule.get(site) else [])
}

// How many levels the periods have. Only a back-and-forth trial uses its cycle.
spec fn levels_of(plan: Plan, cycle: Int?) -> Int {
  if plan.pattern == :back_and_forth and cycle is some(length) and length < plan.periods {
    length
  } else {
    plan.periods
  }
}
