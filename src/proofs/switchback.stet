// Steps in the proofs about Design.draw, Design.estimate and Design.analyze.

part of switchback

proof fn following_leads_is_allowed(
  plan: Plan,
  lead_of: [Int],
  drawn: [List<Treatment>],
  schedule: Schedule,
) {
  require plans.is_valid(plan), are_leads(lead_of, plan), drawn.size == plan.sites.size
  require every lead in lead_of { is_drawn(plan, lead, drawn) }
  require schedule.keys() == plan.sites
  require every at, site in plan.sites { schedule.get(site) == drawn[lead_of[at]] }
  claim is_allowed(plan, schedule)

  prove every link in plan.links { is_kept(link, schedule) } by {
    prove every one in 0..plan.sites.size {
      every other in 0..plan.sites.size {
        if link.has(plan.sites[one]) and link.has(plan.sites[other]) {
          lead_of[one] == lead_of[other]
        }
      }
    } by {
      linked_sites_have_one_lead(plan, lead_of, link, one, other)
    }
  }
}

// A site's standings include just the periods that its allowed schedules do.
proof fn standings_include(design: Design, at: Int) {
  require 0 <= at < design.plan.sites.size
  claim every period, standing in design.standings_at(at) {
    (standing is :included(_))
      == (reason_to_exclude(design.plan, design.plan.sites[at], period) is none)
  }
}

// So they give the same count of included periods, and need the same outcomes.
proof fn standings_decide(design: Design, at: Int, schedule: Schedule, outcomes: [Outcome]) {
  require 0 <= at < design.plan.sites.size

  spec plan = design.plan
  spec site = plan.sites[at]
  spec own = design.standings_at(at)
  claim own.count(standing => standing is :included(_))
    == range_list(0, plan.periods).count(period => reason_to_exclude(plan, site, period) is none)
  claim weighting.has_needed_outcomes(
    own,
    marks_at(plan, site, schedule),
    values_at(plan, site, outcomes),
  ) == has_needed_outcomes(plan, site, schedule, outcomes)
}

proof fn same_samples(
  design: Design,
  treatment: Treatment,
  schedule: Schedule,
  one: [Outcome],
  other: [Outcome],
  sites: Int,
) {
  require 0 <= sites <= design.plan.sites.size,
    agree_where_needed(design.plan, schedule, one, other)
  claim identical(
    design.samples_under(treatment, schedule, one, sites),
    design.samples_under(treatment, schedule, other, sites),
  )

  if sites > 0 {
    site = design.plan.sites[sites - 1]
    same_samples(design, treatment, schedule, one, other, sites - 1)
    same_site_samples(
      treatment,
      design.standings_at(sites - 1),
      marks_at(design.plan, site, schedule),
      values_at(design.plan, site, one),
      values_at(design.plan, site, other),
    )
  }
}

proof fn same_site_samples(
  treatment: Treatment,
  own: [Standing],
  marks: [Treatment?],
  one: [F64?],
  other: [F64?],
) {
  require own.size <= marks.size, own.size <= one.size, own.size <= other.size
  require every period, standing in own {
    if standing is :included(_) and marks[period] is not none {
      identical(one[period], other[period])
    }
  }

  claim identical(
    weighting.samples_under(treatment, own, marks, one),
    weighting.samples_under(treatment, own, marks, other),
  )

  if own.size > 0 {
    same_site_samples(treatment, own[..own.size - 1], marks, one, other)
  }
}

proof fn same_readings(
  design: Design,
  real: [List<Treatment>],
  one: [Outcome],
  other: [Outcome],
  sites: Int,
) {
  require 0 <= sites <= design.plan.sites.size, agree_where_included(design.plan, one, other)
  claim identical(design.readings_of(real, one, sites), design.readings_of(real, other, sites))

  if sites > 0 {
    site = design.plan.sites[sites - 1]
    same_readings(design, real, one, other, sites - 1)
    standings_include(design, sites - 1)
    same_site_readings(
      sites - 1,
      design.standings_at(sites - 1),
      readings.shares_of(real.get(sites - 1) else [], design.plan.lookback),
      values_at(design.plan, site, one),
      values_at(design.plan, site, other),
    )
  }
}

proof fn same_site_readings(site: Int, own: [Standing], shares: [F64], one: [F64?], other: [F64?]) {
  require own.size <= one.size, own.size <= other.size
  require every period, standing in own {
    if standing is :included(_) { identical(one[period], other[period]) }
  }

  claim identical(
    readings.readings_of(site, own, shares, one),
    readings.readings_of(site, own, shares, other),
  )

  if own.size > 0 {
    same_site_readings(site, own[..own.size - 1], shares, one, other)
  }
}

proof fn same_adjusted_effect(
  design: Design,
  schedule: Schedule,
  one: [Outcome],
  other: [Outcome],
  cycle: Int?,
  first: F64,
  second: F64,
) {
  require agree_where_needed(design.plan, schedule, one, other)
  require design.is_adjusted_effect(first, schedule, one, cycle)
  require design.is_adjusted_effect(second, schedule, other, cycle)
  claim identical(first, second)

  plan = design.plan
  rows = rows_of(plan, schedule)
  same_clean_readings(design, schedule, one, other, plan.sites.size)
  if design.read_included(rows, one) returns a {
    if design.read_included(rows, other) returns b {
      analysis.only_clean_readings_count(plan, rows, a, b, levels_of(plan, cycle))
    }
  }
}

proof fn same_clean_readings(
  design: Design,
  schedule: Schedule,
  one: [Outcome],
  other: [Outcome],
  sites: Int,
) {
  require 0 <= sites <= design.plan.sites.size,
    agree_where_needed(design.plan, schedule, one, other)

  spec plan = design.plan
  spec rows = rows_of(plan, schedule)
  claim identical(
    readings.clean_in(rows, design.readings_of(rows, one, sites), plan.lookback),
    readings.clean_in(rows, design.readings_of(rows, other, sites), plan.lookback),
  )

  if sites > 0 {
    site = plan.sites[sites - 1]
    same_clean_readings(design, schedule, one, other, sites - 1)
    standings_include(design, sites - 1)
    same_clean_site_readings(
      rows,
      plan.lookback,
      sites - 1,
      design.standings_at(sites - 1),
      readings.shares_of(rows.get(sites - 1) else [], plan.lookback),
      values_at(plan, site, one),
      values_at(plan, site, other),
    )
  }
}

proof fn same_clean_site_readings(
  rows: [List<Treatment>],
  lookback: Int,
  site: Int,
  own: [Standing],
  shares: [F64],
  one: [F64?],
  other: [F64?],
) {
  require 0 <= site < rows.size, own.size <= one.size, own.size <= other.size
  require every period, standing in own {
    if standing is :included(_) and clean.clean_under(rows[site], period, lookback) is not none {
      identical(one[period], other[period])
    }
  }

  claim identical(
    readings.clean_in(rows, readings.readings_of(site, own, shares, one), lookback),
    readings.clean_in(rows, readings.readings_of(site, own, shares, other), lookback),
  )

  if own.size > 0 {
    same_clean_site_readings(rows, lookback, site, own[..own.size - 1], shares, one, other)
  }
}
