// Randomized schedules for trials in which a whole site gets one treatment at a time.

pub module

part src/proofs/switchback

import ./src/analysis
import ./src/blackouts { Blackouts }
import ./src/clean
import ./src/comparison
import ./src/exposure
import ./src/grouping { Grouping, is_drawn }
import ./src/links { are_leads, find_break, linked_sites_have_one_lead }
import ./src/outcomes as observations
import ./src/plan as plans
import ./src/problems
import ./src/readings { Reading }
import ./src/rules
import ./src/schedules { Schedules }
import ./src/standing as standings { Standing }
import ./src/trials { Trials }
import ./src/weighting { Totals }

pub type Sample = weighting.Sample

pub type Plan = plans.Plan
pub type Pattern = plans.Pattern
pub type Treatment = plans.Treatment
pub type Blackout = plans.Blackout
pub type BlackoutKind = plans.BlackoutKind
pub type RunLimits = plans.RunLimits
pub type PlanProblem = plans.PlanProblem
pub type ScheduleProblem = problems.ScheduleProblem
pub type Breach = rules.Breach
pub type Chance = exposure.Chance
pub type Exposure = exposure.Exposure
pub type Exclusion = standings.Exclusion
pub type ExclusionReason = standings.ExclusionReason
pub type Outcome = observations.Outcome
pub type Estimate = weighting.Estimate
pub type EstimateProblem = problems.EstimateProblem
pub type Analysis = analysis.Analysis
pub type AnalysisProblem = analysis.AnalysisProblem
pub type Interval = comparison.Interval

// Each site's treatment in each period.
pub type Schedule = Map<Text, List<Treatment>>

// A plan that's known to allow a schedule for every site.
pub type Design { pub readonly plan: Plan, position_of: Map<Text, Int>, grouping: Grouping }
  claim plans.is_valid(@plan) and plans.are_positions(@position_of, @plan.sites)
  claim @grouping.is_of(@plan)

pub fn Design.new(plan: Plan) -> Design fails PlanProblem {
  claim if succeeds { identical(result.plan, plan) }

  // A plan is refused just if it's malformed, or leaves some site with no schedule.
  claim succeeds
    == (plans.is_valid(plan)
      and every site in plan.sites { rules.allowed_rows(plan, site).size > 0 })

  plans.validate(plan)
  grouping = Grouping.new(plan)
  Design { plan, position_of: plans.site_positions(plan), grouping }
}

// Draws a schedule for each link, and each site that's in none. Each is drawn independently, from
// all that the plan allows it, each equally likely. The same plan and seed give the same schedule.
// The sites' order is part of the plan.
pub fn Design.draw(self, seed: i128) -> Schedule {
  claim is_allowed(@plan, result)
  claim result.keys() == @plan.sites

  drawn = @grouping.draw_leads(@plan, seed)
  lead_of = @grouping.lead_of
  var schedule = Schedule()
  for at, site in @plan.sites {
    invariant schedule.keys() == @plan.sites[..at]
    invariant every done in 0..at { schedule.get(@plan.sites[done]) == drawn[lead_of[done]] }

    schedule[site] = drawn[lead_of[at]]
  }

  proof following_leads_is_allowed(@plan, lead_of, drawn, schedule)

  // So the check never fails. It's cheap, and stays as a second line of defense.
  prove is_allowed(@plan, schedule)
  @check(schedule) catch problem { panic("drew a schedule that breaks the plan: {problem}") }
  schedule
}

// Fails unless the design could have drawn this schedule. Use it on one that was saved or edited.
pub fn Design.check(self, schedule: Schedule) fails ScheduleProblem {
  claim succeeds == is_allowed(@plan, schedule)

  blackouts = Blackouts.new(@plan)
  for site in @plan.sites {
    treatments = schedule.get(site) else fail :missing_site(site)
    if rules.find_breach(@plan, blackouts, site, treatments) is some(breach) {
      fail :breach(site, breach)
    }
  }

  for site, _ in schedule {
    if not @position_of.has(site) { fail :unknown_site(site) }
  }

  for link in @plan.links {
    if find_break(link, schedule) is some((site, period)) {
      fail :broken_link(link[0], site, period)
    }
  }
}

// Returns, for each of a site's periods, the treatment that it's clean under, or none if it isn't
// clean. A period that's clean may still be excluded from the estimate.
pub fn Design.clean_periods(self, treatments: [Treatment]) -> List<Treatment?> {
  claim result.size == treatments.size
  claim every period, mark in result {
    mark == clean.clean_under(treatments, period, @plan.lookback)
  }

  clean.mark(treatments, @plan.lookback)
}

// Returns each period's exact chances of being clean, or none if the site isn't in the plan. Every
// call counts the site's schedules afresh, so keep the list.
pub fn Design.exposures(self, site: Str) -> List<Exposure>? {
  claim (result is not none) == @plan.sites.has(site)
  claim if result is some(found) {
    found.size == @plan.periods and every period, chances in found {
      exposure.is_exact(chances, rules.allowed_rows(@plan, site), period, @plan.lookback)
    }
  }

  at = try @position_of.get(site)
  exposure.by_period(Schedules.new(@grouping.group_at(at).calendar), @plan.lookback)
}

// Lists the periods that no estimate covers, since they could never be clean under both treatments.
// They're in the order of the plan's sites, and then of time.
pub fn Design.excluded(self) -> List<Exclusion> {
  claim lists_exclusions(result, @plan, @plan.sites)

  var excluded = List<Exclusion>()
  for at, site in @plan.sites {
    invariant lists_exclusions(excluded, @plan, @plan.sites[..at])

    excluded.append(standings.exclusions(site, @grouping.group_at(at).standings))
  }

  excluded
}

// Estimates how much being treated changes the outcome, on average over the periods that aren't
// excluded. The schedule has to be the one that was drawn and followed. Outcomes may come in any
// order, and only those of clean, included periods are needed.
pub fn Design.estimate(self, schedule: Schedule, outcomes: [Outcome]) -> Estimate
    fails ScheduleProblem | EstimateProblem {
  spec included = count_included(@plan, @plan.sites)
  spec control = @samples_under(:control, schedule, outcomes, @plan.sites.size)
  spec treated = @samples_under(:treated, schedule, outcomes, @plan.sites.size)

  // Which problem it reports, and the number in :one_sided, are only tested.
  claim succeeds
    == (is_allowed(@plan, schedule)
      and observations.are_valid(outcomes, @plan)
      and (every site in @plan.sites { has_needed_outcomes(@plan, site, schedule, outcomes) })
      and weighting.can_compare(included, control, treated))

  // The estimate is made from the included, clean periods' outcomes, and from no others.
  claim if succeeds {
    weighting.is_estimate_from(result, included, control, treated)
  }

  claim if succeeds { lists_exclusions(result.excluded, @plan, @plan.sites) }

  @check(schedule)
  observed = observations.by_site_and_period(@plan, outcomes)

  var totals = Totals.new()
  for at, site in @plan.sites {
    invariant every done in @plan.sites[..at] {
      has_needed_outcomes(@plan, done, schedule, outcomes)
    }

    invariant totals.holds(
      count_included(@plan, @plan.sites[..at]),
      @samples_under(:control, schedule, outcomes, at),
      @samples_under(:treated, schedule, outcomes, at),
    )

    treatments = schedule.get(site) else panic("a checked schedule has every site")
    marks = @clean_periods(treatments)
    prove marks == marks_at(@plan, site, schedule)
    prove identical(observed[at], values_at(@plan, site, outcomes))
    proof standings_decide(self, at, schedule, outcomes)
    totals.add_site(site, @grouping.group_at(at).standings, marks, observed[at])
  }

  totals.estimate(@excluded())
}

// Estimates the effect after allowing for each site's level and each period's, and says how sure
// that is. Every included period needs an outcome, clean or not. In a back-and-forth trial, periods
// whose numbers differ by a multiple of the cycle share a level. In a staggered one each has its
// own, whatever the cycle. The confidence is in percent. The same input gives the same answer, and
// the seed may be the one that drew the schedule.
pub fn Design.analyze(
  self,
  schedule: Schedule,
  outcomes: [Outcome],
  seed: i128,
  cycle: Int? = none,
  redraws: Int = 999,
  confidence: Int = 95,
) -> Analysis fails ScheduleProblem | EstimateProblem | AnalysisProblem {
  claim if succeeds {
    (cycle else 1) >= 1 and redraws >= 1 and 1 <= confidence <= 99
  }

  claim if succeeds {
    is_allowed(@plan, schedule)
      and observations.are_valid(outcomes, @plan)
      and every site in @plan.sites { has_included_outcomes(@plan, site, outcomes) }
  }

  claim if succeeds { lists_exclusions(result.excluded, @plan, @plan.sites) }
  claim if succeeds {
    @is_adjusted_effect(result.adjusted_effect, schedule, outcomes, cycle)
  }

  options = analysis.Options.new(@plan, cycle, redraws, confidence)
  @check(schedule)
  real = @plan.sites.map(site => schedule.get(site) else panic("a checked schedule has every site"))
  prove identical(real, rows_of(@plan, schedule))
  included = @read_included(real, outcomes)
  analysis.analyze(@plan, Trials.new(@grouping), real, included, seed, options, @excluded())
}

// `real` has each site's treatments, in the plan's order.
fn Design.read_included(self, real: [List<Treatment>], outcomes: [Outcome]) -> List<Reading>
    fails EstimateProblem {
  require real.size == @plan.sites.size, every row in real { row.size == @plan.periods }
  claim succeeds
    == (observations.are_valid(outcomes, @plan)
      and every site in @plan.sites { has_included_outcomes(@plan, site, outcomes) })
  claim if succeeds {
    identical(result, @readings_of(real, outcomes, @plan.sites.size))
  }

  observed = observations.by_site_and_period(@plan, outcomes)
  var included = List<Reading>()
  for at, site in @plan.sites {
    invariant every done in @plan.sites[..at] { has_included_outcomes(@plan, done, outcomes) }

    prove identical(observed[at], values_at(@plan, site, outcomes))
    proof standings_include(self, at)
    shares = readings.treated_shares(real[at], @plan.lookback)
    included.append(
      readings.at_site(site, at, @grouping.group_at(at).standings, shares, observed[at])
    )
  }

  included
}

// Whether an excluded or unclean period has an outcome, and what it is, can't move the estimate or
// stop it. A second outcome for such a period is still refused.
pub proof fn unused_outcomes_change_nothing(
  design: Design,
  schedule: Schedule,
  one: [Outcome],
  other: [Outcome],
) {
  require observations.are_valid(one, design.plan), observations.are_valid(other, design.plan)
  require agree_where_needed(design.plan, schedule, one, other)
  claim if design.estimate(schedule, one) returns first {
    design.estimate(schedule, other) returns second
      and identical(first.effect, second.effect)
      and identical(first.unbiased_effect, second.unbiased_effect)
  }

  same_samples(design, :control, schedule, one, other, design.plan.sites.size)
  same_samples(design, :treated, schedule, one, other, design.plan.sites.size)
}

// Whether an excluded period has an outcome, and what it is, can't change an analysis.
pub proof fn excluded_outcomes_change_no_analysis(
  design: Design,
  schedule: Schedule,
  one: [Outcome],
  other: [Outcome],
  seed: i128,
  cycle: Int?,
  redraws: Int,
  confidence: Int,
) {
  require agree_where_included(design.plan, one, other)
  claim if design.analyze(schedule, one, seed, cycle, redraws, confidence) returns first {
    if design.analyze(schedule, other, seed, cycle, redraws, confidence) returns second {
      identical(first, second)
    }
  }

  same_readings(design, rows_of(design.plan, schedule), one, other, design.plan.sites.size)
}

// Nor can an unclean period's outcome move the adjusted effect.
pub proof fn unclean_outcomes_keep_the_adjusted_effect(
  design: Design,
  schedule: Schedule,
  one: [Outcome],
  other: [Outcome],
  seed: i128,
  cycle: Int?,
  redraws: Int,
  confidence: Int,
) {
  require agree_where_needed(design.plan, schedule, one, other)
  claim if design.analyze(schedule, one, seed, cycle, redraws, confidence) returns first {
    if design.analyze(schedule, other, seed, cycle, redraws, confidence) returns second {
      identical(first.adjusted_effect, second.adjusted_effect)
    }
  }

  if design.analyze(schedule, one, seed, cycle, redraws, confidence) returns first {
    if design.analyze(schedule, other, seed, cycle, redraws, confidence) returns second {
      same_adjusted_effect(
        design, schedule, one, other, cycle, first.adjusted_effect, second.adjusted_effect,
      )
    }
  }
}

// In a staggered trial, a cycle of 1 or more gets an analysis just when no cycle does, and the same
// one.
pub proof fn a_cycle_changes_no_staggered_analysis(
  design: Design,
  schedule: Schedule,
  outcomes: [Outcome],
  seed: i128,
  cycle: Int,
  redraws: Int,
  confidence: Int,
) {
  require design.plan.pattern == :staggered, cycle >= 1
  claim if design.analyze(schedule, outcomes, seed, none, redraws, confidence) returns first {
    design.analyze(schedule, outcomes, seed, cycle, redraws, confidence) returns second
      and identical(first, second)
  }

  claim if design.analyze(schedule, outcomes, seed, cycle, redraws, confidence) returns _ {
    design.analyze(schedule, outcomes, seed, none, redraws, confidence) returns _
  }
}

pub spec fn agree_where_included(plan: Plan, one: [Outcome], other: [Outcome]) -> Bool {
  every site in plan.sites {
    every period in 0..plan.periods {
      if reason_to_exclude(plan, site, period) is none {
        identical(
          observations.value_at(one, site, period),
          observations.value_at(other, site, period),
        )
      }
    }
  }
}

pub spec fn agree_where_needed(
  plan: Plan,
  schedule: Schedule,
  one: [Outcome],
  other: [Outcome],
) -> Bool {
  every site in plan.sites {
    every period in 0..plan.periods {
      if is_needed(plan, site, period, schedule) {
        identical(
          observations.value_at(one, site, period),
          observations.value_at(other, site, period),
        )
      }
    }
  }
}

// Whether the schedule has just the plan's sites, each of them keeps the plan's rules, and linked
// sites are the same.
pub spec fn is_allowed(plan: Plan, schedule: Schedule) -> Bool {
  (every site in plan.sites {
    schedule.get(site) is some(treatments) and rules.keeps_rules(plan, site, treatments)
  })
    and (every site, _ in schedule { plan.sites.has(site) })
    and every link in plan.links { is_kept(link, schedule) }
}

pub spec fn is_kept(link: [Text], schedule: Schedule) -> Bool {
  opaque

  every one in link {
    every other in link { schedule.get(one) == schedule.get(other) }
  }
}

// Why the plan excludes a site's period, or none if it could be clean under both treatments.
pub spec fn reason_to_exclude(plan: Plan, site: Str, period: Int) -> ExclusionReason? {
  standings.reason_to_exclude(rules.allowed_rows(plan, site), period, plan.lookback)
}

// Whether the list has each period that's excluded at these sites, once and with its reason, and
// has nothing else.
pub spec fn lists_exclusions(list: [Exclusion], plan: Plan, sites: [Text]) -> Bool {
  (every listed in list {
    sites.has(listed.site)
      and 0 <= listed.period < plan.periods
      and reason_to_exclude(plan, listed.site, listed.period) == listed.reason
  })
    and (every site in sites {
      every period in 0..plan.periods {
        if reason_to_exclude(plan, site, period) is not none {
          list.any(listed => listed.site == site and listed.period == period)
        }
      }
    })
    and every later in 0..list.size {
      every earlier in 0..later {
        if list[earlier].site == list[later].site { list[earlier].period < list[later].period }
      }
    }
}

pub spec fn count_included(plan: Plan, sites: [Text]) -> Int {
  sites.sum(
    site => range_list(0, plan.periods)
      .count(period => reason_to_exclude(plan, site, period) is none)
  )
}

// Whether the estimate uses a period's outcome, which it does if it's included and clean.
pub spec fn is_needed(plan: Plan, site: Str, period: Int, schedule: Schedule) -> Bool {
  reason_to_exclude(plan, site, period) is none
    and mark_at(plan, site, period, schedule) is not none
}

pub spec fn has_needed_outcomes(
  plan: Plan,
  site: Str,
  schedule: Schedule,
  outcomes: [Outcome],
) -> Bool {
  every period in 0..plan.periods {
    if is_needed(plan, site, period, schedule) {
      observations.value_at(outcomes, site, period) is some(value) and value.is_finite()
    }
  }
}

pub spec fn has_included_outcomes(plan: Plan, site: Str, outcomes: [Outcome]) -> Bool {
  every period in 0..plan.periods {
    if reason_to_exclude(plan, site, period) is none {
      observations.value_at(outcomes, site, period) is some(value) and value.is_finite()
    }
  }
}

// Whether it's what the fit gives for this schedule, from the included periods.
pub spec fn Design.is_adjusted_effect(
  self,
  effect: F64,
  schedule: Schedule,
  outcomes: [Outcome],
  cycle: Int?,
) -> Bool {
  rows = rows_of(@plan, schedule)
  levels = levels_of(@plan, cycle)
  is_allowed(@plan, schedule)
    and levels >= 1
    and @read_included(rows, outcomes) returns _
    and @read_included(rows, outcomes) returns included
    and analysis.effects_of(@plan, rows, included, levels) returns _
    and analysis.effects_of(@plan, rows, included, levels) returns some(own)
    and identical(effect, own.on_outcomes.value)
}

// How many levels the periods have. Only a back-and-forth trial uses its cycle.
spec fn levels_of(plan: Plan, cycle: Int?) -> Int {
  if plan.pattern == :back_and_forth and cycle is some(length) and length < plan.periods {
    length
  } else {
    plan.periods
  }
}

// What an analysis reads at the plan's first few sites.
spec fn Design.readings_of(
  self,
  real: [List<Treatment>],
  outcomes: [Outcome],
  sites: Int,
) -> [Reading] {
  if not (1 <= sites <= @plan.sites.size) { return [] }

  @readings_of(real, outcomes, sites - 1) + readings.readings_of(
    sites - 1,
    @standings_at(sites - 1),
    readings.shares_of(real.get(sites - 1) else [], @plan.lookback),
    values_at(@plan, @plan.sites[sites - 1], outcomes),
  )
}

spec fn rows_of(plan: Plan, schedule: Schedule) -> [List<Treatment>] {
  plan.sites.map(site => schedule.get(site) else [])
}

// The outcomes that are used for this treatment at the plan's first few sites, with their chances.
pub spec fn Design.samples_under(
  self,
  treatment: Treatment,
  schedule: Schedule,
  outcomes: [Outcome],
  sites: Int,
) -> [Sample] {
  if not (1 <= sites <= @plan.sites.size) { return [] }

  site = @plan.sites[sites - 1]
  @samples_under(treatment, schedule, outcomes, sites - 1) + weighting.samples_under(
    treatment,
    @standings_at(sites - 1),
    marks_at(@plan, site, schedule),
    values_at(@plan, site, outcomes),
  )
}

spec fn Design.standings_at(self, at: Int) -> [Standing] {
  require 0 <= at < @plan.sites.size

  // They're this site's own, and hold its exact chances, rounded.
  claim result.size == @plan.periods
  claim standings.are_right(result, rules.allowed_rows(@plan, @plan.sites[at]), @plan.lookback)

  @grouping.group_at(at).standings
}

spec fn mark_at(plan: Plan, site: Str, period: Int, schedule: Schedule) -> Treatment? {
  clean.clean_under(try schedule.get(site), period, plan.lookback)
}

spec fn marks_at(plan: Plan, site: Str, schedule: Schedule) -> [Treatment?] {
  range_list(0, plan.periods).map(period => mark_at(plan, site, period, schedule))
}

spec fn values_at(plan: Plan, site: Str, outcomes: [Outcome]) -> [F64?] {
  range_list(0, plan.periods).map(period => observations.value_at(outcomes, site, period))
}
