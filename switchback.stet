// Randomized schedules for trials in which a whole site gets one treatment at a time.
//
// This file has the package's types and its eight calls. The terms that their claims use are in
// src/terms.stet, and the theorems that compare two calls are in src/theorems.stet.

pub module

part src/included, src/terms, src/theorems, src/proofs/switchback

import ./src/analysis
import ./src/blackouts { Blackouts }
import ./src/clean
import ./src/comparison
import ./src/exposure
import ./src/grouping { Grouping, is_drawn }
import ./src/links { are_leads, find_break, linked_sites_have_one_lead }
import ./src/outcomes as observations
import ./src/plan as plans
import ./src/problems
import ./src/readings { Reading }
import ./src/rules
import ./src/schedules { Schedules }
import ./src/standing as standings { Standing }
import ./src/trials { Trials }
import ./src/weighting { Totals }

pub type Plan = plans.Plan
pub type Pattern = plans.Pattern
pub type Treatment = plans.Treatment
pub type Blackout = plans.Blackout
pub type BlackoutKind = plans.BlackoutKind
pub type RunLimits = plans.RunLimits
pub type PlanProblem = plans.PlanProblem
pub type ScheduleProblem = problems.ScheduleProblem
pub type Breach = rules.Breach
pub type Chance = exposure.Chance
pub type Exposure = exposure.Exposure
pub type Exclusion = standings.Exclusion
pub type ExclusionReason = standings.ExclusionReason
pub type Outcome = observations.Outcome
pub type Estimate = weighting.Estimate
pub type Sample = weighting.Sample
pub type EstimateProblem = problems.EstimateProblem
pub type Analysis = analysis.Analysis
pub type AnalysisProblem = analysis.AnalysisProblem
pub type Interval = comparison.Interval

// Each site's treatment in each period.
pub type Schedule = Map<Text, List<Treatment>>

// A plan that's known to allow a schedule for every site.
pub type Design { pub readonly plan: Plan, position_of: Map<Text, Int>, grouping: Grouping }
  claim plans.is_valid(@plan) and plans.are_positions(@position_of, @plan.sites)
  claim @grouping.is_of(@plan)

pub fn Design.new(plan: Plan) -> Design fails PlanProblem {
  claim if succeeds { identical(result.plan, plan) }

  // A plan is refused just if it's malformed, or leaves some site with no schedule.
  claim succeeds
    == (plans.is_valid(plan)
      and every site in plan.sites { rules.allowed_rows(plan, site).size > 0 })

  plans.validate(plan)
  grouping = Grouping.new(plan)
  Design { plan, position_of: plans.site_positions(plan), grouping }
}

// Draws a schedule for each link, and each site that's in none. Each is drawn independently, from
// all that the plan allows it, each equally likely. The same plan and seed give the same schedule.
// The sites' order is part of the plan.
pub fn Design.draw(self, seed: i128) -> Schedule {
  claim is_allowed(@plan, result)
  claim result.keys() == @plan.sites

  drawn = @grouping.draw_leads(@plan, seed)
  lead_of = @grouping.lead_of
  var schedule = Schedule()
  for at, site in @plan.sites {
    invariant schedule.keys() == @plan.sites[..at]
    invariant every done in 0..at { schedule.get(@plan.sites[done]) == drawn[lead_of[done]] }

    schedule[site] = drawn[lead_of[at]]
  }

  proof following_leads_is_allowed(@plan, lead_of, drawn, schedule)

  // So the check never fails. It's cheap, and stays as a second line of defense.
  prove is_allowed(@plan, schedule)
  @check(schedule) catch problem { panic("drew a schedule that breaks the plan: {problem}") }
  schedule
}

// Fails unless the design could have drawn this schedule. Use it on one that was saved or edited.
pub fn Design.check(self, schedule: Schedule) fails ScheduleProblem {
  claim succeeds == is_allowed(@plan, schedule)

  blackouts = Blackouts.new(@plan)
  for site in @plan.sites {
    treatments = schedule.get(site) else fail :missing_site(site)
    if rules.find_breach(@plan, blackouts, site, treatments) is some(breach) {
      fail :breach(site, breach)
    }
  }

  for site, _ in schedule {
    if not @position_of.has(site) { fail :unknown_site(site) }
  }

  for link in @plan.links {
    if find_break(link, schedule) is some((site, period)) {
      fail :broken_link(link[0], site, period)
    }
  }
}

// Returns, for each of a site's periods, the treatment that it's clean under, or none if it isn't
// clean. A period that's clean may still be excluded from the estimate.
pub fn Design.clean_periods(self, treatments: [Treatment]) -> List<Treatment?> {
  claim result.size == treatments.size
  claim every period, mark in result {
    mark == clean.clean_under(treatments, period, @plan.lookback)
  }

  clean.mark(treatments, @plan.lookback)
}

// Returns each period's exact chances of being clean, or none if the site isn't in the plan. Every
// call counts the site's schedules afresh, so keep the list.
pub fn Design.exposures(self, site: Str) -> List<Exposure>? {
  claim (result is not none) == @plan.sites.has(site)
  claim if result is some(found) {
    found.size == @plan.periods and every period, chances in found {
      exposure.is_exact(chances, rules.allowed_rows(@plan, site), period, @plan.lookback)
    }
  }

  at = try @position_of.get(site)
  exposure.by_period(Schedules.new(@grouping.group_at(at).calendar), @plan.lookback)
}

// Lists the periods that no estimate covers, since they could never be clean under both treatments.
// They're in the order of the plan's sites, and then of time.
pub fn Design.excluded(self) -> List<Exclusion> {
  claim lists_exclusions(result, @plan, @plan.sites)

  var excluded = List<Exclusion>()
  for at, site in @plan.sites {
    invariant lists_exclusions(excluded, @plan, @plan.sites[..at])

    excluded.append(standings.exclusions(site, @grouping.group_at(at).standings))
  }

  excluded
}

// Estimates how much being treated changes the outcome, on average over the periods that aren't
// excluded. The schedule has to be the one that was drawn and followed. Outcomes may come in any
// order, and only those of clean, included periods are needed.
pub fn Design.estimate(self, schedule: Schedule, outcomes: [Outcome]) -> Estimate
    fails ScheduleProblem | EstimateProblem {
  spec included = count_included(@plan, @plan.sites)
  spec control = @samples_under(:control, schedule, outcomes, @plan.sites.size)
  spec treated = @samples_under(:treated, schedule, outcomes, @plan.sites.size)

  // Which problem it reports, and the number in :one_sided, are only tested.
  claim succeeds
    == (is_allowed(@plan, schedule)
      and observations.are_valid(outcomes, @plan)
      and (every site in @plan.sites { has_needed_outcomes(@plan, site, schedule, outcomes) })
      and weighting.can_compare(included, control, treated))

  // The estimate is made from the included, clean periods' outcomes, and from no others.
  claim if succeeds {
    weighting.is_estimate_from(result, included, control, treated)
  }

  claim if succeeds { lists_exclusions(result.excluded, @plan, @plan.sites) }

  @check(schedule)
  observed = observations.by_site_and_period(@plan, outcomes)

  var totals = Totals.new()
  for at, site in @plan.sites {
    invariant every done in @plan.sites[..at] {
      has_needed_outcomes(@plan, done, schedule, outcomes)
    }

    invariant totals.holds(
      count_included(@plan, @plan.sites[..at]),
      @samples_under(:control, schedule, outcomes, at),
      @samples_under(:treated, schedule, outcomes, at),
    )

    treatments = schedule.get(site) else panic("a checked schedule has every site")
    marks = @clean_periods(treatments)
    prove marks == marks_at(@plan, site, schedule)
    prove identical(observed[at], values_at(@plan, site, outcomes))
    proof standings_decide(self, at, schedule, outcomes)
    totals.add_site(site, @grouping.group_at(at).standings, marks, observed[at])
  }

  totals.estimate(@excluded())
}

// Estimates the effect after allowing for each site's level and each period's, and says how sure
// that is. Every included period needs an outcome, clean or not. In a back-and-forth trial, periods
// whose numbers differ by a multiple of the cycle share a level. In a staggered one each has its
// own, whatever the cycle. The confidence is in percent. The same input gives the same answer, and
// the seed may be the one that drew the schedule.
pub fn Design.analyze(
  self,
  schedule: Schedule,
  outcomes: [Outcome],
  seed: i128,
  cycle: Int? = none,
  redraws: Int = 999,
  confidence: Int = 95,
) -> Analysis fails ScheduleProblem | EstimateProblem | AnalysisProblem {
  claim if succeeds {
    (cycle else 1) >= 1 and redraws >= 1 and 1 <= confidence <= 99
  }

  claim if succeeds {
    is_allowed(@plan, schedule)
      and observations.are_valid(outcomes, @plan)
      and every site in @plan.sites { has_included_outcomes(@plan, site, outcomes) }
  }

  claim if succeeds { lists_exclusions(result.excluded, @plan, @plan.sites) }
  claim if succeeds {
    @is_adjusted_effect(result.adjusted_effect, schedule, outcomes, cycle)
  }

  options = analysis.Options.new(@plan, cycle, redraws, confidence)
  @check(schedule)
  real = @plan.sites.map(site => schedule.get(site) else panic("a checked schedule has every site"))
  prove identical(real, rows_of(@plan, schedule))
  included = @read_included(real, outcomes)
  analysis.analyze(@plan, Trials.new(@grouping), real, included, seed, options, @excluded())
}
