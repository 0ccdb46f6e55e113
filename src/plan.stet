// What the user lists about a trial, and the ways in which that list can be wrong.

pub type Treatment = control | treated

pub fn Treatment.other(self) -> Treatment {
  claim result != self

  match self {
    :control => :treated
    :treated => :control
  }
}

// A staggered site switches at most once, from control to treated.
pub type Pattern = back_and_forth | staggered

// `no_treatment` keeps a site on control. `no_switching` keeps it on what it had in the period
// before, which is control if the blackout begins with the trial.
pub type BlackoutKind = no_treatment | no_switching

// Covers the periods from first to last, including both. With no site, it covers every site. The
// sites that are linked to one that it covers have to keep it too.
pub data Blackout { first: Int, last: Int, site: Text? = none, kind: BlackoutKind = :no_treatment }

// Whether the blackout names this site, or names none. It doesn't look at links. The package never
// calls this itself, but it has to stay for the programs that do.
pub fn Blackout.applies_to(self, site: Str) -> Bool {
  if @site is some(name) { name == site } else { true }
}

// How many periods in a row a site may stay on one treatment.
pub data RunLimits { shortest: Int = 1, longest: Int? = none }

pub data Plan {
  sites: List<Text>,
  // How many periods the trial has. They're numbered from 0.
  periods: Int,
  pattern: Pattern,
  // How many periods a treatment's effect lingers for after the one in which it was given.
  lookback: Int,
  blackouts: List<Blackout> = [],
  treated_runs: RunLimits = RunLimits {},
  control_runs: RunLimits = RunLimits {},
  // Each names two or more sites that have the same treatment in every period.
  links: List<List<Text>> = [],
}

pub fn Plan.run_limits(self, treatment: Treatment) -> RunLimits {
  match treatment {
    :control => @control_runs
    :treated => @treated_runs
  }
}

// A blackout or a link is named by its position in the plan's list.
pub type PlanProblem =
  | no_sites
  | repeated_site(Text)
  | no_periods
  | negative_lookback
  | bad_run_limits(Treatment)
  | bad_blackout_periods(Int)
  | unknown_blackout_site(Int)
  | short_link(Int)
  | unknown_link_site(Int)
  | linked_twice(Text)
  | impossible(Text)
  | impossible_link(Int)

PlanProblem is Shown {
  fn text(self) -> Text {
    match self {
      :no_sites => "the plan has no sites"
      :repeated_site(site) => "the site {site} is listed twice"
      :no_periods => "the plan needs at least one period"
      :negative_lookback => "the lookback can't be negative"
      :bad_run_limits(treatment) => "{treatment.name} runs need 1 <= shortest <= longest"
      :bad_blackout_periods(at) => "blackout {at} needs 0 <= first <= last < periods"
      :unknown_blackout_site(at) => "blackout {at} names a site that isn't in the plan"
      :short_link(at) => "link {at} needs at least two sites"
      :unknown_link_site(at) => "link {at} names a site that isn't in the plan"
      :linked_twice(site) => "the links name the site {site} twice"
      :impossible(site) => "no schedule for {site} keeps both its blackouts and the run limits"
      :impossible_link(at) =>
        "no schedule for link {at} keeps all its sites' blackouts and the run limits"
    }
  }
}

pub fn validate(plan: Plan) fails PlanProblem {
  claim succeeds == is_valid(plan)

  if plan.sites.is_empty() { fail :no_sites }
  if plan.periods < 1 { fail :no_periods }
  if plan.lookback < 0 { fail :negative_lookback }

  var sites = Set<Text>()
  for at, site in plan.sites {
    invariant are_distinct(plan.sites[..at])
    invariant every name: Text { sites.has(name) == plan.sites[..at].has(name) }

    if sites.has(site) { fail :repeated_site(site) }
    sites.add(site)
  }

  for treatment in Treatment.all {
    limits = plan.run_limits(treatment)
    is_reversed = limits.longest is some(longest) and longest < limits.shortest
    if limits.shortest < 1 or is_reversed { fail :bad_run_limits(treatment) }
  }

  // A misspelled site, or periods that were counted from 1, would leave the real ones unprotected.
  for at, blackout in plan.blackouts {
    if not (0 <= blackout.first <= blackout.last < plan.periods) { fail :bad_blackout_periods(at) }
    if blackout.site is some(site) and not sites.has(site) { fail :unknown_blackout_site(at) }
  }

  validate_links(plan.links, sites)
}

fn validate_links(links: [List<Text>], sites: Set<Text>) fails PlanProblem {
  claim succeeds
    == (are_apart(links) and every link in links {
      link.size >= 2 and every site in link { sites.has(site) }
    })

  var linked = Set<Text>()
  for at, link in links {
    invariant every name: Text { linked.has(name) == is_in_a_link(links[..at], name) }

    if link.size < 2 { fail :short_link(at) }
    for done, site in link {
      invariant are_distinct(link[..done])
      invariant every name in link[..done] {
        sites.has(name) and not is_in_a_link(links[..at], name)
      }

      invariant every name: Text {
        linked.has(name) == (is_in_a_link(links[..at], name) or link[..done].has(name))
      }

      if not sites.has(site) { fail :unknown_link_site(at) }
      if linked.has(site) { fail :linked_twice(site) }
      linked.add(site)
    }
  }
}

// Returns each site's position in the plan.
pub fn site_positions(plan: Plan) -> Map<Text, Int> {
  proved require is_valid(plan)
  claim are_positions(result, plan.sites)

  var positions = Map<Text, Int>()
  for at, site in plan.sites { positions[site] = at }
  positions
}

pub spec fn are_positions(positions: Map<Text, Int>, sites: [Text]) -> Bool {
  (every site, at in positions { 0 <= at < sites.size and sites[at] == site })
    and every at, site in sites { positions.get(site) == at }
}

// Whether the plan makes sense. It may still leave a site with no schedule.
pub spec fn is_valid(plan: Plan) -> Bool {
  plan.sites.size >= 1
    and plan.periods >= 1
    and plan.lookback >= 0
    and are_distinct(plan.sites)
    and allows_some_run(plan.control_runs)
    and allows_some_run(plan.treated_runs)
    and are_apart(plan.links)
    and (every link in plan.links {
      link.size >= 2 and every site in link { plan.sites.has(site) }
    })
    and every blackout in plan.blackouts {
      0 <= blackout.first <= blackout.last < plan.periods
        and if blackout.site is some(site) { plan.sites.has(site) }
    }
}

spec fn are_distinct(sites: [Text]) -> Bool {
  every later in 0..sites.size {
    every earlier in 0..later { sites[earlier] != sites[later] }
  }
}

// Whether no site is named twice, in one link or in two.
spec fn are_apart(links: [List<Text>]) -> Bool {
  opaque

  every later, link in links {
    are_distinct(link) and every earlier in 0..later {
      every site in link { not links[earlier].has(site) }
    }
  }
}

spec fn is_in_a_link(links: [List<Text>], site: Str) -> Bool {
  any link in links { link.has(site) }
}

spec fn allows_some_run(limits: RunLimits) -> Bool {
  1 <= limits.shortest <= (limits.longest else limits.shortest)
}
