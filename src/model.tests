// A slow model that's written from the specification, and calls none of the package's code. It
// tries every way to assign a small trial's periods, and keeps those that break no rule.

import ./plan { Blackout, BlackoutKind, Pattern, Plan, RunLimits, Treatment }

type Few = Int where 0 <= it <= 3
type Period = Int where 0 <= it <= 7
type Site = Int where 0 <= it <= 4

data SmallLimits { extra_shortest: Few, spread: Few? }
data SmallBlackout { first: Period, extra: Few, kind: BlackoutKind, site: Site? }

// The numbers from which a valid plan is generated.
pub data SmallPlan {
  last_period: Period,
  pattern: Pattern,
  lookback: Few,
  blackouts: [SmallBlackout?; 3],
  treated_runs: SmallLimits,
  control_runs: SmallLimits,
}

// For each of up to five sites, which of two links it's in, if any.
type LinkNumber = Int where 0 <= it <= 1
pub data SmallLinks { link_of: [LinkNumber?; 5], is_reversed: Bool }

pub fn SmallLinks.added_to(self, plan: Plan) -> Plan {
  var links: List<List<Text>> = [[], []]
  for at, site in plan.sites {
    if @link_of[at] is some(link) {
      links[link].insert(if @is_reversed { 0 } else { links[link].size }, site)
    }
  }

  Plan { ..plan, links: links.filter(link => link.size >= 2) }
}

// These aren't in alphabetical order, so that sorting them by mistake would show.
pub const five_sites: List<Text> = ["north", "south", "west", "east", "center"]

pub fn SmallPlan.plan(self) -> Plan { @plan_at(["north", "south"]) }

// Some of the blackouts cover every site, and the others only one.
pub fn SmallPlan.plan_at(self, sites: [Text]) -> Plan {
  periods = @last_period + 1
  blackouts = @blackouts.filter_map(slot => {
    small = try slot
    first = small.first % periods
    site = small.site.map(at => sites[at % sites.size])
    Blackout { first, last: min(first + small.extra, @last_period), site, kind: small.kind }
  })

  Plan {
    sites,
    periods,
    pattern: @pattern,
    lookback: @lookback,
    blackouts,
    treated_runs: run_limits(@treated_runs),
    control_runs: run_limits(@control_runs),
  }
}

// Generated plans are often too tight to allow many schedules, and this one isn't. Its five sites
// have four calendars, since south and center share one.
pub fn roomy_plan(pattern: Pattern, lookback: Int) -> Plan {
  Plan {
    sites: five_sites,
    periods: 8,
    pattern,
    lookback,
    blackouts: [
      Blackout { first: 1, last: 1, site: "north" },
      Blackout { first: 3, last: 4, site: "west", kind: :no_switching },
      Blackout { first: 0, last: 2, site: "east" },
      Blackout { first: 7, last: 7, kind: :no_switching },
    ],
    treated_runs: RunLimits { shortest: 2, longest: 6 },
  }
}

// North and west have different blackouts, center has none of its own, and south is in no link.
pub fn roomy_linked_plan(pattern: Pattern, lookback: Int) -> Plan {
  Plan { ..roomy_plan(pattern, lookback), links: [["center", "east"], ["west", "north"]] }
}

fn run_limits(small: SmallLimits) -> RunLimits {
  shortest = 1 + small.extra_shortest
  RunLimits { shortest, longest: small.spread.map(spread => shortest + spread) }
}

// Whatever a site is given, those that it's linked to are given too.
pub fn allowed_rows(plan: Plan, site: Str) -> List<List<Treatment>> {
  partners = plan.links.filter(link => link.has(site)).flat_map(link => link)
  own_rows(plan, site).filter(row => partners.all(partner => is_allowed(plan, partner, row)))
}

// Every whole trial in which each site keeps its own rules, and linked sites are the same.
pub fn whole_trials(plan: Plan) -> List<List<List<Treatment>>> {
  var trials: List<List<List<Treatment>>> = [[]]
  for at, site in plan.sites {
    rows = own_rows(plan, site)
    partner = plan.sites[..at].find_where(
      other => plan.links.any(link => link.has(site) and link.has(other))
    )
    trials = trials.flat_map(start => {
      rows
        .filter(row => if partner is some(earlier) { start[earlier] == row } else { true })
        .map(row => start + [row])
    })
  }

  trials
}

pub fn own_rows(plan: Plan, site: Str) -> List<List<Treatment>> {
  List
    .filled_by(1 << plan.periods, bits => {
      List.filled_by(plan.periods, at => if (bits >> at) % 2 == 1 {
        Treatment.treated
      } else {
        :control
      })
    })
    .filter(row => is_allowed(plan, site, row))
}

fn is_allowed(plan: Plan, site: Str, row: [Treatment]) -> Bool {
  for period, now in row {
    before: Treatment = if period == 0 { :control } else { row[period - 1] }
    if not is_allowed_step(plan, site, period, before, now) { return false }
  }

  row.chunks_by(treatment => treatment).all(run => {
    limits = limits_of(plan, run[0])
    limits.shortest <= run.size <= (limits.longest else run.size)
  })
}

// Whether the pattern and the blackouts let a period have one treatment after another.
pub fn is_allowed_step(
  plan: Plan,
  site: Str,
  period: Int,
  before: Treatment,
  now: Treatment,
) -> Bool {
  if plan.pattern == :staggered and before == :treated and now == :control { return false }

  for blackout in plan.blackouts {
    if (blackout.site else site) != site or not (blackout.first <= period <= blackout.last) {
      continue
    }

    if blackout.kind == :no_treatment and now == :treated { return false }
    if blackout.kind == :no_switching and now != before { return false }
  }

  true
}

pub fn limits_of(plan: Plan, treatment: Treatment) -> RunLimits {
  if treatment == :treated { plan.treated_runs } else { plan.control_runs }
}

pub fn is_clean(row: [Treatment], period: Int, lookback: Int, treatment: Treatment) -> Bool {
  period >= lookback and row[period - lookback..period + 1].all(given => given == treatment)
}

pub fn can_be_clean(
  rows: [List<Treatment>],
  period: Int,
  lookback: Int,
  treatment: Treatment,
) -> Bool {
  rows.any(row => is_clean(row, period, lookback, treatment))
}
