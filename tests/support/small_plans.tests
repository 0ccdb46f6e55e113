// Plans that are small enough for the model: generated ones, and two that are written by hand.

import switchback { Blackout, BlackoutKind, Pattern, Plan, RunLimits }

// These aren't in alphabetical order, so that sorting them by mistake would show.
pub const five_sites: List<Text> = ["north", "south", "west", "east", "center"]

type Few = Int where 0 <= it <= 3
type Period = Int where 0 <= it <= 7
type Site = Int where 0 <= it <= 4

data SmallLimits { extra_shortest: Few, spread: Few? }
data SmallBlackout { first: Period, extra: Few, kind: BlackoutKind, site: Site? }

// The numbers from which a valid plan is generated.
pub data SmallPlan {
  last_period: Period,
  pattern: Pattern,
  lookback: Few,
  blackouts: [SmallBlackout?; 3],
  treated_runs: SmallLimits,
  control_runs: SmallLimits,
}

pub fn SmallPlan.plan(self) -> Plan { @plan_at(["north", "south"]) }

// Some of the blackouts cover every site, and the others only one.
pub fn SmallPlan.plan_at(self, sites: [Text]) -> Plan {
  periods = @last_period + 1
  blackouts = @blackouts.filter_map(slot => {
    small = try slot
    first = small.first % periods
    site = small.site.map(at => sites[at % sites.size])
    Blackout { first, last: min(first + small.extra, @last_period), site, kind: small.kind }
  })

  Plan {
    sites,
    periods,
    pattern: @pattern,
    lookback: @lookback,
    blackouts,
    treated_runs: run_limits(@treated_runs),
    control_runs: run_limits(@control_runs),
  }
}

fn run_limits(small: SmallLimits) -> RunLimits {
  shortest = 1 + small.extra_shortest
  RunLimits { shortest, longest: small.spread.map(spread => shortest + spread) }
}

// For each of up to five sites, which of two links it's in, if any.
type LinkNumber = Int where 0 <= it <= 1
pub data SmallLinks { link_of: [LinkNumber?; 5], is_reversed: Bool }

pub fn SmallLinks.added_to(self, plan: Plan) -> Plan {
  var links: List<List<Text>> = [[], []]
  for at, site in plan.sites {
    if @link_of[at] is some(link) {
      links[link].insert(if @is_reversed { 0 } else { links[link].size }, site)
    }
  }

  Plan { ..plan, links: links.filter(link => link.size >= 2) }
}

// Generated plans are often too tight to allow many schedules, and this one isn't. Its five sites
// have four calendars, since south and center share one.
pub fn roomy_plan(pattern: Pattern, lookback: Int) -> Plan {
  Plan {
    sites: five_sites,
    periods: 8,
    pattern,
    lookback,
    blackouts: [
      Blackout { first: 1, last: 1, site: "north" },
      Blackout { first: 3, last: 4, site: "west", kind: :no_switching },
      Blackout { first: 0, last: 2, site: "east" },
      Blackout { first: 7, last: 7, kind: :no_switching },
    ],
    treated_runs: RunLimits { shortest: 2, longest: 6 },
  }
}

// North and west have different blackouts, center has none of its own, and south is in no link.
pub fn roomy_linked_plan(pattern: Pattern, lookback: Int) -> Plan {
  Plan { ..roomy_plan(pattern, lookback), links: [["center", "east"], ["west", "north"]] }
}
