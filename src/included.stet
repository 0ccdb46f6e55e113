// Gathers the readings of every site's included periods, for Design.analyze.

part of switchback

// `real` has each site's treatments, in the plan's order.
fn Design.read_included(self, real: [List<Treatment>], outcomes: [Outcome]) -> List<Reading>
    fails EstimateProblem {
  require real.size == @plan.sites.size, every row in real { row.size == @plan.periods }
  claim succeeds
    == (observations.are_valid(outcomes, @plan)
      and every site in @plan.sites { has_included_outcomes(@plan, site, outcomes) })
  claim if succeeds {
    identical(result, @readings_of(real, outcomes, @plan.sites.size))
  }

  observed = observations.by_site_and_period(@plan, outcomes)
  var included = List<Reading>()
  for at, site in @plan.sites {
    invariant every done in @plan.sites[..at] { has_included_outcomes(@plan, done, outcomes) }

    prove identical(observed[at], values_at(@plan, site, outcomes))
    proof standings_include(self, at)
    shares = readings.treated_shares(real[at], @plan.lookback)
    included.append(
      readings.at_site(site, at, @grouping.group_at(at).standings, shares, observed[at])
    )
  }

  included
}

// What an analysis reads at the plan's first few sites.
spec fn Design.readings_of(
  self,
  real: [List<Treatment>],
  outcomes: [Outcome],
  sites: Int,
) -> [Reading] {
  if not (1 <= sites <= @plan.sites.size) { return [] }

  @readings_of(real, outcomes, sites - 1) + readings.readings_of(
    sites - 1,
    @standings_at(sites - 1),
    readings.shares_of(real.get(sites - 1) else [], @plan.lookback),
    values_at(@plan, @plan.sites[sites - 1], outcomes),
  )
}
