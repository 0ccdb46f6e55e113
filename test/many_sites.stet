// Every call has to take about as long for each site in a large chain's trial as in a small one's.

import switchback { Blackout, Design, Outcome, Plan }

const few_sites = 400
const many_sites = 40_000
const days = 14

// This leaves room for cache misses and a busy machine.
const most_slowdown = 10.0

// Linked sites' blackouts add up, so the links are of sites that are closed on the same day.
type Linking = unlinked | pairs | seven_links

fn main() -> u8 {
  var status: u8 = 0
  for linking in Linking.all {
    usual = best_times_for(plan_for(few_sites, linking))
    for call, time in best_times_for(plan_for(many_sites, linking)) {
      slowdown = (time / F64(many_sites)) / (usual[call] / F64(few_sites))
      Console.print(
        "{linking.name}: {call} takes {slowdown.to_fixed(1)} times as long for each site"
      )
      if slowdown > most_slowdown { status = 1 }
    }
  }

  time = time_staggered_pairs()
  Console.print("Making, drawing and checking 20,000 staggered pairs takes {time}")
  if time > 3s { status = 1 }

  status
}

fn time_staggered_pairs() -> Duration {
  sites = List.filled_by(many_sites, at => "site {at}")
  plan = Plan { sites, periods: 6, pattern: :staggered, lookback: 1, links: pairs_of(sites) }

  start = Clock.monotonic()
  design = Design.new(plan)
  design.check(design.draw(1))
  Clock.monotonic() - start
}

fn pairs_of(sites: [Text]) -> List<List<Text>> {
  List.filled_by(sites.size / 2, at => [sites[2 * at], sites[2 * at + 1]])
}

// Each site is closed on its own day of the week, and nothing switches on the last day.
fn plan_for(site_count: Int, linking: Linking) -> Plan {
  sites = List.filled_by(site_count, at => "site {at.zero_pad(5)}")
  var blackouts: List<Blackout> = [
    Blackout { first: days - 1, last: days - 1, kind: :no_switching },
  ]
  var by_day = List.filled(7, List<Text>())
  for at, site in sites {
    by_day[at % 7].push(site)
    for day in at % 7..days by 7 { blackouts.push(Blackout { first: day, last: day, site }) }
  }

  links: List<List<Text>> = match linking {
    :unlinked => []
    :pairs => by_day.flat_map(closed => pairs_of(closed))
    :seven_links => by_day
  }

  Plan { sites, periods: days, pattern: :back_and_forth, lookback: 1, blackouts, links }
}

// One run is easily disturbed, so each call goes by its best of three.
fn best_times_for(plan: Plan) -> Map<Text, F64> {
  var best = times_for(plan)
  for _ in 0..2 {
    for call, time in times_for(plan) { best[call] = min(best[call], time) }
  }

  best
}

// Runs a whole trial, and returns the seconds that each call took.
fn times_for(plan: Plan) -> Map<Text, F64> {
  outcomes = plan.sites.flat_map(site => List.filled_by(days, period => Outcome {
    site,
    period,
    value: 1.0,
  }))

  var times = Map<Text, F64>()
  design = timed(edit times, "Design.new", () => Design.new(plan))
  schedule = timed(edit times, "draw", () => design.draw(1))
  timed(edit times, "check", () => design.check(schedule))
  _ = timed(edit times, "exposures", () => plan.sites.count(site => design.exposures(site) is none))
  _ = timed(edit times, "excluded", () => design.excluded())
  _ = timed(edit times, "estimate", () => design.estimate(schedule, outcomes))
  _ = timed(edit times, "analyze", () => design.analyze(schedule, outcomes, seed: 1, redraws: 3))
  times
}

fn timed<T, E>(edit times: Map<Text, F64>, call: Str, work: fn() -> T fails E) -> T {
  start = Clock.monotonic()
  answer = work()
  times[call] = (Clock.monotonic() - start).float_seconds()
  answer
}
