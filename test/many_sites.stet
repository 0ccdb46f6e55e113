// Every call has to take about as long for each site in a large chain's trial as in a small one's.

import switchback { Blackout, Design, Outcome, Plan }

const few_sites = 400
const many_sites = 40_000
const days = 14

// This leaves room for cache misses and a busy machine.
const most_slowdown = 10.0

fn main() -> u8 {
  usual = best_times_for(few_sites)

  var status: u8 = 0
  for call, time in best_times_for(many_sites) {
    slowdown = (time / F64(many_sites)) / (usual[call] / F64(few_sites))
    Console.print("{call} takes {slowdown.to_fixed(1)} times as long for each site")
    if slowdown > most_slowdown { status = 1 }
  }

  status
}

// Each site is closed on its own day of the week, and nothing switches on the last day.
fn plan_for(site_count: Int) -> Plan {
  sites = List.filled_by(site_count, at => "site {at.zero_pad(5)}")
  var blackouts: List<Blackout> = [
    Blackout { first: days - 1, last: days - 1, kind: :no_switching },
  ]
  for at, site in sites {
    for day in at % 7..days by 7 { blackouts.push(Blackout { first: day, last: day, site }) }
  }

  Plan { sites, periods: days, pattern: :back_and_forth, lookback: 1, blackouts }
}

// One run is easily disturbed, so each call goes by its best of three.
fn best_times_for(site_count: Int) -> Map<Text, F64> {
  var best = times_for(site_count)
  for _ in 0..2 {
    for call, time in times_for(site_count) { best[call] = min(best[call], time) }
  }

  best
}

// Runs a whole trial, and returns the seconds that each call took.
fn times_for(site_count: Int) -> Map<Text, F64> {
  plan = plan_for(site_count)
  outcomes = plan.sites.flat_map(site => List.filled_by(days, period => Outcome {
    site,
    period,
    value: 1.0,
  }))

  var times = Map<Text, F64>()
  design = timed(edit times, "Design.new", () => Design.new(plan))
  schedule = timed(edit times, "draw", () => design.draw(1))
  timed(edit times, "check", () => design.check(schedule))
  _ = timed(edit times, "exposures", () => plan.sites.count(site => design.exposures(site) is none))
  _ = timed(edit times, "excluded", () => design.excluded())
  _ = timed(edit times, "estimate", () => design.estimate(schedule, outcomes))
  _ = timed(edit times, "analyze", () => design.analyze(schedule, outcomes, seed: 1, redraws: 3))
  times
}

fn timed<T, E>(edit times: Map<Text, F64>, call: Str, work: fn() -> T fails E) -> T {
  start = Clock.monotonic()
  answer = work()
  times[call] = (Clock.monotonic() - start).float_seconds()
  answer
}
