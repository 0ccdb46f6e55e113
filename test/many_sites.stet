// A large chain's trial has to take no longer for each site than a small one's.

import switchback { Blackout, Design, Plan }

const few_sites = 400
const many_sites = 40_000

// This leaves room for cache misses and a busy machine.
const most_slowdown = 10.0

fn main() {
  small = plan_for(few_sites)
  large = plan_for(many_sites)
  usual = seconds_to_draw(small) / F64(few_sites)
  slowdown = seconds_to_draw(large) / F64(many_sites) / usual
  if slowdown > most_slowdown {
    panic("a draw takes {slowdown.to_fixed(0)} times as long for each site")
  }
}

// Each site is closed on its own day of the week.
fn plan_for(site_count: Int) -> Plan {
  sites = List.filled_by(site_count, at => "site {at.zero_pad(5)}")
  var blackouts = List<Blackout>()
  for at, site in sites {
    for day in at % 7..28 by 7 { blackouts.push(Blackout { first: day, last: day, site }) }
  }

  Plan { sites, periods: 28, pattern: :back_and_forth, lookback: 1, blackouts }
}

fn seconds_to_draw(plan: Plan) -> F64 {
  start = Clock.monotonic()
  _ = Design.new(plan).draw(1)
  (Clock.monotonic() - start).float_seconds()
}
