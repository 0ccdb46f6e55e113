import ./helpers { row }
import ./plan { RunLimits }

fn six_periods() -> Plan {
  Plan { sites: ["north", "south"], periods: 6, pattern: :back_and_forth, lookback: 0 }
}

test "a site needs one treatment for each period" {
  expect find_breach(six_periods(), "north", row(each("", ".....", "......."))) == :wrong_length
}

test "a blackout covers both of its ends, and only its own site" {
  plan = Plan { ..six_periods(), blackouts: [Blackout { first: 2, last: 3, site: "north" }] }
  expect find_breach(plan, "north", row("##..##")) is none
  expect find_breach(plan, "north", row("..#...")) == :blackout(2)
  expect find_breach(plan, "north", row("...#..")) == :blackout(3)
  expect find_breach(plan, "south", row("######")) is none
}

test "a freeze allows either treatment, but no switch" {
  plan = Plan { ..six_periods(), blackouts: [Blackout { first: 2, last: 3, kind: :no_switching }] }
  expect find_breach(plan, "north", row(each(".###..", "#...##"))) is none
  expect find_breach(plan, "north", row("..####")) == :blackout(2)
  expect find_breach(plan, "south", row("###...")) == :blackout(3)
}

test "a freeze at the very start keeps a site on control" {
  plan = Plan { ..six_periods(), blackouts: [Blackout { first: 0, last: 0, kind: :no_switching }] }
  expect find_breach(plan, "north", row("######")) == :blackout(0)
}

test "each treatment has its own run limits, which cover the first and last runs" {
  plan = Plan {
    ..six_periods(),
    treated_runs: RunLimits { shortest: 2, longest: 3 },
    control_runs: RunLimits { longest: 4 },
  }

  expect find_breach(plan, "north", row(each("##.###", "....##"))) is none
  expect find_breach(plan, "north", row("#..##.")) == :run_limit(0)
  expect find_breach(plan, "north", row(".##..#")) == :run_limit(5)
  expect find_breach(plan, "north", row(".####.")) == :run_limit(1)
  expect find_breach(plan, "north", row("......")) == :run_limit(0)
}

test "a staggered start may come at any time, but can't revert" {
  plan = Plan { ..six_periods(), pattern: :staggered }
  expect find_breach(plan, "north", row(each("......", "...###", "######"))) is none
  expect find_breach(plan, "north", row("..###.")) == :reverted(5)
}
