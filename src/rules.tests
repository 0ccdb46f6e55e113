import ./plan { RunLimits }
import ../tests/support/helpers { row }

fn six_periods() -> Plan {
  Plan { sites: ["north", "south"], periods: 6, pattern: :back_and_forth, lookback: 0 }
}

fn breach_in(plan: Plan, site: Str, treatments: [Treatment]) -> Breach? {
  find_breach(plan, Blackouts.new(plan), site, treatments)
}

test "a site needs one treatment for each period" {
  expect breach_in(six_periods(), "north", row(each("", ".....", "......."))) == :wrong_length
}

test "a blackout covers both of its ends, and only its own site" {
  plan = Plan { ..six_periods(), blackouts: [Blackout { first: 2, last: 3, site: "north" }] }
  expect breach_in(plan, "north", row("##..##")) is none
  expect breach_in(plan, "north", row("..#...")) == :blackout(2)
  expect breach_in(plan, "north", row("...#..")) == :blackout(3)
  expect breach_in(plan, "south", row("######")) is none
}

test "a freeze allows either treatment, but no switch" {
  plan = Plan { ..six_periods(), blackouts: [Blackout { first: 2, last: 3, kind: :no_switching }] }
  expect breach_in(plan, "north", row(each(".###..", "#...##"))) is none
  expect breach_in(plan, "north", row("..####")) == :blackout(2)
  expect breach_in(plan, "south", row("###...")) == :blackout(3)
}

test "a freeze at the very start keeps a site on control" {
  plan = Plan { ..six_periods(), blackouts: [Blackout { first: 0, last: 0, kind: :no_switching }] }
  expect breach_in(plan, "north", row("######")) == :blackout(0)
}

test "each treatment has its own run limits, which cover the first and last runs" {
  plan = Plan {
    ..six_periods(),
    treated_runs: RunLimits { shortest: 2, longest: 3 },
    control_runs: RunLimits { longest: 4 },
  }

  expect breach_in(plan, "north", row(each("##.###", "....##"))) is none
  expect breach_in(plan, "north", row("#..##.")) == :run_limit(0)
  expect breach_in(plan, "north", row(".##..#")) == :run_limit(5)
  expect breach_in(plan, "north", row(".####.")) == :run_limit(1)
  expect breach_in(plan, "north", row("......")) == :run_limit(0)
}

test "a staggered start may come at any time, but can't revert" {
  plan = Plan { ..six_periods(), pattern: :staggered }
  expect breach_in(plan, "north", row(each("......", "...###", "######"))) is none
  expect breach_in(plan, "north", row("..###.")) == :reverted(5)
}
