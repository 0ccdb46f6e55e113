fn week() -> Plan {
  Plan { sites: ["north", "south"], periods: 7, pattern: :back_and_forth, lookback: 1 }
}

test "a plan at the edge of every range is accepted" {
  validate(Plan {
    ..week(),
    lookback: 0,
    blackouts: [Blackout { first: 0, last: 6 }, Blackout { first: 3, last: 3, site: "south" }],
    treated_runs: RunLimits { shortest: 1, longest: 1 },
  })
}

test "a plan needs distinct sites, a period and a lookback" {
  expect validate(Plan { ..week(), sites: [] }) fails :no_sites
  expect validate(Plan { ..week(), sites: ["a", "b", "a"] }) fails :repeated_site("a")
  expect validate(Plan { ..week(), periods: each(0, -1) }) fails :no_periods
  expect validate(Plan { ..week(), lookback: -1 }) fails :negative_lookback
}

test "run limits have to allow some run" {
  limits = each(RunLimits { shortest: 0 }, RunLimits { shortest: 3, longest: 2 })
  expect validate(Plan { ..week(), treated_runs: limits }) fails :bad_run_limits(:treated)
  expect validate(Plan { ..week(), control_runs: limits }) fails :bad_run_limits(:control)
}

test "a blackout has to lie inside the trial" {
  (first, last) = each((-1, 2), (3, 2), (5, 7))
  blackouts: List<Blackout> = [Blackout { first: 0, last: 0 }, Blackout { first, last }]
  expect validate(Plan { ..week(), blackouts }) fails :bad_blackout_periods(1)
}

test "a blackout for a misspelled site is refused" {
  blackouts: List<Blackout> = [Blackout { first: 0, last: 0, site: "North" }]
  expect validate(Plan { ..week(), blackouts }) fails :unknown_blackout_site(0)
}

fn linked(links: List<List<Text>>) -> Plan { Plan { ..week(), sites: ["a", "b", "c"], links } }

test "a link needs two or more of the plan's sites" {
  validate(linked([["a", "b", "c"]]))
  expect validate(linked([[]])) fails :short_link(0)
  expect validate(linked([["a"]])) fails :short_link(0)
  expect validate(linked([["a", "z"]])) fails :unknown_link_site(0)
  expect validate(linked([["a", "b"], ["c"]])) fails :short_link(1)
  expect validate(linked([["a", "b"], ["C", "c"]])) fails :unknown_link_site(1)
}

test "the links can't name a site twice" {
  expect validate(linked([["a", "a"]])) fails :linked_twice("a")
  expect validate(linked([["a", "b", "a"]])) fails :linked_twice("a")
  expect validate(linked([["a", "b"], ["b", "c"]])) fails :linked_twice("b")
}
