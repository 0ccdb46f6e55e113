// How linked sites are drawn, checked, estimated and analyzed, and how they share their blackouts.

import switchback { Blackout, Design, Outcome, Plan, Schedule, RunLimits, Treatment }
import ./support/helpers { expect_even_draws, outcomes_from, row, schedule_of, without }

fn three_sites(links: List<List<Text>>) -> Plan {
  Plan { sites: ["a", "b", "c"], periods: 3, pattern: :back_and_forth, lookback: 0, links }
}

test "a link is drawn evenly, and independently of a site that's in none" {
  expect_even_draws(three_sites([["a", "c"]]), 64)
}

test "links are drawn independently of each other, and evenly within their blackouts" {
  plan = Plan {
    sites: ["a", "b", "c", "d", "e", "f"],
    periods: 3,
    pattern: :staggered,
    lookback: 0,
    blackouts: [Blackout { first: 0, last: 0, site: "e" }],
    links: [["d", "b"], ["c", "e"], ["a", "f"]],
  }

  expect_even_draws(plan, 4 * 4 * 3)
}

test "a link leaves the other sites' draws alone, whichever way it's written" {
  runs = RunLimits { shortest: 2, longest: 4 }
  plan = Plan {
    sites: ["a", "b", "c", "d"],
    periods: 12,
    pattern: :back_and_forth,
    lookback: 1,
    treated_runs: runs,
    control_runs: runs,
  }

  [a, b, c, d] = ["..####..##..", "..###....###", "..###..###..", "..####..####"].map(
    text => row(text)
  )[..] else panic("there are four")
  expect Design.new(plan).draw(7).values() == [a, b, c, d]

  // Users may keep just the seed, so the link has to go on drawing what its first site does.
  linked = Plan { ..plan, links: each([["a", "c"]], [["c", "a"]]) }
  expect Design.new(linked).draw(7).values() == [a, b, a, d]
}

test "a bad link makes no design, and one of every site does" {
  expect Design.new(three_sites(each([[]], [["a"]]))) fails :short_link(0)
  expect Design.new(three_sites([["a", "z"]])) fails :unknown_link_site(0)
  expect Design.new(three_sites([["a", "b", "a"]])) fails :linked_twice("a")
  expect Design.new(three_sites([["a", "b"], ["b", "c"]])) fails :linked_twice("b")
  expect_even_draws(three_sites([["a", "b", "c"]]), 8)
}

test "one site's blackout excludes that period at its whole link" {
  blackouts: List<Blackout> = [Blackout { first: 1, last: 1, site: each("a", "c") }]
  design = Design.new(Plan { ..three_sites([["a", "c"]]), blackouts })
  expect design.excluded().map(exclusion => "{exclusion}") == [
    "period 1 at a can never be clean and treated",
    "period 1 at c can never be clean and treated",
  ]
}

test "a link is refused if its sites' blackouts leave no schedule, though each site has one" {
  plan = Plan {
    ..three_sites([]),
    blackouts: [
      Blackout { first: 0, last: 0, site: "b" },
      Blackout { first: 1, last: 1, site: "c" },
    ],
    control_runs: RunLimits { longest: 1 },
  }

  _ = Design.new(plan)
  expect Design.new(Plan { ..plan, links: [["b", "c"]] }) fails :impossible_link(0)
}

test "a linked site that's missing, or breaks its own rules, is refused for that" {
  blackouts: List<Blackout> = [Blackout { first: 1, last: 1, site: "c" }]
  design = Design.new(Plan { ..three_sites([["a", "c"]]), blackouts })
  expect design.check(schedule_of(design, ["...", "..."])) fails :missing_site("c")
  expect design.check(schedule_of(design, ["...", "...", ".."])) fails :breach("c", :wrong_length)
  expect design.check(schedule_of(design, [each(".#.", "..."), "...", ".#."])) fails :breach(
    "c",
    :blackout(1),
  )
  expect design.check(schedule_of(design, [".#.", "...", "..."])) fails :broken_link("a", "c", 1)
}

fn two_pairs() -> Design {
  Design.new(Plan {
    sites: ["a", "b", "c", "d"],
    periods: 6,
    pattern: :staggered,
    lookback: 1,
    links: [["a", "c"], ["d", "b"]],
  })
}

fn starts() -> Schedule {
  schedule_of(two_pairs(), ["..####", "....##", "..####", "....##"])
}

fn waits() -> List<Outcome> {
  outcomes_from("a", 1, [50.0, 47.0, 41.0, 40.0, 42.0])
    + outcomes_from("b", 1, [61.0, 60.0, 62.0, 55.0, 52.0])
    + outcomes_from("c", 1, [54.0, 50.0, 43.0, 45.0, 44.0])
    + outcomes_from("d", 1, [58.0, 59.0, 57.0, 53.0, 49.0])
}

test "each linked site counts in the estimate, with its own outcomes" {
  design = two_pairs()
  design.check(starts())
  expect design.excluded().map(one => "{one.site}{one.period}") == ["a0", "b0", "c0", "d0"]
  for site in design.plan.sites {
    expect design.exposures(site) is some(found)
      and "{found[4].control} {found[4].treated}" == "2/7 4/7"
  }

  estimate = design.estimate(starts(), waits())
  expect estimate.effect.to_fixed(4) == "-13.9153"
    and estimate.unbiased_effect.to_fixed(4) == "-9.5783"
  expect (estimate.included_periods, estimate.treated_periods, estimate.control_periods)
    == (20, 8, 8)
}

test "one linked site's outcome never stands in for another's" {
  outcomes = without(waits(), "c", 4)
  expect two_pairs().estimate(starts(), outcomes) fails :missing_outcome("c", 4)
  expect two_pairs().analyze(starts(), outcomes, 1) fails :missing_outcome("c", 4)
}

test "the check, the estimate and the analysis refuse linked sites that differ" {
  var schedule = starts()
  schedule["c"] = row("....##")
  expect two_pairs().check(schedule) fails :broken_link("a", "c", 2)
  expect two_pairs().estimate(schedule, waits()) fails :broken_link("a", "c", 2)
  expect two_pairs().analyze(schedule, waits(), 1) fails :broken_link("a", "c", 2)
}

test "an analysis compares just the schedules that keep the links" {
  // Each link has 7 starts.
  expect two_pairs().analyze(starts(), waits(), 1, redraws: 49).is_exhaustive
  expect not two_pairs().analyze(starts(), waits(), 1, redraws: 48).is_exhaustive
}

test "the order of the links, and of their sites, changes no analysis" {
  reordered = Design.new(Plan { ..two_pairs().plan, links: [["b", "d"], ["c", "a"]] })
  (seed, redraws) = (each(0..5), each(20, 999))
  expect reordered.analyze(starts(), waits(), seed, none, redraws)
    == two_pairs().analyze(starts(), waits(), seed, none, redraws)
}
