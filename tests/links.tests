// The worked cases that links were asked for with, and how links meet blackouts.

import switchback { Blackout, Design, Plan, RunLimits, Treatment }
import ../src/helpers { row }
import ../src/model { whole_trials }

fn three_sites(links: List<List<Text>>) -> Plan {
  Plan { sites: ["a", "b", "c"], periods: 3, pattern: :back_and_forth, lookback: 0, links }
}

// Each schedule is expected 200 times, with a standard deviation of 14.
fn expect_even_draws(plan: Plan, count: Int) {
  design = Design.new(plan)
  var seen = Map<List<List<Treatment>>, Int>()
  for seed in 0..200 * count {
    schedule = design.draw(seed)
    expect schedule.keys() == plan.sites
    seen.increment(schedule.values())
  }

  expect seen.size == count and Set.of(seen.keys()) == Set.of(whole_trials(plan))
  expect seen.all((_, times) => 145 <= times <= 255)
}

test "a link is drawn evenly, and independently of a site that's in none" {
  expect_even_draws(three_sites([["a", "c"]]), 64)
}

test "links are drawn independently of each other, and evenly within their blackouts" {
  plan = Plan {
    sites: ["a", "b", "c", "d", "e", "f"],
    periods: 3,
    pattern: :staggered,
    lookback: 0,
    blackouts: [Blackout { first: 0, last: 0, site: "e" }],
    links: [["d", "b"], ["c", "e"], ["a", "f"]],
  }

  expect_even_draws(plan, 4 * 4 * 3)
}

test "a link leaves the other sites' draws alone, whichever way it's written" {
  runs = RunLimits { shortest: 2, longest: 4 }
  plan = Plan {
    sites: ["a", "b", "c", "d"],
    periods: 12,
    pattern: :back_and_forth,
    lookback: 1,
    treated_runs: runs,
    control_runs: runs,
  }

  [a, b, c, d] = ["..####..##..", "..###....###", "..###..###..", "..####..####"].map(
    text => row(text)
  )[..] else panic("there are four")
  expect Design.new(plan).draw(7).values() == [a, b, c, d]

  // Users may keep just the seed, so the link has to go on drawing what its first site does.
  linked = Plan { ..plan, links: each([["a", "c"]], [["c", "a"]]) }
  expect Design.new(linked).draw(7).values() == [a, b, a, d]
}

test "a bad link makes no design, and one of every site does" {
  expect Design.new(three_sites(each([[]], [["a"]]))) fails :short_link(0)
  expect Design.new(three_sites([["a", "z"]])) fails :unknown_link_site(0)
  expect Design.new(three_sites([["a", "b", "a"]])) fails :linked_twice("a")
  expect Design.new(three_sites([["a", "b"], ["b", "c"]])) fails :linked_twice("b")
  expect_even_draws(three_sites([["a", "b", "c"]]), 8)
}

test "one site's blackout excludes that period at its whole link" {
  blackouts: List<Blackout> = [Blackout { first: 1, last: 1, site: each("a", "c") }]
  design = Design.new(Plan { ..three_sites([["a", "c"]]), blackouts })
  expect design.excluded().map(exclusion => "{exclusion}") == [
    "period 1 at a can never be clean and treated",
    "period 1 at c can never be clean and treated",
  ]
}

test "a link is refused if its sites' blackouts leave no schedule, though each site has one" {
  plan = Plan {
    ..three_sites([]),
    blackouts: [
      Blackout { first: 0, last: 0, site: "b" },
      Blackout { first: 1, last: 1, site: "c" },
    ],
    control_runs: RunLimits { longest: 1 },
  }

  _ = Design.new(plan)
  expect Design.new(Plan { ..plan, links: [["b", "c"]] }) fails :impossible_link(0)
}
