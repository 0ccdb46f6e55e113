// Making a design, drawing and checking schedules, and its chances and exclusions. Estimates and
// analyses are tested in tests/.

import big { Nat }
import random
import ./tests/support/helpers { Counted, counts_in, expect_even_draws, row }
import ./tests/support/model { allowed_rows, can_be_clean, is_clean, own_rows }
import ./tests/support/small_plans {
  SmallLinks, SmallPlan, five_sites, roomy_linked_plan, roomy_plan,
}

fn fortnight() -> Plan {
  Plan {
    sites: ["north", "south", "west"],
    periods: 14,
    pattern: :back_and_forth,
    lookback: 1,
    blackouts: [Blackout { first: 5, last: 6, site: "south" }],
    treated_runs: RunLimits { shortest: 2, longest: 4 },
    control_runs: RunLimits { shortest: 2 },
  }
}

// Returns none if the model agrees that the plan is impossible.
fn design_for(plan: Plan) -> Design? {
  stuck = plan.sites.first_where(site => allowed_rows(plan, site).is_empty())
  if stuck is some(site) {
    if plan.links.find_where(link => link.has(site)) is some(link) {
      expect Design.new(plan) fails :impossible_link(named) and named == link
    } else {
      expect Design.new(plan) fails :impossible(named) and named == site
    }

    return none
  }

  Design.new(plan)
}

test "a plan is refused just if it's impossible, and its draws are the model's" (
  small: SmallPlan,
  seed: Int,
) {
  design = design_for(small.plan_at(five_sites)) else return
  schedule = design.draw(seed)
  expect schedule.keys() == five_sites
  for site, treatments in schedule { expect allowed_rows(design.plan, site).has(treatments) }
}

test "linked sites are drawn alike from the model's schedules, and the others as with no links" (
  small: SmallPlan,
  links: SmallLinks,
  seed: Int,
) {
  unlinked = small.plan_at(five_sites)
  plan = links.added_to(unlinked)
  schedule = (design_for(plan) else return).draw(seed)
  expect schedule.keys() == five_sites

  before = Design.new(unlinked).draw(seed)
  for site, treatments in schedule {
    expect allowed_rows(plan, site).has(treatments)
    link = plan.links.first_where(link => link.has(site))
    expect treatments == if link is some(sites) { schedule[sites[0]] } else { before[site] }
  }

  reordered = Plan { ..plan, links: plan.links.reversed().map(link => link.sorted()) }
  expect Design.new(reordered).draw(seed).entry_list() == schedule.entry_list()
}

test "an invalid plan makes no design" {
  expect Design.new(Plan { ..fortnight(), periods: 6 }) fails :bad_blackout_periods(0)
}

test "sites with the same rules are drawn independently and evenly" {
  plan = Plan { sites: ["a", "b"], periods: 2, pattern: :staggered, lookback: 0 }
  expect_even_draws(plan, 3 * 3, margin: 50)
}

test "sites with different rules are drawn independently and evenly" {
  plan = Plan {
    sites: ["a", "b", "c"],
    periods: 3,
    pattern: :back_and_forth,
    lookback: 0,
    blackouts: [Blackout { first: 0, last: 0, site: "b" }],
    treated_runs: RunLimits { shortest: 2 },
  }

  expect plan.sites.map(site => allowed_rows(plan, site).size) == [4, 2, 4]
  expect_even_draws(plan, 4 * 2 * 4)
}

// Users may keep just the seed, so a change here would pair their outcomes with the wrong schedule.
test "a seed keeps its schedule" {
  expect Design.new(fortnight()).draw(2027).values()
    == [row("...###....####"), row(".......####..."), row("..###...##..##")]
}

test "a large seed keeps its schedule, even if the ranks take several words" {
  seed = Int.max_value() - 2027
  plan = Plan { sites: ["north", "south"], periods: 80, pattern: :back_and_forth, lookback: 1 }
  expect Design.new(plan).draw(seed).values() == [
    row("#..####.###.###.#####.##.....#...#....#....##.####.#.####..#.#####....##.##..#.#"),
    row(".#..#.#..##.#.#...#.#...##..#....#.......###.#..#.#..####...#.#.###.##..####..#."),
  ]

  staggered = Design.new(Plan { ..plan, pattern: :staggered }).draw(seed)
  expect staggered["north"].find(:treated) == 0 and staggered["south"].find(:treated) == 69
}

test "only a seed's low 64 bits count in a draw" {
  design = Design.new(Plan { sites: ["a"], periods: 12, pattern: :back_and_forth, lookback: 0 })
  high_bits = i128(each(0, 1)) << 64
  expect design.draw(high_bits + 5).values() == [row("#.#..#..###.")]
  expect design.draw(high_bits - 1).values() == [row("#..#####....")]
}

test "a schedule that was edited is checked against the plan" {
  design = Design.new(fortnight())
  var schedule = design.draw(1)
  design.check(schedule)

  schedule["east"] = row("..............")
  expect design.check(schedule) fails :unknown_site("east")
  schedule["south"] = row("....##........")
  expect design.check(schedule) fails :breach("south", :blackout(5))
  _ = schedule.swap_remove("north")
  expect design.check(schedule) fails :missing_site("north")
}

test "a schedule is refused just if linked sites differ, when each keeps its own rules" (
  small: SmallPlan,
  links: SmallLinks,
  seed: Int,
) {
  plan = links.added_to(small.plan_at(five_sites))
  design = design_for(plan) else return
  edited = each(five_sites)
  var schedule = design.draw(seed), rng = random.new(seed)
  schedule[edited] = rng.choice(own_rows(plan, edited)) else panic("the plan is possible")

  broken = plan.links.first_where(
    link => link.any(site => schedule[site] != schedule[link[0]])
  ) else {
    design.check(schedule)
    return
  }

  expect design.check(schedule) fails :broken_link(one, other, period)
    and broken.has(one)
    and broken.has(other)
    and schedule[one][period] != schedule[other][period]
    and schedule[one][..period] == schedule[other][..period]
}

test "clean periods follow the plan's lookback" {
  expect Design.new(fortnight()).clean_periods(row("..##")) == [none, :control, none, :treated]
}

test "each site has its own exposure chances" {
  design = Design.new(Plan { ..fortnight(), pattern: :staggered, treated_runs: RunLimits {} })
  expect design.exposures("east") is none

  // North starts in one of periods 0 and 2 to 13, or never, and south in 7 to 13, or never.
  expect design.exposures("north") is some(north)
    and "{north[8].treated} {north[8].control}" == "1/2 3/7"
  expect design.exposures("south") is some(south)
    and "{south[8].treated} {south[8].control}" == "1/8 3/4"
}

test "a blackout that's long past leaves two sites with equal chances" {
  design =
    Design.new(Plan { ..fortnight(), treated_runs: RunLimits {}, control_runs: RunLimits {} })
  north = design.exposures("north") else panic("north is in the plan")
  south = design.exposures("south") else panic("south is in the plan")
  expect "{north[12].treated} {south[12].treated}" == "1/4 1/4"
  expect north[12].treated == south[12].treated
  expect north[12] == south[12] and north[7] != south[7]
}

fn expect_model_exposures(plan: Plan) {
  design = design_for(plan) else return
  for site in plan.sites {
    rows = allowed_rows(plan, site)
    expected = List.filled_by(plan.periods, period => Counted {
      control: share(rows, row => is_clean(row, period, plan.lookback, :control)),
      treated: share(rows, row => is_clean(row, period, plan.lookback, :treated)),
    })

    expect design.exposures(site) is some(found) and counts_in(found) == expected
  }
}

fn share(rows: [List<Treatment>], happens: fn([Treatment]) -> Bool) -> (Nat, Nat) {
  (Nat.from_u64(u64(rows.count(row => happens(row)))), Nat.from_u64(u64(rows.size)))
}

test "every site's exposures are the model's" (small: SmallPlan) {
  expect_model_exposures(small.plan_at(five_sites))
}

test "linked sites' exposures are the model's" (small: SmallPlan, links: SmallLinks) {
  expect_model_exposures(links.added_to(small.plan_at(five_sites)))
}

test "exposures are the model's for every lookback, from none to the whole trial" {
  pattern = each(Pattern.all)
  lookback = each(0..=8)
  expect_model_exposures(roomy_plan(pattern, lookback))
  expect_model_exposures(roomy_linked_plan(pattern, lookback))
}

test "the first lookback, a blackout and the lookback after it are excluded" {
  expect Design.new(fortnight()).excluded().map(exclusion => "{exclusion}") == [
    "period 0 at north can never be clean",
    "period 0 at south can never be clean",
    "period 5 at south can never be clean and treated",
    "period 6 at south can never be clean and treated",
    "period 7 at south can never be clean and treated",
    "period 0 at west can never be clean",
  ]
}

test "runs of exactly a week need whole weeks, and lose each week's first lookback" {
  week = RunLimits { shortest: 7, longest: 7 }
  plan = Plan {
    sites: ["a"],
    periods: 28,
    pattern: :back_and_forth,
    lookback: 2,
    treated_runs: week,
    control_runs: week,
  }

  expect Design.new(Plan { ..plan, periods: 30 }) fails :impossible("a")

  design = Design.new(plan)
  lost: List<Int> = [0, 1, 7, 8, 14, 15, 21, 22]
  expect design.excluded()
    == lost.map(period => Exclusion { site: "a", period, reason: :never_clean })

  exposures = design.exposures("a") else panic("a is in the plan")
  for period, chances in exposures {
    if not lost.has(period) { expect "{chances.control} {chances.treated}" == "1/2 1/2" }
  }
}

fn expect_model_exclusions(plan: Plan) {
  design = design_for(plan) else return
  var expected = List<Exclusion>()
  for site in plan.sites {
    rows = allowed_rows(plan, site)
    for period in 0..plan.periods {
      control = can_be_clean(rows, period, plan.lookback, :control)
      treated = can_be_clean(rows, period, plan.lookback, :treated)
      if control and treated { continue }

      reason: ExclusionReason = if control {
        :never_clean_treated
      } else if treated {
        :never_clean_control
      } else {
        :never_clean
      }

      expected.push(Exclusion { site, period, reason })
    }
  }

  expect design.excluded() == expected
}

test "a period is excluded just if the model never makes it clean under both" (
  small: SmallPlan,
  links: SmallLinks,
) {
  plan = small.plan_at(five_sites)
  expect_model_exclusions(plan)
  expect_model_exclusions(links.added_to(plan))
}

test "a period isn't excluded for a chance that's merely tiny" {
  plan = Plan { sites: ["north"], periods: 1200, pattern: :back_and_forth, lookback: 1199 }
  expect Design.new(plan).excluded().map(exclusion => exclusion.period)
    == List.filled_by(1199, at => at)
}
