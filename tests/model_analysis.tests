// Compares an exhaustive analysis with a slow model that follows its definition. The model has a
// column for each level, and fits the effect by making those columns orthogonal.

import switchback { Blackout, Design, Outcome, Pattern, Plan, Schedule, Treatment }
import ./support/helpers { tied_outcomes }
import ./support/model { allowed_rows, is_clean, whole_trials }
import ./support/small_plans { SmallLinks, SmallPlan, five_sites }

type Cycle = Int where 1 <= it <= 4
type Percent = Int where 1 <= it <= 99
type Sites = Int where 1 <= it <= 3

const most_schedules = 400
const tie = 1e-9

// An included period, with one over each of its chances.
data Included { site: Int, period: Int, control: F64, treated: F64, outcome: F64, share: F64 }

fn included_in(plan: Plan, schedule: Schedule, outcomes: [Outcome]) -> List<Included> {
  outcomes.filter_map(outcome => {
    Outcome { site, period, value } = outcome
    rows = allowed_rows(plan, site)
    control = rows.count(row => is_clean(row, period, plan.lookback, :control))
    treated = rows.count(row => is_clean(row, period, plan.lookback, :treated))
    if control == 0 or treated == 0 { return none }

    recent = schedule[site][period - plan.lookback..period + 1]
    Included {
      site: try plan.sites.find(site),
      period,
      control: F64(rows.size) / F64(control),
      treated: F64(rows.size) / F64(treated),
      outcome: value,
      share: F64(recent.count(given => given == :treated)) / F64(recent.size),
    }
  })
}

fn dot(a: [F64], b: [F64]) -> F64 {
  var sum = 0.0
  for at, x in a { sum += x * b[at] }
  sum
}

// Takes off what the columns, which are orthogonal, can fit.
fn left_by(columns: [List<F64>], take values: List<F64>) -> List<F64> {
  for column in columns {
    slope = dot(column, values) / dot(column, column)
    for at, x in column { values[at] -= slope * x }
  }

  values
}

// A schedule's adjusted effect is `at_zero` when 0 is tested, and `at_one` when 1 is.
data Line { at_zero: F64, at_one: F64 }

fn Line.at(self, effect: F64) -> F64 { @at_zero + effect * (@at_one - @at_zero) }

fn line_of(plan: Plan, level_count: Int, included: [Included], rows: [List<Treatment>]) -> Line? {
  used = included.filter_map(one => {
    given = rows[one.site][one.period]
    if not is_clean(rows[one.site], one.period, plan.lookback, given) { return none }
    (
      one,
      F64(Int(given == :treated)),
      (if given == :treated { one.treated } else { one.control }).sqrt(),
    )
  })

  by_site = List.filled_by(
    rows.size,
    site => used.map(((one, _, scale)) => scale * F64(Int(one.site == site))),
  )
  by_level = List.filled_by(
    level_count,
    level => used.map(((one, _, scale)) => scale * F64(Int(one.period % level_count == level))),
  )

  var columns = List<List<F64>>()
  for column in by_site + by_level {
    left = left_by(columns, column)
    if dot(left, left) > tie { columns.push(left) }
  }

  treated = left_by(columns, used.map(((_, is_treated, scale)) => scale * is_treated))
  if dot(treated, treated) <= tie { return none }

  [at_zero, at_one] = [0.0, 1.0].map(effect => {
    dot(treated, used.map(((one, _, scale)) => scale * (one.outcome - effect * one.share)))
      / dot(treated, treated)
  })[..] else panic("there are two")

  Line { at_zero, at_one }
}

fn count_as_far(real: Line, lines: [Line], effect: F64) -> Int {
  lines.count(line => line.at(effect).abs() >= real.at(effect).abs() - tie)
}

// The p-value only changes where two schedules tie, so it's enough to try those effects, and one
// beyond them on each side.
fn model_interval(real: Line, lines: [Line], confidence: Int) -> List<F64> {
  ties = lines
    .flat_map(line => [1.0, -1.0].filter_map(sign => {
      at_zero = line.at_zero + sign * real.at_zero
      slope = line.at_one + sign * real.at_one - at_zero
      if slope.abs() > tie { -at_zero / slope } else { none }
    }))
    .sorted_by(effect => effect)

  beyond = [ties[0] - 1.0, ties[ties.size - 1] + 1.0]
  kept = (ties + beyond)
    .filter(effect => 100 * count_as_far(real, lines, effect) > (100 - confidence) * lines.size)
    .sorted_by(effect => effect)
  [kept[0], kept[kept.size - 1]].map(end => {
    if end == beyond[0] { -F64.infinity() } else if end == beyond[1] { F64.infinity() } else { end }
  })
}

fn expect_model_analysis(plan: Plan, cycle: Int?, confidence: Int, seed: Int) {
  design = Design.new(plan)
  drawn = design.draw(seed)
  outcomes = tied_outcomes(plan, seed, below: 6)

  // A schedule that was saved may come back with its sites in another order.
  schedule: Schedule = Map.of(plan.sites.sorted().reversed(), site => (site, drawn[site]))

  included = included_in(plan, schedule, outcomes)
  if included.is_empty() {
    expect design.analyze(schedule, outcomes, seed, cycle) fails :all_excluded
    return
  }

  levels = if plan.pattern == :staggered { plan.periods } else { cycle else plan.periods }
  real = line_of(plan, levels, included, drawn.values()) else {
    expect design.analyze(schedule, outcomes, seed, cycle) fails :inseparable
    return
  }

  analysis = design.analyze(schedule, outcomes, seed, cycle, most_schedules, confidence)
  expect analysis.adjusted_effect.is_near(real.at_zero, tie)
  expect analysis.excluded == design.excluded()

  var count = 1
  for link in plan.links { count *= allowed_rows(plan, link[0]).size }
  for site in plan.sites {
    if not plan.links.any(link => link.has(site)) { count *= allowed_rows(plan, site).size }
  }

  expect analysis.is_exhaustive == (count <= most_schedules)
  if count > most_schedules { return }

  lines = whole_trials(plan).filter_map(rows => line_of(plan, levels, included, rows))
  expect analysis.compared_schedules == lines.size
  expect analysis.p_value == F64(count_as_far(real, lines, 0.0)) / F64(lines.size)

  ends = model_interval(real, lines, confidence)
  for at, end in [analysis.interval.low, analysis.interval.high] {
    expect end == ends[at] or end.is_near(ends[at], 1e-8 * (1.0 + ends[at].abs()))
  }
}

test "an analysis is the model's" (
  small: SmallPlan,
  sites: Sites,
  cycle: Cycle?,
  confidence: Percent,
  seed: Int,
) {
  plan = small.plan_at(five_sites[..sites])
  if plan.sites.any(site => allowed_rows(plan, site).is_empty()) { return }
  expect_model_analysis(plan, cycle, confidence, seed)
}

test "an analysis with links is the model's" (
  small: SmallPlan,
  links: SmallLinks,
  cycle: Cycle?,
  confidence: Percent,
  seed: Int,
) {
  plan = links.added_to(small.plan_at(five_sites[..each(3, 4)]))
  if plan.sites.any(site => allowed_rows(plan, site).is_empty()) { return }
  expect_model_analysis(plan, cycle, confidence, seed)
}

// Generated plans are often too tight to be separable, and these aren't.
test "an analysis is the model's, with more sites than levels or fewer" {
  (sites, periods, pattern) = each(
    (1, 8, Pattern.back_and_forth),
    (2, 4, :back_and_forth),
    (2, 8, :staggered),
    (3, 6, :staggered),
    (4, 3, :staggered),
  )
  plan = Plan { sites: five_sites[..sites], periods, pattern, lookback: each(0..=2) }
  cycle = each(none, some(1), some(3))
  for seed, confidence in [10, 50, 80, 95] { expect_model_analysis(plan, cycle, confidence, seed) }
}

test "an analysis is the model's, with links of each size and a blackout in one" {
  (periods, pattern) = each((4, Pattern.back_and_forth), (6, :staggered))
  plan = Plan {
    sites: ["a", "b", "c", "d"],
    periods,
    pattern,
    lookback: each(0, 1),
    blackouts: [Blackout { first: 0, last: 0, site: "c" }],
    links: each([["a", "c"], ["d", "b"]], [["d", "c", "b"]], [["c", "b"]], [["a", "b", "c", "d"]]),
  }

  cycle = each(none, some(2))
  for seed, confidence in [50, 80, 95] { expect_model_analysis(plan, cycle, confidence, seed) }
}
