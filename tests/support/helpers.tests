// Helpers that several files of tests share, for making up a trial and for checking its answers.

import big { Nat }
import random { Rng }
import switchback { Analysis, Design, Exposure, Outcome, Plan, Schedule, Treatment }
import ./model { whole_trials }

// Reads a site's treatments from text such as "..##.", where # is a treated period.
pub fn row(text: Str) -> List<Treatment> {
  text.bytes.map(mark => if mark == '#' { Treatment.treated } else { Treatment.control })
}

pub fn schedule_of(design: Design, rows: [Str]) -> Schedule {
  Map.of_pairs(List.filled_by(rows.size, at => (design.plan.sites[at], row(rows[at]))))
}

pub fn outcomes_from(site: Str, first: Int, values: [F64]) -> List<Outcome> {
  List.filled_by(values.size, at => Outcome { site, period: first + at, value: values[at] })
}

pub fn without(outcomes: [Outcome], site: Str, period: Int) -> List<Outcome> {
  outcomes.filter(outcome => outcome.site != site or outcome.period != period)
}

// Every period of every site gets one, and they're in no order.
pub fn random_outcomes(plan: Plan, seed: Int, value_from: fn(edit Rng) -> F64) -> List<Outcome> {
  var rng = random.new(seed)
  var outcomes = plan.sites.flat_map(site => {
    List.filled_by(plan.periods, period => Outcome { site, period, value: value_from(edit rng) })
  })

  rng.shuffle(edit outcomes)
  outcomes
}

// They're whole numbers below a small limit, so that many schedules tie.
pub fn tied_outcomes(plan: Plan, seed: Int, below: Int) -> List<Outcome> {
  random_outcomes(plan, seed, rng => F64(rng.below(below)))
}

// Returns none if the schedule is inseparable.
pub fn analysis_of(
  design: Design,
  schedule: Schedule,
  outcomes: [Outcome],
  seed: Int,
  cycle: Int?,
  redraws: Int,
) -> Analysis? {
  design.analyze(schedule, outcomes, seed, cycle, redraws, confidence: 80) catch :inseparable {
    return none
  }
}

// The adjusted effect, and the interval's ends.
pub fn figures(analysis: Analysis) -> Text {
  [analysis.adjusted_effect, analysis.interval.low, analysis.interval.high]
    .map(figure => figure.to_fixed(4))
    .join(" ")
}

// Whether all three of those are this effect, but for rounding, and the interval holds it.
pub fn is_all_near(analysis: Analysis, effect: F64) -> Bool {
  [analysis.adjusted_effect, analysis.interval.low, analysis.interval.high].all(
    figure => figure.is_near(effect, 1e-9)
  ) and analysis.interval.low <= effect <= analysis.interval.high
}

// Each is a site and a period, such as "a0".
pub fn excluded_in(analysis: Analysis) -> List<Text> {
  analysis.excluded.map(exclusion => "{exclusion.site}{exclusion.period}")
}

// The tolerance for an end of the interval grows with that end's size.
pub fn expect_same_but_for_rounding(
  after: Analysis,
  before: Analysis,
  effect_tolerance: F64,
  end_tolerance: F64,
) {
  expect after.p_value == before.p_value and after.compared_schedules == before.compared_schedules
  expect after.adjusted_effect.is_near(before.adjusted_effect, effect_tolerance)
  for (end, earlier) in [
    (after.interval.low, before.interval.low),
    (after.interval.high, before.interval.high),
  ] {
    expect end == earlier or end.is_near(earlier, end_tolerance * (1.0 + earlier.abs()))
  }
}

// Calls `draw` with each seed from 0, until every choice is due 200 times. The standard deviation
// of that count is at most 14, and the margin is how far off it may be.
pub fn expect_equally_often<T: Key + Copy, E>(
  choices: [T],
  margin: Int,
  draw: fn(Int) -> T fails E,
) {
  var seen = Map<T, Int>()
  for seed in 0..200 * choices.size { seen.increment(draw(seed)) }

  expect seen.size == choices.size and Set.of(seen.keys()) == Set.of(choices)
  expect seen.all((_, times) => (times - 200).abs() <= margin)
}

// `count` is how many schedules the whole trial has.
pub fn expect_even_draws(plan: Plan, count: Int, margin: Int = 55) {
  design = Design.new(plan)
  schedules = whole_trials(plan)
  expect schedules.size == count
  expect_equally_often(schedules, margin, seed => {
    schedule = design.draw(seed)
    expect schedule.keys() == plan.sites
    schedule.values()
  })
}

// `==` only compares an exposure's fractions, and this lets a test compare its counts.
pub data Counted { control: (Nat, Nat), treated: (Nat, Nat) }

pub fn counts_in(exposures: [Exposure]) -> List<Counted> {
  exposures.map(each => Counted {
    control: (each.control.ways(), each.control.out_of()),
    treated: (each.treated.ways(), each.treated.out_of()),
  })
}
