// Tells an effect from noise, by comparing the real schedule with others that could have been
// drawn.

import random
import ./comparison { Effects, Interval }
import ./fit { Fit }
import ./levels { Shape }
import ./plan { Plan, Treatment }
import ./problems { EstimateProblem }
import ./readings { Reading, clean_in, used_by }
import ./standing { Exclusion }
import ./trials { Trials }

pub data Analysis {
  // The effect that's left when each site's level and each period's level are allowed for.
  adjusted_effect: F64,
  // The share of the compared schedules whose adjusted effect is at least as far from 0.
  p_value: F64,
  // It holds every effect that the same test doesn't reject, at the confidence that was asked for.
  interval: Interval,
  // This counts the real schedule and any repeats, but none that's inseparable.
  compared_schedules: Int,
  // Whether every schedule was tried, so that the seed made no difference.
  is_exhaustive: Bool,
  excluded: List<Exclusion>,
}

pub type AnalysisProblem = bad_cycle | bad_redraws | bad_confidence | too_many_redraws | inseparable

AnalysisProblem is Shown {
  fn text(self) -> Text {
    match self {
      :bad_cycle => "the cycle has to be at least 1"
      :bad_redraws => "there has to be at least one redraw"
      :bad_confidence => "the confidence has to be from 1 to 99 percent"
      :too_many_redraws => "there are more schedules to compare than a list can hold"
      :inseparable => "this schedule can't tell the effect from the sites' and periods' levels"
    }
  }
}

// `level_count` is how many levels the periods have.
pub type Options { pub readonly level_count: Int, redraws: Int, confidence: Int }
  where level_count >= 1 and redraws >= 1 and 1 <= confidence <= 99

pub fn Options.new(plan: Plan, cycle: Int?, redraws: Int, confidence: Int) -> Options
    fails AnalysisProblem {
  claim succeeds == ((cycle else 1) >= 1 and redraws >= 1 and 1 <= confidence <= 99)
  claim if succeeds { result.level_count == count_levels(plan, cycle) }

  if cycle is some(periods) and periods < 1 { fail :bad_cycle }
  if redraws < 1 { fail :bad_redraws }
  if not (1 <= confidence <= 99) { fail :bad_confidence }
  Options { level_count: count_levels(plan, cycle), redraws, confidence }
}

// With no cycle, or one that outlasts the trial, each period has its own level. So it does in a
// staggered trial, whose later periods are treated more, or a trend would be taken for the effect.
fn count_levels(plan: Plan, cycle: Int?) -> Int {
  match plan.pattern {
    :back_and_forth => min(cycle else plan.periods, plan.periods)
    :staggered => plan.periods
  }
}

// Design.draw gives each lead the stream of its position. Using none of those keeps the redraws
// independent of the real schedule, even if both are made from one seed.
const redraw_stream = -1

// `real` has each site's treatments, in the plan's order.
pub fn analyze(
  plan: Plan,
  trials: Trials,
  real: [List<Treatment>],
  readings: [Reading],
  seed: i128,
  options: Options,
  take excluded: List<Exclusion>,
) -> Analysis fails EstimateProblem | AnalysisProblem {
  claim if succeeds { result.excluded == excluded }
  claim if succeeds {
    effects_of(plan, real, readings, options.level_count) returns _
      and effects_of(plan, real, readings, options.level_count) returns some(own)
      and identical(result.adjusted_effect, own.on_outcomes.value)
  }

  if readings.is_empty() { fail :all_excluded }

  own = effects_of(plan, real, readings, options.level_count) else fail :inseparable

  all = trials.count_up_to(options.redraws)
  others = all else options.redraws
  if others >= Size.max_items() { fail :too_many_redraws }

  // A list of all the schedules has the real one already.
  var compared: List<Effects> = if all is none { [own] } else { [] }
  var rng = random.stream(seed, redraw_stream)
  for number in 0..others {
    rows = if all is none { trials.draw(edit rng) } else { trials.numbered(number) }
    if effects_of(plan, rows, readings, options.level_count) is some(effects) {
      compared.push(effects)
    }
  }

  Analysis {
    adjusted_effect: own.on_outcomes.value,
    p_value: comparison.p_value(own.on_outcomes, compared),
    interval: comparison.interval(own.on_outcomes, compared, options.confidence),
    compared_schedules: compared.size,
    is_exhaustive: all is not none,
    excluded,
  }
}

// Returns none if the schedule is inseparable. The p-value is only fair if the real schedule and
// the others are treated alike, so they all come through here.
pub fn effects_of(
  plan: Plan,
  rows: [List<Treatment>],
  readings: [Reading],
  level_count: Int,
) -> Effects? fails EstimateProblem {
  used = used_by(rows, readings, plan.lookback, level_count)
  fitted = try Fit.new(Shape { sites: rows.size, levels: level_count }, used.cells, used.treatments)
  Effects { on_outcomes: fitted.effect_on(used.outcomes), on_shares: fitted.effect_on(used.shares) }
}

pub proof fn only_clean_readings_count(
  plan: Plan,
  rows: [List<Treatment>],
  one: [Reading],
  other: [Reading],
  level_count: Int,
) {
  require plan.lookback >= 0, level_count >= 1
  require identical(clean_in(rows, one, plan.lookback), clean_in(rows, other, plan.lookback))
  claim if effects_of(plan, rows, one, level_count) returns first {
    if effects_of(plan, rows, other, level_count) returns second { identical(first, second) }
  }

  prove if used_by(rows, one, plan.lookback, level_count) returns first {
    if used_by(rows, other, plan.lookback, level_count) returns second { identical(first, second) }
  }
}
