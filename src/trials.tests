import random
import ./blackouts { Blackouts }
import ./model { allowed_rows }
import ./plan { Blackout, Plan, RunLimits }

// The sites have 4, 2 and 4 schedules.
const three_sites = Plan {
  sites: ["a", "b", "c"],
  periods: 3,
  pattern: :back_and_forth,
  lookback: 0,
  blackouts: [Blackout { first: 0, last: 0, site: "b" }],
  treated_runs: RunLimits { shortest: 2 },
}

fn trials_of(plan: Plan) -> Trials {
  Trials.new(["b", "a"].map(site => Calendar.new(plan, Blackouts.new(plan), [site])), [1, 0, 1])
}

fn model_trials() -> Set<List<List<Treatment>>> {
  var trials = Set<List<List<Treatment>>>()
  for a in allowed_rows(three_sites, "a") {
    for b in allowed_rows(three_sites, "b") {
      for c in allowed_rows(three_sites, "c") { trials.add([a, b, c]) }
    }
  }

  trials
}

test "the schedules are counted up to a limit, and including it" {
  trials = trials_of(three_sites)
  expect trials.count_up_to(32) == 32 and trials.count_up_to(31) is none
}

test "a count that outgrows an Int is above any limit" {
  plan = Plan { ..three_sites, periods: each(22, 63, 64, 200), treated_runs: RunLimits {} }
  expect trials_of(plan).count_up_to(Int.max_value()) is none
}

test "the numbers give each of the model's schedules once" {
  trials = trials_of(three_sites)
  expect Set.of(List.filled_by(32, number => trials.numbered(number))) == model_trials()
}

test "each of the model's schedules is drawn as often" {
  trials = trials_of(three_sites)
  var rng = random.new(1), seen = Map<List<List<Treatment>>, Int>()
  for _ in 0..6400 { seen.increment(trials.draw(edit rng)) }

  // Each is expected 200 times, with a standard deviation of 14.
  expect Set.of(seen.keys()) == model_trials() and seen.all((_, count) => 145 <= count <= 255)
}
