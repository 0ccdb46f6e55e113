import random
import ./plan { Blackout, Plan, RunLimits }
import ../tests/support/helpers { expect_equally_often }
import ../tests/support/model { whole_trials }

// The sites have 4, 2 and 4 schedules.
const three_sites = Plan {
  sites: ["a", "b", "c"],
  periods: 3,
  pattern: :back_and_forth,
  lookback: 0,
  blackouts: [Blackout { first: 0, last: 0, site: "b" }],
  treated_runs: RunLimits { shortest: 2 },
}

// Linking a and c leaves 4 * 2 of the 32.
fn with_count(is_linked: Bool) -> (Plan, Int) {
  if is_linked { (Plan { ..three_sites, links: [["c", "a"]] }, 8) } else { (three_sites, 32) }
}

test "the schedules are counted up to a limit, and including it" {
  (plan, count) = with_count(each(false, true))
  grouping = Grouping.new(plan)
  trials = Trials.new(grouping)
  expect trials.count_up_to(count) == count and trials.count_up_to(count - 1) is none
}

test "a count that outgrows an Int is above any limit" {
  plan = Plan { ..three_sites, periods: each(22, 63, 64, 200), treated_runs: RunLimits {} }
  expect Trials.new(Grouping.new(plan)).count_up_to(Int.max_value()) is none
}

test "the numbers give each of the model's schedules once" {
  (plan, count) = with_count(each(false, true))
  grouping = Grouping.new(plan)
  trials = Trials.new(grouping)
  expect Set.of(List.filled_by(count, number => trials.numbered(number)))
    == Set.of(whole_trials(plan))
}

test "each of the model's schedules is drawn as often" {
  (plan, _) = with_count(each(false, true))
  grouping = Grouping.new(plan)
  trials = Trials.new(grouping)
  var rng = random.new(1)
  expect_equally_often(whole_trials(plan), margin: 55, _ => trials.draw(edit rng))
}
