// Which refusal a user reads when several things are wrong at once.

import switchback { Design, Plan }
import ./support/helpers { outcomes_from, schedule_of }

fn refusal<T, E: Shown>(call: fn() -> T fails E) -> Text {
  _ = call() catch problem { return "{problem}" }
  panic("the call wasn't refused")
}

test "a plan is refused for its sites, then its periods, and then its lookback" {
  var plan = Plan { sites: [], periods: 0, pattern: :back_and_forth, lookback: -1 }
  expect refusal(() => Design.new(plan)) == "the plan has no sites"
  plan.sites = ["a"]
  expect refusal(() => Design.new(plan)) == "the plan needs at least one period"
  plan.periods = 1
  expect refusal(() => Design.new(plan)) == "the lookback can't be negative"

  // A lookback that excludes every period is only refused later.
  plan.lookback = 1
  design = Design.new(plan)
  schedule = schedule_of(design, ["."])
  message = "no period could ever be clean under both treatments"
  expect refusal(() => design.estimate(schedule, [])) == message
  expect refusal(() => design.analyze(schedule, [], 1)) == message
}

test "an analysis is refused for its options, then its schedule, and then its outcomes" {
  design = Design.new(Plan { sites: ["a"], periods: 4, pattern: :back_and_forth, lookback: 1 })
  short = schedule_of(design, ["..#"])
  one = outcomes_from("a", 0, [1.0])
  two = one + one
  expect refusal(() => design.analyze(short, two, 1, cycle: 0, redraws: 0, confidence: 0))
    == "the cycle has to be at least 1"
  expect refusal(() => design.analyze(short, two, 1, cycle: 1, redraws: 0, confidence: 0))
    == "there has to be at least one redraw"
  expect refusal(() => design.analyze(short, two, 1, cycle: 1, redraws: 999, confidence: 0))
    == "the confidence has to be from 1 to 99 percent"
  expect refusal(() => design.analyze(short, two, 1, cycle: 1, redraws: 999, confidence: 95))
    == "the plan doesn't allow the schedule for a: it doesn't have one treatment for each period"

  steady = schedule_of(design, ["...."])
  complete = outcomes_from("a", 0, [1.0; 4])
  expect refusal(() => design.analyze(steady, two, 1, cycle: 1)) == "period 0 at a has two outcomes"
  expect refusal(() => design.analyze(steady, one, 1, cycle: 1))
    == "period 1 at a is included, but has no outcome"
  expect refusal(() => design.analyze(steady, complete, 1, cycle: 1))
    == "this schedule can't tell the effect from the sites' and periods' levels"
  expect refusal(() => design.estimate(steady, complete))
    == "this schedule doesn't have clean periods to compare for both treatments"
}

test "a broken link names the first of its sites that differs, even if another differs sooner" {
  design = Design.new(Plan {
    sites: ["a", "b", "c"],
    periods: 4,
    pattern: :back_and_forth,
    lookback: 0,
    links: [["c", "b", "a"]],
  })

  schedule = schedule_of(design, ["#...", "..##", "...."])
  message = "c and b are linked, but differ in period 2"
  expect refusal(() => design.check(schedule)) == message
  expect refusal(() => design.estimate(schedule, [])) == message
  expect refusal(() => design.analyze(schedule, [], 1)) == message
}
