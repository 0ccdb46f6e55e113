import system { FakeStdout }

test "both patterns find the 20 seconds that the policy saves" {
  design = Design.new(plan_for(each(Pattern.all)))
  schedule = design.draw(7)
  expect (design.estimate(schedule, simulate_waits(schedule)).effect + 20.0).abs() < 2.0
}

test "the demo lists the airport's blackout as excluded" {
  var stdout = FakeStdout.new()
  with Console = edit stdout { run_trial(:back_and_forth) }
  expect stdout.out.contains("Excluded at airport: [0, 8, 9, 10, 11, 12]\n")
}

test "the demo says how sure it is of the effect" {
  var stdout = FakeStdout.new()
  with Console = edit stdout { run_trial(:staggered) }
  expect stdout.out.contains("Adjusted effect: -21.6 s (95%: -24.0 to -18.6).\n")
  expect stdout.out.contains("The p-value is 0.001, among 997 schedules.\n")
}

test "the demo's back-and-forth trial uses its cycle" {
  var stdout = FakeStdout.new()
  with Console = edit stdout { run_trial(:back_and_forth) }
  expect stdout.out.contains("Adjusted effect: -20.0 s (95%: -21.2 to -18.9).\n")
  expect stdout.out.contains("The p-value is 0.001, among 1000 schedules.\n")
}
