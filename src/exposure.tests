import ./blackouts { Blackouts }
import ./plan { Blackout, Plan, RunLimits }
import ../tests/support/helpers { counts_in }
import ../tests/support/model { allowed_rows, is_clean }
import ../tests/support/small_plans { SmallPlan }

fn exposures_of(plan: Plan) -> List<Exposure> {
  by_period(Schedules.new(Calendar.new(plan, Blackouts.new(plan), ["north"])), plan.lookback)
}

fn chance(ways: Int, out_of: Int) -> Chance {
  Chance { ways: Nat.from_u64(u64(ways)), out_of: Nat.from_u64(u64(out_of)) }
}

fn expect_model_chances(plan: Plan) {
  rows = allowed_rows(plan, "north")
  if rows.is_empty() { return }

  expected = List.filled_by(plan.periods, period => Exposure {
    control: chance(rows.count(row => is_clean(row, period, plan.lookback, :control)), rows.size),
    treated: chance(rows.count(row => is_clean(row, period, plan.lookback, :treated)), rows.size),
  })

  expect counts_in(exposures_of(plan)) == counts_in(expected)
}

test "each chance is the share of the model's schedules" (small: SmallPlan) {
  expect_model_chances(small.plan())
}

// Generated plans are often too tight to allow many schedules, and these aren't.
test "the chances are the model's wherever a blackout falls" {
  first = each(0..8)
  expect_model_chances(Plan {
    sites: ["north"],
    periods: 9,
    pattern: each(:back_and_forth, :staggered),
    lookback: each(0..3),
    blackouts: [Blackout { first, last: first + 1, kind: each(:no_treatment, :no_switching) }],
    treated_runs: each(RunLimits {}, RunLimits { shortest: 2, longest: 3 }),
    control_runs: each(RunLimits { shortest: 2 }, RunLimits { longest: 4 }),
  })
}

test "with no rules, a period is clean when lookback + 1 fair coins agree" {
  exposures =
    exposures_of(Plan { sites: ["north"], periods: 300, pattern: :back_and_forth, lookback: 2 })
  expect exposures[..2].all(early => early.control.is_zero() and early.treated.is_zero())
  expect exposures[2..].all(later => later.control == later.treated and "{later.treated}" == "1/8")
}

test "a chance that's too small for a float still isn't zero" {
  exposures =
    exposures_of(Plan { sites: ["north"], periods: 1200, pattern: :back_and_forth, lookback: 1199 })
  expect not exposures[1199].treated.is_zero() and exposures[1199].treated.to_float() == 0.0
}

test "a chance prints in lowest terms" {
  expect "{chance(6, 16)} {chance(0, 5)} {chance(5, 5)}" == "3/8 0/1 1/1"
  expect chance(6, 16).to_float() == 0.375
}

// These are so few that two fractions are often equal.
type Few = Int where 0 <= it <= 4

fn scaled_by(chance: Chance, scale: Nat) -> Chance {
  Chance { ways: chance.ways.mul(scale), out_of: chance.out_of.mul(scale) }
}

test "two chances are equal just if they print alike, whatever their counts" (a: Few, b: Few) {
  one = scaled_by(chance(a, a + b + 1), Nat.from_u64(3).pow(each(0, 2000)))
  other = chance(each(0..=6), each(6, 12))
  expect (one == other) == ("{one}" == "{other}")
}

test "chances that round to the same float can still differ" {
  huge = Nat.from_u64(3).pow(2000)
  tiny = Chance { ways: Nat.from_u64(1), out_of: huge }
  expect tiny.to_float() == 0.0 and tiny != Chance { ways: Nat.zero(), out_of: huge }
}

// The proofs take to_float as it is. Dividing two exact floats also rounds only once.
test "a chance's float is the nearest, however large its counts are" (ways: u32, others: u32) {
  out_of = Int(ways) + Int(others) + 1
  scaled = scaled_by(chance(ways, out_of), Nat.from_u64(3).pow(each(0, 40, 2000)))
  expect scaled.to_float() == F64(ways) / F64(out_of)
}
