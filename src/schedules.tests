import random
import ./blackouts { Blackouts }
import ./plan { Blackout, Plan, RunLimits }
import ../tests/support/model { allowed_rows }
import ../tests/support/small_plans { SmallPlan }

fn open_plan(periods: Int) -> Plan {
  Plan { sites: ["north"], periods, pattern: :back_and_forth, lookback: 0 }
}

fn schedules_of(plan: Plan) -> Schedules {
  Schedules.new(Calendar.new(plan, Blackouts.new(plan), ["north"]))
}

test "the count is the model's" (small: SmallPlan) {
  plan = small.plan()
  expect schedules_of(plan).count() == Nat.from_u64(u64(allowed_rows(plan, "north").size))
}

test "a count can outgrow any machine word" {
  expect schedules_of(open_plan(200)).count() == Nat.from_u64(2).pow(200)
}

test "a staggered site can start in any period, or never" {
  expect schedules_of(Plan { ..open_plan(200), pattern: :staggered }).count() == Nat.from_u64(201)
}

test "a blackout that outlasts the longest control run leaves no schedule" {
  plan = Plan {
    ..open_plan(10),
    blackouts: [Blackout { first: 2, last: 5 }],
    control_runs: RunLimits { longest: 3 },
  }

  expect schedules_of(plan).count().is_zero()
}

test "run limits may be far longer than the trial" {
  huge = Int.max_value()
  plan = Plan {
    ..open_plan(5),
    treated_runs: RunLimits { shortest: huge },
    control_runs: RunLimits { longest: huge },
  }

  expect schedules_of(plan).count() == Nat.from_u64(1)
}

test "the ranks give each of the model's schedules exactly once" (small: SmallPlan) {
  plan = small.plan()
  schedules = schedules_of(plan)
  allowed = allowed_rows(plan, "north")
  ranked = List.filled_by(allowed.size, rank => schedules.with_rank(Nat.from_u64(u64(rank))))
  expect Set.of(ranked) == Set.of(allowed)
}

test "each third of the ranks is drawn as often, whether they take one word or several" {
  third = Nat.from_u64(1).shl(each(0, 62, 63, 200))
  var rng = random.new(1), hits = [0; 3]
  for _ in 0..3000 {
    division = below(third.mul(Nat.from_u64(3)), edit rng).div_rem(third) else panic("third is 0")
    hits[Int(division.quotient.to_u64() else panic("the rank is too large"))] += 1
  }

  // That's about four standard deviations.
  expect hits.all(count => 900 <= count <= 1100)
}

test "sites that switch together have just the schedules that each of them could have" (
  small: SmallPlan,
) {
  plan = small.plan()
  schedules = Schedules.new(Calendar.new(plan, Blackouts.new(plan), plan.sites))
  south = Set.of(allowed_rows(plan, "south"))
  shared = allowed_rows(plan, "north").filter(row => south.has(row))

  expect schedules.count() == Nat.from_u64(u64(shared.size))
  ranked = List.filled_by(shared.size, rank => schedules.with_rank(Nat.from_u64(u64(rank))))
  expect Set.of(ranked) == Set.of(shared)
}
