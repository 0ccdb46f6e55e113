// Compares exact chances in trials that have too many schedules to list. The package counts run by
// run, so this model counts period by period, and calls none of the package's code.

import big { Nat }
import switchback { Blackout, Design, Pattern, Plan, RunLimits, Treatment }
import ./support/helpers { Counted, counts_in }
import ./support/model { allowed_rows, is_allowed_step, limits_of }
import ./support/small_plans { SmallPlan }

// The run that a partly filled schedule ends with.
data OpenRun { treatment: Treatment, length: Int }

// Counts the site's schedules whose every period passes a further test.
fn count_where(plan: Plan, site: Str, may_have: fn(Int, Treatment) -> Bool) -> Nat {
  var ways = Map.of_pairs([(OpenRun { treatment: :control, length: 0 }, Nat.from_u64(1))])
  for period in 0..plan.periods {
    var next = Map<OpenRun, Nat>()
    for run, count in ways {
      for now in Treatment.all {
        if not may_have(period, now) { continue }
        if not is_allowed_step(plan, site, period, run.treatment, now) { continue }
        edit total = next.get_or_insert(extended(plan, run, now) else continue, Nat.zero())
        total = total.add(count)
      }
    }

    ways = next
  }

  var total = Nat.zero()
  for run, count in ways {
    if run.length >= limits_of(plan, run.treatment).shortest { total = total.add(count) }
  }

  total
}

// Returns none if one more period of this treatment would break a run limit.
fn extended(plan: Plan, run: OpenRun, now: Treatment) -> OpenRun? {
  limits = limits_of(plan, run.treatment)
  if now != run.treatment {
    if 0 < run.length < limits.shortest { return none }
    return OpenRun { treatment: now, length: 1 }
  }

  // With no upper limit, all the runs that are long enough are alike.
  longest = limits.longest
    else return OpenRun { ..run, length: min(run.length + 1, limits.shortest) }
  if run.length == longest { none } else { OpenRun { ..run, length: run.length + 1 } }
}

fn count_clean(plan: Plan, period: Int, treatment: Treatment) -> Nat {
  if period < plan.lookback { return Nat.zero() }
  count_where(plan, "north", (at, now) => {
    now == treatment or not (period - plan.lookback <= at <= period)
  })
}

// Returns how many schedules there are.
fn expect_model_chances(plan: Plan) -> Nat {
  out_of = count_where(plan, "north", (_, _) => true)
  expected = List.filled_by(plan.periods, period => Counted {
    control: (count_clean(plan, period, :control), out_of),
    treated: (count_clean(plan, period, :treated), out_of),
  })

  expect Design.new(plan).exposures("north") is some(found) and counts_in(found) == expected
  out_of
}

fn long_plan(periods: Int, pattern: Pattern, lookback: Int) -> Plan {
  Plan {
    sites: ["south", "north"],
    periods,
    pattern,
    lookback,
    blackouts: [
      Blackout { first: 10, last: 13, site: "north" },
      Blackout { first: 12, last: 17, kind: :no_switching },
      Blackout { first: 20, last: 21, site: "south" },
      Blackout { first: 40, last: 44, kind: :no_switching, site: "north" },
    ],
  }
}

test "the two models count alike" (small: SmallPlan) {
  plan = small.plan()
  expect count_where(plan, "north", (_, _) => true).to_u64()
    == u64(allowed_rows(plan, "north").size)
}

test "chances are exact when the counts outgrow a machine word" {
  set_time_limit(120s)
  plan = Plan {
    ..long_plan(120, :back_and_forth, each(0, 3)),
    treated_runs: RunLimits { shortest: 2, longest: 6 },
  }

  expect expect_model_chances(plan).bit_length() > 64
}

test "chances are exact with long runs and a long lookback" {
  set_time_limit(120s)
  _ = expect_model_chances(Plan {
    ..long_plan(60, each(Pattern.all), each(5, 11)),
    treated_runs: RunLimits { shortest: 7 },
    control_runs: RunLimits { shortest: 10, longest: 25 },
  })
}
