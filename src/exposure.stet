// The exact chance that a period is clean under each treatment.

part proofs/exposure

import big { Nat }
import ./clean { clean_under }
import ./counts { ByTreatment, Counts, minus }
import ./calendar { Calendar }
import ./plan { Treatment }
import ./rows { all_rows, count_by_cases, count_by_parts, is_steady, one_row_is_steady }
import ./schedules {
  Schedules, count_by_first_run, count_endings, count_long_endings, is_ending, is_long_ending,
}

// Something happens in `ways` of a site's `out_of` schedules. The fraction isn't reduced, since
// that costs far more than the counting does.
pub type Chance { ways: Nat, out_of: Nat } where not out_of.is_zero()

// Sites can have the same chance out of different numbers of schedules.
Chance is Equal {
  fn equals(self, other: Chance) -> Bool { @ways.mul(other.out_of) == other.ways.mul(@out_of) }
}

pub fn Chance.ways(self) -> read Nat { @ways }

pub fn Chance.out_of(self) -> read Nat { @out_of }

pub fn Chance.is_zero(self) -> Bool { @ways.is_zero() }

pub fn Chance.in_lowest_terms(self) -> Chance {
  common = @ways.gcd(@out_of)
  Chance { ways: quotient(@ways, common), out_of: quotient(@out_of, common) }
}

fn quotient(number: Nat, divisor: Nat) -> Nat {
  (number.div_rem(divisor) else panic("a common divisor is never 0")).quotient
}

// Returns the nearest float. That's 0 for a chance below about 1e-324, so test with is_zero.
pub fn Chance.to_float(self) -> F64 {
  @ways.to_integer().divide_to_float(@out_of.to_integer()) else panic("a chance is at most 1")
}

Chance is Shown {
  fn text(self) -> Text {
    reduced = @in_lowest_terms()
    "{reduced.ways}/{reduced.out_of}"
  }
}

// One period's chances of being clean under each treatment. Otherwise it isn't clean.
pub data Exposure { control: Chance, treated: Chance }

// There has to be at least one schedule.
pub fn by_period(schedules: Schedules, lookback: Int) -> List<Exposure> {
  proved require lookback >= 0
  claim result.size == schedules.calendar.periods
  claim every period, exposure in result {
    is_exact(exposure, schedules.calendar.rows(), period, lookback)
  }

  out_of = schedules.count()
  openings = count_openings(schedules.calendar)
  control = count_clean(schedules, openings, :control, lookback)
  treated = count_clean(schedules, openings, :treated, lookback)
  List.filled_by(schedules.calendar.periods, period => Exposure {
    control: Chance { ways: control[period], out_of },
    treated: Chance { ways: treated[period], out_of },
  })
}

// Counts the ways to fill the trial's first n periods so that a run of each treatment may begin
// next.
fn count_openings(calendar: Calendar) -> ByTreatment {
  claim holds_openings(calendar, result.control, :control, calendar.periods)
  claim holds_openings(calendar, result.treated, :treated, calendar.periods)

  var openings = ByTreatment {}
  for filled in 0..calendar.periods {
    // Each count is a sum of the other treatment's earlier ones, so the two are proved together.
    invariant holds_openings(calendar, openings.control, :control, filled)
      and holds_openings(calendar, openings.treated, :treated, filled)

    for at, next in Treatment.all {
      invariant holds_openings(calendar, openings.control, :control, filled + Int(at > 0))
      invariant holds_openings(calendar, openings.treated, :treated, filled + Int(at > 1))

      count = if not calendar.may_begin(next, filled) {
        Nat.zero()
      } else if filled == 0 {
        Nat.from_u64(1)
      } else {
        previous = next.other()
        proof count_by_last_run(calendar, openings.of(previous), previous, filled, 1)
        openings.of(previous).beside_run(filled, calendar.lengths_through(previous, filled - 1))
      }

      openings.of(next).push(count)
    }
  }

  openings
}

// Counts, for each period, the schedules in which it's clean under the treatment.
//
// A run that's longer than the lookback is clean from `lookback` periods after its first until its
// last. So a running count gains the schedules whose run has just become clean, and then loses
// those whose run ends. Each is the ways to fill what's before the run, times those for what's
// after.
fn count_clean(
  schedules: Schedules,
  openings: ByTreatment,
  treatment: Treatment,
  lookback: Int,
) -> List<Nat> {
  proved require lookback >= 0
  proved require holds_openings(
    schedules.calendar,
    openings.of(treatment),
    treatment,
    schedules.calendar.periods,
  )
  claim result.size == schedules.calendar.periods
  claim every period, count in result {
    count.value() == clean_ways(schedules.calendar.rows(), treatment, period, lookback)
  }

  calendar = schedules.calendar
  before = openings.of(treatment)
  after = schedules.endings.of(treatment.other())

  var counts = List.filled(calendar.periods, Nat.zero()), count = Nat.zero()
  prove every period in 0..lookback {
    clean_ways(calendar.rows(), treatment, period, lookback) == 0
  }

  prove clean_ways(calendar.rows(), treatment, lookback, lookback + 1) == 0
  for period in lookback..calendar.periods {
    invariant every at, done in counts {
      done.value()
        == if at < period { clean_ways(calendar.rows(), treatment, at, lookback) } else { 0 }
    }

    // What's carried over are the schedules whose run was already clean in the period before.
    invariant count.value() == clean_ways(calendar.rows(), treatment, period, lookback + 1)

    first = period - lookback
    arriving = calendar.lengths_from(treatment, first).longer_than(lookback)
    proof count_by_first_run(calendar, after, treatment, calendar.periods - first, lookback + 1)
    proof add_arrivals(calendar, treatment, period, lookback)
    count = count.add(before.at(first).mul(after.beside_run(calendar.periods - first, arriving)))
    prove count.value() == clean_ways(calendar.rows(), treatment, period, lookback)
    counts[period] = count

    end = period + 1
    leaving = calendar.lengths_through(treatment, period).longer_than(lookback)
    proof count_by_last_run(calendar, before, treatment, end, lookback + 1)
    proof remove_departures(calendar, treatment, period, lookback)
    count = minus(count, before.beside_run(end, leaving).mul(after.at(calendar.periods - end)))
  }

  counts
}

// Whether each chance is the share of these rows in which the period is clean under that treatment.
pub spec fn is_exact(exposure: Exposure, rows: [[Treatment]], period: Int, lookback: Int) -> Bool {
  exposure.control.ways.value() == clean_ways(rows, :control, period, lookback)
    and exposure.treated.ways.value() == clean_ways(rows, :treated, period, lookback)
    and exposure.control.out_of.value() == rows.size
    and exposure.treated.out_of.value() == rows.size
}

pub spec fn clean_ways(
  rows: [[Treatment]],
  treatment: Treatment,
  period: Int,
  lookback: Int,
) -> Int {
  rows.count(row => clean_under(row, period, lookback) == treatment)
}
