// The exact chance that a period is clean under each treatment.

import big { Nat }
import ./counts { ByTreatment, minus }
import ./calendar { Calendar }
import ./plan { Treatment }
import ./schedules { Schedules }

// Something happens in `ways` of a site's `out_of` schedules. The fraction isn't reduced, since
// that costs far more than the counting does, so `==` compares the counts.
pub data Chance { ways: Nat, out_of: Nat } where not out_of.is_zero()

pub fn Chance.is_zero(self) -> Bool { @ways.is_zero() }

pub fn Chance.in_lowest_terms(self) -> Chance {
  common = @ways.gcd(@out_of)
  Chance { ways: quotient(@ways, common), out_of: quotient(@out_of, common) }
}

fn quotient(number: Nat, divisor: Nat) -> Nat {
  (number.div_rem(divisor) else panic("a common divisor is never 0")).quotient
}

// Returns the nearest float. That's 0 for a chance below about 1e-324, so test with is_zero.
pub fn Chance.to_float(self) -> F64 {
  @ways.to_integer().divide_to_float(@out_of.to_integer()) else panic("a chance is at most 1")
}

Chance is Shown {
  fn text(self) -> Text {
    reduced = @in_lowest_terms()
    "{reduced.ways}/{reduced.out_of}"
  }
}

// One period's chances of being clean under each treatment. Otherwise it isn't clean.
pub data Exposure { control: Chance, treated: Chance }

// There has to be at least one schedule.
pub fn by_period(schedules: Schedules, lookback: Int) -> List<Exposure> {
  out_of = schedules.count()
  openings = count_openings(schedules.calendar)
  control = count_clean(schedules, openings, :control, lookback)
  treated = count_clean(schedules, openings, :treated, lookback)
  List.filled_by(schedules.calendar.periods, period => Exposure {
    control: Chance { ways: control[period], out_of },
    treated: Chance { ways: treated[period], out_of },
  })
}

// Counts the ways to fill the trial's first n periods so that a run of each treatment may begin
// next.
fn count_openings(calendar: Calendar) -> ByTreatment {
  var openings = ByTreatment {}
  for filled in 0..calendar.periods {
    for next in Treatment.all {
      count = if not calendar.may_begin(next, filled) {
        Nat.zero()
      } else if filled == 0 {
        Nat.from_u64(1)
      } else {
        previous = next.other()
        openings.of(previous).beside_run(filled, calendar.lengths_through(previous, filled - 1))
      }

      openings.of(next).push(count)
    }
  }

  openings
}

// Counts, for each period, the schedules in which it's clean under the treatment.
//
// A run that's longer than the lookback is clean from `lookback` periods after its first until its
// last. So a running count gains the schedules whose run has just become clean, and then loses
// those whose run ends. Each is the ways to fill what's before the run, times those for what's
// after.
fn count_clean(
  schedules: Schedules,
  openings: ByTreatment,
  treatment: Treatment,
  lookback: Int,
) -> List<Nat> {
  calendar = schedules.calendar
  before = openings.of(treatment)
  after = schedules.endings.of(treatment.other())

  var counts = List.filled(calendar.periods, Nat.zero()), count = Nat.zero()
  for period in lookback..calendar.periods {
    first = period - lookback
    arriving = calendar.lengths_from(treatment, first).longer_than(lookback)
    count = count.add(before.at(first).mul(after.beside_run(calendar.periods - first, arriving)))
    counts[period] = count

    end = period + 1
    leaving = calendar.lengths_through(treatment, period).longer_than(lookback)
    count = minus(count, before.beside_run(end, leaving).mul(after.at(calendar.periods - end)))
  }

  counts
}
