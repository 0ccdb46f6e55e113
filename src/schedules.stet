// All of the schedules that one site's calendar allows. There can be 2^periods of them, so they're
// counted run by run, and never listed.

import big { Nat }
import ./calendar { Calendar }
import ./counts { ByTreatment }
import ./plan { Treatment }

pub type Schedules {
  calendar: Calendar,
  // The ways to fill the trial's last n periods, beginning with a new run of each treatment.
  endings: ByTreatment,
}

pub fn Schedules.new(calendar: Calendar) -> Schedules {
  var endings = ByTreatment {}

  // A run of either treatment may end the trial.
  for treatment in Treatment.all { endings.of(treatment).push(Nat.from_u64(1)) }

  for left in 1..=calendar.periods {
    first = calendar.periods - left
    for treatment in Treatment.all {
      count = if calendar.may_begin(treatment, first) {
        endings.of(treatment.other()).beside_run(left, calendar.lengths_from(treatment, first))
      } else {
        Nat.zero()
      }

      endings.of(treatment).push(count)
    }
  }

  Schedules { calendar, endings }
}

pub fn Schedules.count(self) -> Nat {
  @endings.control.at(@calendar.periods).add(@endings.treated.at(@calendar.periods))
}
