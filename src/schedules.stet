// All of the schedules that one site's calendar allows. There can be 2^periods of them, so they're
// counted run by run, and never listed.

part proofs/schedules

import big { Nat }
import random { Rng }
import ./calendar { Calendar, first_of_run }
import ./counts { ByTreatment, Counts }
import ./plan { Treatment }
import ./rows { all_rows, count_by_cases, count_by_parts, is_steady, one_row_is_steady }

pub type Schedules {
  pub readonly calendar: Calendar,
  // The ways to fill the trial's last n periods, beginning with a new run of each treatment.
  pub readonly endings: ByTreatment,
}
  claim holds_endings(@calendar, @endings.control, :control, @calendar.periods + 1)
  claim holds_endings(@calendar, @endings.treated, :treated, @calendar.periods + 1)

pub fn Schedules.new(calendar: Calendar) -> Schedules {
  claim result.calendar == calendar

  var endings = ByTreatment {}

  // A run of either treatment may end the trial.
  for treatment in Treatment.all { endings.of(treatment).push(Nat.from_u64(1)) }

  for left in 1..=calendar.periods {
    first = calendar.periods - left
    for at, treatment in Treatment.all {
      invariant holds_endings(calendar, endings.control, :control, left + Int(at > 0))
      invariant holds_endings(calendar, endings.treated, :treated, left + Int(at > 1))

      proof count_by_first_run(calendar, endings.of(treatment.other()), treatment, left, 1)
      count = if calendar.may_begin(treatment, first) {
        endings.of(treatment.other()).beside_run(left, calendar.lengths_from(treatment, first))
      } else {
        Nat.zero()
      }

      endings.of(treatment).push(count)
    }
  }

  Schedules { calendar, endings }
}

pub fn Schedules.count(self) -> Nat {
  claim result.value() == @calendar.rows().size by { count_by_first_treatment(@calendar) }

  @endings.control.at(@calendar.periods).add(@endings.treated.at(@calendar.periods))
}

// Returns one of the schedules, each equally likely. There has to be at least one.
pub fn Schedules.draw(self, edit rng: Rng) -> List<Treatment> {
  claim result.size == @calendar.periods and @calendar.allows(0, result)

  @with_rank(below(@count(), edit rng))
}

// Each rank from 0 to count() - 1 gives a different schedule.
pub fn Schedules.with_rank(self, rank: Nat) -> List<Treatment> {
  proved require rank.value() < @calendar.rows().size
  claim result.size == @calendar.periods and @calendar.allows(0, result)

  // The schedule tells which rank gave it, so no two ranks give the same one.
  claim @rank_of(result) == rank.value()

  proof count_by_first_treatment(@calendar)
  var left = @calendar.periods, treatment = Treatment.control, rest = rank
  if rank.checked_sub(@endings.control.at(left)) is some(past_control) {
    treatment = :treated
    rest = past_control
  }

  var treatments = List<Treatment>()
  while left > 0 {
    invariant left >= 0 and treatments.size == @calendar.periods - left

    // What's been filled is made of whole, allowed runs, and `rest` ranks the ways to finish it.
    invariant @calendar.allows(0, treatments) and treatments.last() != treatment
    invariant rest.value() < count_endings(@calendar, treatment, left)
    invariant rank.value()
      == rest.value()
        + if treatments.is_empty() { @first_rank(treatment) } else { @rank_of(treatments) }
    decreases left

    spec before = treatments
    proof count_by_first_run(@calendar, @endings.of(treatment.other()), treatment, left, 1)
    lengths = @calendar.lengths_from(treatment, treatments.size)
    (left, rest) = @endings.of(treatment.other()).locate(left, lengths, rest)
    treatments.grow_to(@calendar.periods - left, treatment)
    proof add_run(self, before, treatments, treatment)
    treatment = treatment.other()
  }

  treatments
}

// Draws again until the number fits, since taking a remainder would favor the low ones.
fn below(limit: Nat, edit rng: Rng) -> Nat {
  require not limit.is_zero()
  claim result.value() < limit.value()

  loop {
    limbs = List.filled_by(limit.limbs.size, _ => rng.next())
    number = Nat.from_limbs(limbs).low_bits(limit.bit_length())
    if number.compare(limit) < 0 { return number }
  }
}
