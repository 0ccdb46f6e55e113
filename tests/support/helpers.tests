// Helpers that several files of tests share, for making up a trial and for checking its answers.

import big { Nat }
import switchback { Design, Exposure, Outcome, Schedule, Treatment }

// Reads a site's treatments from text such as "..##.", where # is a treated period.
pub fn row(text: Str) -> List<Treatment> {
  text.bytes.map(mark => if mark == '#' { Treatment.treated } else { Treatment.control })
}

pub fn schedule_of(design: Design, rows: [Str]) -> Schedule {
  Map.of_pairs(List.filled_by(rows.size, at => (design.plan.sites[at], row(rows[at]))))
}

pub fn outcomes_from(site: Str, first: Int, values: [F64]) -> List<Outcome> {
  List.filled_by(values.size, at => Outcome { site, period: first + at, value: values[at] })
}

pub fn without(outcomes: [Outcome], site: Str, period: Int) -> List<Outcome> {
  outcomes.filter(outcome => outcome.site != site or outcome.period != period)
}

// `==` only compares an exposure's fractions, and this lets a test compare its counts.
pub data Counted { control: (Nat, Nat), treated: (Nat, Nat) }

pub fn counts_in(exposures: [Exposure]) -> List<Counted> {
  exposures.map(each => Counted {
    control: (each.control.ways(), each.control.out_of()),
    treated: (each.treated.ways(), each.treated.out_of()),
  })
}
