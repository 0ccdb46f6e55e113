// Decides which periods the estimate covers. That depends on the plan alone, and not on the draw.

import ./clean { clean_under }
import ./exposure { Chance, Exposure, clean_ways, is_exact }
import ./plan { Treatment }
import ./schedules { Schedules }

// What no schedule can give a period. It may well be treated, say, but never for its whole
// lookback.
pub type ExclusionReason = never_clean | never_clean_treated | never_clean_control

pub data Exclusion { site: Text, period: Int, reason: ExclusionReason }

Exclusion is Shown {
  fn text(self) -> Text {
    condition = match @reason {
      :never_clean => ""
      :never_clean_treated => " and treated"
      :never_clean_control => " and on control"
    }

    "period {@period} at {@site} can never be clean{condition}"
  }
}

// A period's exposure chances, rounded for use as weights.
pub data Chances { control: F64, treated: F64 }

pub type Standing = included(Chances) | excluded(ExclusionReason)

pub fn standing_of(exposure: Exposure) -> Standing {
  claim (result is :included(_))
    == (exposure.control.ways().value() > 0 and exposure.treated.ways().value() > 0)
  claim if result is :excluded(reason) {
    reason_for(exposure.control.ways().value() > 0, exposure.treated.ways().value() > 0) == reason
  }

  claim if result is :included(chances) {
    identical(chances.control, exposure.control.to_float())
      and identical(chances.treated, exposure.treated.to_float())
  }

  // to_float may panic, so this is only easy to prove here, where it has just returned.
  claim if result is :included(chances) {
    Exposure { control, treated } = exposure
    is_rounded(chances.control, control.ways().value(), control.out_of().value())
      and is_rounded(chances.treated, treated.ways().value(), treated.out_of().value())
  }

  match (exposure.control.is_zero(), exposure.treated.is_zero()) {
    (true, true) => :excluded(:never_clean)
    (true, false) => :excluded(:never_clean_control)
    (false, true) => :excluded(:never_clean_treated)
    (false, false) => :included(Chances {
      control: exposure.control.to_float(),
      treated: exposure.treated.to_float(),
    })
  }
}

// There has to be at least one schedule.
pub fn by_period(schedules: Schedules, lookback: Int) -> List<Standing> {
  proved require lookback >= 0
  claim result.size == schedules.calendar.periods
  claim are_right(result, schedules.calendar.rows(), lookback)

  exposures = exposure.by_period(schedules, lookback)
  standings = exposures.map(standing_of)
  prove every period, standing in standings {
    is_right(standing, schedules.calendar.rows(), period, lookback)
  } by {
    count_range(schedules.calendar.rows(), row => clean_under(row, period, lookback) == :control)
    count_range(schedules.calendar.rows(), row => clean_under(row, period, lookback) == :treated)
  }

  standings
}

pub fn exclusions(site: Str, standings: [Standing]) -> List<Exclusion> {
  claim every period, standing in standings {
    (standing is :excluded(_)) == result.any(listed => listed.period == period)
  }

  claim every listed in result {
    listed.site == site
      and 0 <= listed.period < standings.size
      and standings[listed.period] is :excluded(reason)
      and listed.reason == reason
  }

  claim every later in 0..result.size {
    every earlier in 0..later { result[earlier].period < result[later].period }
  }

  var listed = List<Exclusion>()
  for period, standing in standings {
    if standing is :excluded(reason) { listed.push(Exclusion { site, period, reason }) }
  }

  listed
}

// Why a period is excluded at a site that has these schedules, or none if it isn't.
pub spec fn reason_to_exclude(rows: [[Treatment]], period: Int, lookback: Int) -> ExclusionReason? {
  reason_for(
    rows.any(row => clean_under(row, period, lookback) == :control),
    rows.any(row => clean_under(row, period, lookback) == :treated),
  )
}

spec fn reason_for(can_be_control: Bool, can_be_treated: Bool) -> ExclusionReason? {
  if can_be_control and can_be_treated { return none }
  if can_be_control { return :never_clean_treated }
  if can_be_treated { :never_clean_control } else { :never_clean }
}

// Whether these are the standings of a site that has these schedules.
pub spec fn are_right(standings: [Standing], rows: [[Treatment]], lookback: Int) -> Bool {
  every period, standing in standings { is_right(standing, rows, period, lookback) }
}

pub spec fn is_right(standing: Standing, rows: [[Treatment]], period: Int, lookback: Int) -> Bool {
  opaque

  claim if result {
    reason_to_exclude(rows, period, lookback)
      == if standing is :excluded(reason) { some(reason) } else { none }
  }

  match standing {
    :excluded(reason) => reason_to_exclude(rows, period, lookback) == reason
    :included(chances) => reason_to_exclude(rows, period, lookback) is none
      and is_rounded(chances.control, clean_ways(rows, :control, period, lookback), rows.size)
      and is_rounded(chances.treated, clean_ways(rows, :treated, period, lookback), rows.size)
  }
}

// Whether the float is what to_float gives for this fraction.
spec fn is_rounded(float: F64, ways: Int, out_of: Int) -> Bool {
  opaque

  any chance: Chance {
    chance.ways().value() == ways
      and chance.out_of().value() == out_of
      and identical(float, chance.to_float())
  }
}
