// Decides which periods the estimate covers. That depends on the plan alone, and not on the draw.

import ./exposure { Exposure }

// What no schedule can give a period. It may well be treated, say, but never for its whole
// lookback.
pub type ExclusionReason = never_clean | never_clean_treated | never_clean_control

pub data Exclusion { site: Text, period: Int, reason: ExclusionReason }

Exclusion is Shown {
  fn text(self) -> Text {
    condition = match @reason {
      :never_clean => ""
      :never_clean_treated => " and treated"
      :never_clean_control => " and on control"
    }

    "period {@period} at {@site} can never be clean{condition}"
  }
}

// A period's exposure chances, rounded for use as weights.
pub data Chances { control: F64, treated: F64 }

pub type Standing = included(Chances) | excluded(ExclusionReason)

pub fn standing_of(exposure: Exposure) -> Standing {
  claim (result is :included(_))
    == (exposure.control.ways.value() > 0 and exposure.treated.ways.value() > 0)

  match (exposure.control.is_zero(), exposure.treated.is_zero()) {
    (true, true) => :excluded(:never_clean)
    (true, false) => :excluded(:never_clean_control)
    (false, true) => :excluded(:never_clean_treated)
    (false, false) => :included(Chances {
      control: exposure.control.to_float(),
      treated: exposure.treated.to_float(),
    })
  }
}

pub fn exclusions(site: Str, standings: [Standing]) -> List<Exclusion> {
  claim every period, standing in standings {
    (standing is :excluded(_)) == result.any(listed => listed.period == period)
  }

  var listed = List<Exclusion>()
  for period, standing in standings {
    if standing is :excluded(reason) { listed.push(Exclusion { site, period, reason }) }
  }

  listed
}
