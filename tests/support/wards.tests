// A worked staggered trial at three wards, whose waits have very different levels and a trend.

import switchback { Design, Outcome, Plan, Schedule }
import ./helpers { outcomes_from, schedule_of }

pub fn wards() -> Design {
  Design.new(Plan { sites: ["a", "b", "c"], periods: 6, pattern: :staggered, lookback: 1 })
}

pub fn starts() -> Schedule { schedule_of(wards(), [".#####", "...###", ".....#"]) }

pub fn waits() -> List<Outcome> {
  outcomes_from("a", 1, [101.0, 99.0, 112.0, 118.0, 131.0])
    + outcomes_from("b", 1, [309.0, 322.0, 320.0, 321.0, 328.0])
    + outcomes_from("c", 1, [911.0, 918.0, 931.0, 942.0, 939.0])
}
