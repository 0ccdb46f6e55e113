// Gathers what an analysis reads of the included periods, and picks out those that a schedule uses.

import ./clean
import ./levels { Cell }
import ./plan { Treatment }
import ./problems { EstimateProblem }
import ./standing { Chances, Standing }

// One included period, at the site with this position in the plan.
pub data Reading {
  site: Int,
  period: Int,
  chances: Chances,
  outcome: F64,
  // The share of the period and its lookback that was really treated.
  share: F64,
}

// Every included period needs an outcome, clean or not, since another schedule may use it.
pub fn at_site(
  name: Str,
  site: Int,
  standings: [Standing],
  shares: [F64],
  outcomes: [F64?],
) -> List<Reading> fails EstimateProblem {
  require shares.size == standings.size, outcomes.size == standings.size
  claim succeeds == every period, standing in standings {
    if standing is :included(_) { outcomes[period] is some(outcome) and outcome.is_finite() }
  }

  claim if succeeds {
    identical(result, readings_of(site, standings, shares, outcomes))
  }

  var readings = List<Reading>()
  for period, standing in standings {
    :included(chances) = standing else continue
    outcome = outcomes[period] else fail :missing_outcome(name, period)
    if not outcome.is_finite() { fail :not_finite(name, period) }
    readings.push(Reading { site, period, chances, outcome, share: shares[period] })
  }

  readings
}

// Returns the share of each period and its lookback that's treated in the trial.
pub fn treated_shares(treatments: [Treatment], lookback: Int) -> List<F64> {
  require lookback >= 0
  claim identical(result, shares_of(treatments, lookback))

  var shares = List<F64>(), treated = 0
  for period, treatment in treatments {
    invariant treated == treated_before(treatments, period, lookback + 1)
    invariant shares.size == period
    invariant every done, share in shares { identical(share, share_at(treatments, done, lookback)) }

    if treatment == :treated { treated += 1 }
    if period > lookback and treatments[period - lookback - 1] == :treated { treated -= 1 }
    shares.push(F64(treated) / (F64(lookback) + 1.0))
  }

  shares
}

// The included periods that are clean in one schedule. Each list has an item for each of them.
pub data Used {
  cells: List<Cell> = [],
  treatments: List<Treatment> = [],
  outcomes: List<F64> = [],
  shares: List<F64> = [],
}

// `rows` has each site's treatments, which needn't be the real ones. The periods take their levels
// in turn, so each has its own if there are as many levels as periods.
pub fn used_by(
  rows: [List<Treatment>],
  readings: [Reading],
  lookback: Int,
  level_count: Int,
) -> Used {
  require lookback >= 0, level_count >= 1
  claim result.holds(clean_in(rows, readings, lookback), rows, level_count)

  marks = rows.map(row => clean.mark(row, lookback))
  var used = Used {}
  for done, reading in readings {
    invariant used.holds(clean_in(rows, readings[..done], lookback), rows, level_count)

    treatment = marks[reading.site][reading.period] else continue
    chance = match treatment {
      :control => reading.chances.control
      :treated => reading.chances.treated
    }

    used.cells.push(Cell {
      site: reading.site,
      level: reading.period % level_count,
      weight: 1.0 / chance,
    })

    used.treatments.push(treatment)
    used.outcomes.push(reading.outcome)
    used.shares.push(reading.share)
  }

  used
}

pub spec fn clean_in(rows: [List<Treatment>], readings: [Reading], lookback: Int) -> [Reading] {
  readings.filter(
    reading => rows.get(reading.site) is some(row)
      and clean.clean_under(row, reading.period, lookback) is not none
  )
}

// Whether it has just these readings, each weighted by one over its chance of its treatment.
pub spec fn Used.holds(
  self,
  readings: [Reading],
  rows: [List<Treatment>],
  level_count: Int,
) -> Bool {
  level_count >= 1
    and @cells.size == readings.size
    and @treatments.size == readings.size
    and @outcomes.size == readings.size
    and @shares.size == readings.size
    and every at, reading in readings {
      rows.get(reading.site) is some(row)
        and row.get(reading.period) == @treatments[at]
        and @cells[at].site == reading.site
        and @cells[at].level == reading.period % level_count
        and identical(
          @cells[at].weight,
          1.0
            / if @treatments[at] == :treated {
              reading.chances.treated
            } else {
              reading.chances.control
            },
        )
        and identical(@outcomes[at], reading.outcome)
        and identical(@shares[at], reading.share)
    }
}

// A reading for each of a site's included periods that has an outcome.
pub spec fn readings_of(
  site: Int,
  standings: [Standing],
  shares: [F64],
  outcomes: [F64?],
) -> [Reading] {
  standing = standings.last() else return []
  period = standings.size - 1
  earlier = readings_of(site, standings[..period], shares, outcomes)

  :included(chances) = standing else return earlier
  some(some(outcome)) = outcomes.get(period) else return earlier
  share = shares.get(period) else return earlier
  earlier + [Reading { site, period, chances, outcome, share }]
}

pub spec fn shares_of(treatments: [Treatment], lookback: Int) -> [F64] {
  range_list(0, treatments.size).map(period => share_at(treatments, period, lookback))
}

spec fn share_at(treatments: [Treatment], period: Int, lookback: Int) -> F64 {
  F64(treated_before(treatments, period + 1, lookback + 1)) / (F64(lookback) + 1.0)
}

// How many of the `length` periods before `end` are treated.
spec fn treated_before(treatments: [Treatment], end: Int, length: Int) -> Int {
  if not (0 <= end <= treatments.size and length >= 0) { return 0 }
  treatments[max(end - length, 0)..end].count(treatment => treatment == :treated)
}
