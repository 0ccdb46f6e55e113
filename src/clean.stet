// Marks the periods that no earlier treatment can still be lingering in.

import ./plan { Treatment }

// Returns, for each period, the treatment that it's clean under, or none if it isn't clean.
pub fn mark(treatments: [Treatment], lookback: Int) -> List<Treatment?> {
  require lookback >= 0
  claim result.size == treatments.size
  claim every period, clean in result { clean == clean_under(treatments, period, lookback) }

  var marks = List<Treatment?>(), run_start = 0
  for period, treatment in treatments {
    invariant marks.size == period and 0 <= run_start <= max(period - 1, 0)
    invariant every at in run_start..period { treatments[at] == treatments[period - 1] }
    invariant run_start == 0 or treatments[run_start - 1] != treatments[run_start]

    if period > 0 and treatments[period - 1] != treatment { run_start = period }
    marks.push(if period - run_start >= lookback { treatment } else { none })
  }

  marks
}

// Nothing is known of the time before the trial, so the whole lookback has to lie inside it.
pub spec fn clean_under(treatments: [Treatment], period: Int, lookback: Int) -> Treatment? {
  is_clean = 0 <= period - lookback <= period < treatments.size
    and every earlier in period - lookback..period { treatments[earlier] == treatments[period] }

  if is_clean { treatments[period] } else { none }
}
