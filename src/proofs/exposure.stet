// Proves that the running count of clean schedules is what listing every row would give.

part of exposure

// Whether the row may fill the trial's first periods, and ends with at least `least` periods of the
// treatment.
spec fn is_long_start(
  calendar: Calendar,
  row: [Treatment],
  treatment: Treatment,
  least: Int,
) -> Bool {
  is_steady(row, row.size - least, row.size, treatment) and calendar.allows(0, row)
}

// Whether the row may fill the trial's first periods, so that `next` after it would be a new run.
spec fn is_opening(calendar: Calendar, row: [Treatment], next: Treatment) -> Bool {
  row.size == 0 or is_long_start(calendar, row, next.other(), 1)
}

spec fn count_long_starts(
  calendar: Calendar,
  treatment: Treatment,
  filled: Int,
  least: Int,
) -> Int {
  all_rows(filled).count(row => is_long_start(calendar, row, treatment, least))
}

spec fn count_starts(calendar: Calendar, next: Treatment, filled: Int) -> Int {
  claim result == if filled <= 0 { 1 } else { count_long_starts(calendar, next.other(), filled, 1) }

  all_rows(filled).count(row => is_opening(calendar, row, next))
}

spec fn count_openings_for(calendar: Calendar, next: Treatment, filled: Int) -> Int {
  may_begin = 0 <= filled < calendar.periods and calendar.may_begin(next, filled)
  if may_begin { count_starts(calendar, next, filled) } else { 0 }
}

spec fn holds_openings(calendar: Calendar, counts: Counts, next: Treatment, size: Int) -> Bool {
  counts.size() == size and every filled in 0..size {
    counts.count(filled) == count_openings_for(calendar, next, filled)
  }
}

// Each length that the last run may have leaves an opening for its treatment.
proof fn count_by_last_run(
  calendar: Calendar,
  before: Counts,
  treatment: Treatment,
  filled: Int,
  least: Int,
) {
  require 1 <= filled <= calendar.periods, least >= 1
  require before.size() >= filled, holds_openings(calendar, before, treatment, before.size())
  decreases filled + 1 - least

  spec lengths = calendar.lengths_through(treatment, filled - 1)
  claim count_long_starts(calendar, treatment, filled, least)
    == before.count_beside(filled, max(lengths.shortest, least), lengths.longest)

  if least > filled {
    count_range(all_rows(filled), row => is_long_start(calendar, row, treatment, least))
  } else {
    count_by_last_run(calendar, before, treatment, filled, least + 1)
    count_with_last_run(calendar, treatment, filled, least)
    count_by_cases(
      all_rows(filled),
      row => is_long_start(calendar, row, treatment, least),
      row => is_long_start(calendar, row, treatment, least + 1),
      row => has_last_run(calendar, row, treatment, least),
    )
  }
}

// Whether the row is a start whose last run has just this length.
spec fn has_last_run(
  calendar: Calendar,
  row: [Treatment],
  treatment: Treatment,
  length: Int,
) -> Bool {
  is_long_start(calendar, row, treatment, length)
    and (row.size == length or row[row.size - length - 1] != treatment)
}

proof fn count_with_last_run(calendar: Calendar, treatment: Treatment, filled: Int, length: Int) {
  require 1 <= length <= filled <= calendar.periods

  spec first = filled - length
  spec is_allowed = calendar.allows_run(treatment, first, length)
  claim all_rows(filled).count(row => has_last_run(calendar, row, treatment, length))
    == if is_allowed { count_starts(calendar, treatment, first) } else { 0 }

  prove every row in all_rows(filled) {
    has_last_run(calendar, row, treatment, length)
      == (is_allowed
        and is_opening(calendar, row[..first], treatment)
        and is_steady(row[first..], 0, length, treatment))
  } by {
    split_last_run(calendar, row, treatment, length)
  }

  if is_allowed {
    one_row_is_steady(length, treatment)
    count_by_parts(
      first,
      filled,
      row => has_last_run(calendar, row, treatment, length),
      start => is_opening(calendar, start, treatment),
      run => is_steady(run, 0, length, treatment),
    )
  }
}

proof fn split_last_run(calendar: Calendar, row: [Treatment], treatment: Treatment, length: Int) {
  require 1 <= length <= row.size

  spec first = row.size - length
  claim has_last_run(calendar, row, treatment, length)
    == (calendar.allows_run(treatment, first, length)
      and is_opening(calendar, row[..first], treatment)
      and is_steady(row[first..], 0, length, treatment))

  // Cut the row where its last run begins.
  if is_steady(row, first, row.size, treatment) and (first == 0 or row[first - 1] != treatment) {
    calendar.allows_by_parts(0, row, first)
    calendar.allows_one_run(first, row[first..], treatment)
  }
}

// Whether the row is a schedule in which the period is clean under the treatment.
spec fn is_clean_schedule(
  calendar: Calendar,
  row: [Treatment],
  treatment: Treatment,
  period: Int,
  lookback: Int,
) -> Bool {
  lookback >= 0
    and is_steady(row, period - lookback, period + 1, treatment)
    and calendar.allows(0, row)
}

proof fn count_among_all_rows(
  calendar: Calendar,
  treatment: Treatment,
  period: Int,
  lookback: Int,
) {
  claim clean_ways(calendar.rows(), treatment, period, lookback)
    == all_rows(calendar.periods)
      .count(row => is_clean_schedule(calendar, row, treatment, period, lookback))

  count_same(
    all_rows(calendar.periods),
    row => is_clean_schedule(calendar, row, treatment, period, lookback),
    row => calendar.allows(0, row) and clean_under(row, period, lookback) == treatment,
  )
}

// Whether the period is the first clean one of its run.
spec fn arrives(
  calendar: Calendar,
  row: [Treatment],
  treatment: Treatment,
  period: Int,
  lookback: Int,
) -> Bool {
  is_clean_schedule(calendar, row, treatment, period, lookback)
    and (period == lookback or row[period - lookback - 1] != treatment)
}

proof fn add_arrivals(calendar: Calendar, treatment: Treatment, period: Int, lookback: Int) {
  require 0 <= lookback <= period < calendar.periods

  spec first = period - lookback
  claim clean_ways(calendar.rows(), treatment, period, lookback)
    == clean_ways(calendar.rows(), treatment, period, lookback + 1)
      + count_starts(calendar, treatment, first) * count_long_endings(
        calendar,
        treatment,
        calendar.periods - first,
        lookback + 1,
      )

  count_among_all_rows(calendar, treatment, period, lookback)
  count_by_cases(
    all_rows(calendar.periods),
    row => is_clean_schedule(calendar, row, treatment, period, lookback),
    row => is_clean_schedule(calendar, row, treatment, period, lookback + 1),
    row => arrives(calendar, row, treatment, period, lookback),
  )
  prove every row in all_rows(calendar.periods) {
    arrives(calendar, row, treatment, period, lookback)
      == (is_opening(calendar, row[..first], treatment)
        and is_long_ending(calendar, row[first..], treatment, lookback + 1))
  } by {
    if first == 0 or row[first - 1] != row[first] { calendar.allows_by_parts(0, row, first) }
  }

  count_by_parts(
    first,
    calendar.periods,
    row => arrives(calendar, row, treatment, period, lookback),
    start => is_opening(calendar, start, treatment),
    rest => is_long_ending(calendar, rest, treatment, lookback + 1),
  )
}

// Whether the period is clean, and is the last of its run.
spec fn departs(
  calendar: Calendar,
  row: [Treatment],
  treatment: Treatment,
  period: Int,
  lookback: Int,
) -> Bool {
  is_clean_schedule(calendar, row, treatment, period, lookback)
    and (period + 1 == row.size or row[period + 1] != treatment)
}

proof fn remove_departures(calendar: Calendar, treatment: Treatment, period: Int, lookback: Int) {
  require 0 <= lookback <= period < calendar.periods

  spec end = period + 1
  claim clean_ways(calendar.rows(), treatment, end, lookback + 1)
    == clean_ways(calendar.rows(), treatment, period, lookback)
      - count_long_starts(calendar, treatment, end, lookback + 1) * count_endings(
        calendar,
        treatment.other(),
        calendar.periods - end,
      )

  count_among_all_rows(calendar, treatment, period, lookback)
  count_by_cases(
    all_rows(calendar.periods),
    row => is_clean_schedule(calendar, row, treatment, period, lookback),
    row => is_clean_schedule(calendar, row, treatment, end, lookback + 1),
    row => departs(calendar, row, treatment, period, lookback),
  )
  prove every row in all_rows(calendar.periods) {
    departs(calendar, row, treatment, period, lookback)
      == (is_long_start(calendar, row[..end], treatment, lookback + 1)
        and is_ending(calendar, row[end..], treatment.other()))
  } by {
    if end == row.size or row[period] != row[end] { calendar.allows_by_parts(0, row, end) }
  }

  count_by_parts(
    end,
    calendar.periods,
    row => departs(calendar, row, treatment, period, lookback),
    start => is_long_start(calendar, start, treatment, lookback + 1),
    rest => is_ending(calendar, rest, treatment.other()),
  )
}
