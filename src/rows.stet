// Every way to assign a site's periods, which the claims about counting are stated against. None of
// this is built, so it doesn't matter that there are 2^periods of them.

import ./plan { Treatment }

// A row has one treatment for each of some periods in a row.
pub spec fn all_rows(periods: Int) -> [[Treatment]] {
  claim every row in result { row.size == max(periods, 0) }

  if periods <= 0 { return [[]] }
  shorter = all_rows(periods - 1)
  shorter.map(row => row + [Treatment.control]) + shorter.map(row => row + [Treatment.treated])
}

// So a count over all_rows misses no row, and counts none twice.
pub proof fn each_row_is_listed_once(row: [Treatment]) {
  claim all_rows(row.size).count(listed => listed == row) == 1

  if row.size > 0 {
    start = row[..row.size - 1]
    last = row[row.size - 1]
    shorter = all_rows(row.size - 1)
    each_row_is_listed_once(start)
    count_by_last(row.size, listed => listed == row)
    count_same(shorter, listed => listed + [last] == row, listed => listed == start)
    count_range(shorter, listed => listed + [last.other()] == row)
  }
}

proof fn count_by_last(periods: Int, passes: fn([Treatment]) -> Bool) {
  require periods > 0
  claim all_rows(periods).count(passes)
    == all_rows(periods - 1).count(row => passes(row + [Treatment.control]))
      + all_rows(periods - 1).count(row => passes(row + [Treatment.treated]))
}

// If a row passes just when its two parts pass their own tests, the counts multiply.
pub proof fn count_by_parts(
  cut: Int,
  periods: Int,
  passes: fn([Treatment]) -> Bool,
  start_passes: fn([Treatment]) -> Bool,
  end_passes: fn([Treatment]) -> Bool,
) {
  require 0 <= cut <= periods
  require every row in all_rows(periods) {
    passes(row) == (start_passes(row[..cut]) and end_passes(row[cut..]))
  }

  claim all_rows(periods).count(passes)
    == all_rows(cut).count(start_passes) * all_rows(periods - cut).count(end_passes)

  count_with_tail(cut, periods, [], start_passes, end_passes)
  count_same(all_rows(periods), passes, row => parts_pass(row, cut, [], start_passes, end_passes))
}

spec fn parts_pass(
  row: [Treatment],
  cut: Int,
  tail: [Treatment],
  start_passes: fn([Treatment]) -> Bool,
  end_passes: fn([Treatment]) -> Bool,
) -> Bool {
  0 <= cut <= row.size and start_passes(row[..cut]) and end_passes(row[cut..] + tail)
}

// The induction moves one period at a time into `tail`.
proof fn count_with_tail(
  cut: Int,
  periods: Int,
  tail: [Treatment],
  start_passes: fn([Treatment]) -> Bool,
  end_passes: fn([Treatment]) -> Bool,
) {
  require 0 <= cut <= periods
  decreases periods
  claim all_rows(periods).count(row => parts_pass(row, cut, tail, start_passes, end_passes))
    == all_rows(cut).count(start_passes)
      * all_rows(periods - cut).count(row => end_passes(row + tail))

  if periods == cut {
    count_same(
      all_rows(cut),
      row => parts_pass(row, cut, tail, start_passes, end_passes),
      row => start_passes(row) and end_passes(tail),
    )
  } else {
    count_by_last(periods, row => parts_pass(row, cut, tail, start_passes, end_passes))
    count_by_last(periods - cut, row => end_passes(row + tail))
    count_with_tail(cut, periods - 1, [Treatment.control] + tail, start_passes, end_passes)
    count_with_tail(cut, periods - 1, [Treatment.treated] + tail, start_passes, end_passes)
    move_to_tail(cut, periods - 1, :control, tail, start_passes, end_passes)
    move_to_tail(cut, periods - 1, :treated, tail, start_passes, end_passes)
  }
}

proof fn move_to_tail(
  cut: Int,
  periods: Int,
  last: Treatment,
  tail: [Treatment],
  start_passes: fn([Treatment]) -> Bool,
  end_passes: fn([Treatment]) -> Bool,
) {
  require 0 <= cut <= periods
  claim all_rows(periods)
      .count(row => parts_pass(row + [last], cut, tail, start_passes, end_passes))
    == all_rows(periods).count(row => parts_pass(row, cut, [last] + tail, start_passes, end_passes))
  claim all_rows(periods - cut).count(row => end_passes(row + [last] + tail))
    == all_rows(periods - cut).count(row => end_passes(row + ([last] + tail)))

  prove every row in all_rows(periods) {
    (row + [last])[..cut] == row[..cut]
      and (row + [last])[cut..] + tail == row[cut..] + ([last] + tail)
  }

  count_same(
    all_rows(periods),
    row => parts_pass(row + [last], cut, tail, start_passes, end_passes),
    row => parts_pass(row, cut, [last] + tail, start_passes, end_passes),
  )
}

// If each row that passes does so in just one of two ways, the counts add up.
pub proof fn count_by_cases(
  rows: [[Treatment]],
  passes: fn([Treatment]) -> Bool,
  one_way: fn([Treatment]) -> Bool,
  other_way: fn([Treatment]) -> Bool,
) {
  require every row in rows { Int(passes(row)) == Int(one_way(row)) + Int(other_way(row)) }
  claim rows.count(passes) == rows.count(one_way) + rows.count(other_way)

  if rows.size > 0 {
    count_by_cases(rows[..rows.size - 1], passes, one_way, other_way)
  }
}

// Whether the row has all the periods from `first` up to `end`, and gives each this treatment.
pub spec fn is_steady(row: [Treatment], first: Int, end: Int, treatment: Treatment) -> Bool {
  0 <= first <= end <= row.size and every period in first..end { row[period] == treatment }
}

pub proof fn one_row_is_steady(periods: Int, treatment: Treatment) {
  require periods >= 0
  claim all_rows(periods).count(row => is_steady(row, 0, periods, treatment)) == 1

  steady = range_list(0, periods).map(_ => treatment)
  each_row_is_listed_once(steady)
}
