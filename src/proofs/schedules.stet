// Proves that counting run by run gives what listing every row would.

part of schedules

// Whether the row may fill the trial's last periods, and begins with at least `least` periods of
// the treatment.
pub spec fn is_long_ending(
  calendar: Calendar,
  row: [Treatment],
  treatment: Treatment,
  least: Int,
) -> Bool {
  is_steady(row, 0, least, treatment) and calendar.allows(calendar.periods - row.size, row)
}

// An empty row counts as an ending with either treatment.
pub spec fn is_ending(calendar: Calendar, row: [Treatment], treatment: Treatment) -> Bool {
  row.size == 0 or is_long_ending(calendar, row, treatment, 1)
}

pub spec fn count_long_endings(
  calendar: Calendar,
  treatment: Treatment,
  left: Int,
  least: Int,
) -> Int {
  all_rows(left).count(row => is_long_ending(calendar, row, treatment, least))
}

pub spec fn count_endings(calendar: Calendar, treatment: Treatment, left: Int) -> Int {
  claim result == if left <= 0 { 1 } else { count_long_endings(calendar, treatment, left, 1) }

  all_rows(left).count(row => is_ending(calendar, row, treatment))
}

pub spec fn holds_endings(
  calendar: Calendar,
  counts: Counts,
  treatment: Treatment,
  size: Int,
) -> Bool {
  counts.size() == size and every left in 0..size {
    counts.count(left) == count_endings(calendar, treatment, left)
  }
}

// Each length that the first run may have leaves an ending with the other treatment.
pub proof fn count_by_first_run(
  calendar: Calendar,
  after: Counts,
  treatment: Treatment,
  left: Int,
  least: Int,
) {
  require 1 <= left <= calendar.periods, least >= 1
  require after.size() >= left, holds_endings(calendar, after, treatment.other(), after.size())
  decreases left + 1 - least

  spec first = calendar.periods - left
  spec lengths = calendar.lengths_from(treatment, first)
  claim count_long_endings(calendar, treatment, left, least)
    == if calendar.may_begin(treatment, first) {
      after.count_beside(left, max(lengths.shortest, least), lengths.longest)
    } else {
      0
    }

  if least <= left {
    count_by_first_run(calendar, after, treatment, left, least + 1)
    count_with_first_run(calendar, treatment, left, least)
    count_by_cases(
      all_rows(left),
      row => is_long_ending(calendar, row, treatment, least),
      row => is_long_ending(calendar, row, treatment, least + 1),
      row => has_first_run(calendar, row, treatment, least),
    )
  }
}

// Whether the row is an ending whose first run has just this length.
spec fn has_first_run(
  calendar: Calendar,
  row: [Treatment],
  treatment: Treatment,
  length: Int,
) -> Bool {
  is_long_ending(calendar, row, treatment, length)
    and (row.size == length or row[length] != treatment)
}

proof fn count_with_first_run(calendar: Calendar, treatment: Treatment, left: Int, length: Int) {
  require 1 <= length <= left <= calendar.periods

  spec is_allowed = calendar.allows_run(treatment, calendar.periods - left, length)
  claim all_rows(left).count(row => has_first_run(calendar, row, treatment, length))
    == if is_allowed { count_endings(calendar, treatment.other(), left - length) } else { 0 }

  prove every row in all_rows(left) {
    has_first_run(calendar, row, treatment, length)
      == (is_allowed
        and is_steady(row[..length], 0, length, treatment)
        and is_ending(calendar, row[length..], treatment.other()))
  } by {
    split_first_run(calendar, row, treatment, length)
  }

  if is_allowed {
    one_row_is_steady(length, treatment)
    count_by_parts(
      length,
      left,
      row => has_first_run(calendar, row, treatment, length),
      run => is_steady(run, 0, length, treatment),
      rest => is_ending(calendar, rest, treatment.other()),
    )
  }
}

proof fn split_first_run(calendar: Calendar, row: [Treatment], treatment: Treatment, length: Int) {
  require 1 <= length <= row.size

  spec first = calendar.periods - row.size
  claim has_first_run(calendar, row, treatment, length)
    == (calendar.allows_run(treatment, first, length)
      and is_steady(row[..length], 0, length, treatment)
      and is_ending(calendar, row[length..], treatment.other()))

  // Cut the row where its first run ends.
  if is_steady(row, 0, length, treatment) and (row.size == length or row[length] != treatment) {
    calendar.allows_by_parts(first, row, length)
    calendar.allows_one_run(first, row[..length], treatment)
  }
}

proof fn count_by_first_treatment(calendar: Calendar) {
  claim calendar.rows().size
    == count_endings(calendar, :control, calendar.periods)
      + count_endings(calendar, :treated, calendar.periods)

  count_by_cases(
    all_rows(calendar.periods),
    row => calendar.allows(0, row),
    row => is_ending(calendar, row, :control),
    row => is_ending(calendar, row, :treated),
  )
}

// Schedules that begin on control come first.
spec fn Schedules.first_rank(self, treatment: Treatment) -> Int {
  if treatment == :treated { @endings.control.count(@calendar.periods) } else { 0 }
}

// The lowest rank of the schedules that begin with these whole runs. Longer runs come first.
spec fn Schedules.rank_of(self, runs: [Treatment]) -> Int {
  decreases runs.size

  treatment = runs.last() else return 0
  first = first_of_run(runs, runs.size - 1)
  earlier = if first == 0 { @first_rank(treatment) } else { @rank_of(runs[..first]) }
  earlier + @count_longer(treatment, first, runs.size - first)
}

// Counts the ways to go on from period `first` with a run that's longer than this.
spec fn Schedules.count_longer(self, treatment: Treatment, first: Int, length: Int) -> Int {
  if not (0 <= first < @calendar.periods) { return 0 }

  longest = @calendar.lengths_from(treatment, first).longest
  @endings.of(treatment.other()).count_beside(@calendar.periods - first, length + 1, longest)
}

proof fn add_run(
  schedules: Schedules,
  before: [Treatment],
  after: [Treatment],
  treatment: Treatment,
) {
  require before.size < after.size, after[..before.size] == before
  require is_steady(after, before.size, after.size, treatment), before.last() != treatment
  require schedules.calendar.allows(0, before)
  require schedules.calendar.allows_run(treatment, before.size, after.size - before.size)
  claim schedules.calendar.allows(0, after)
  claim schedules.rank_of(after)
    == schedules.count_longer(treatment, before.size, after.size - before.size)
      + if before.is_empty() { schedules.first_rank(treatment) } else { schedules.rank_of(before) }
}
