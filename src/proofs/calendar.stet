// Proves that a calendar allows just the schedules that keep the plan's rules.

part of calendar

proof fn has_the_shared_rows(calendar: Calendar, plan: Plan, sites: [Text]) {
  require calendar.is_for(plan, sites), sites.size >= 1
  claim calendar.rows() == shared_rows(plan, sites)

  prove every row in all_rows(plan.periods) {
    calendar.allows(0, row) == suits_all(plan, sites, row)
  } by {
    calendar.allows_just_the_rules(plan, sites, row)
  }
}

pub proof fn Calendar.allows_just_the_rules(self, plan: Plan, sites: [Text], row: [Treatment]) {
  require @is_for(plan, sites), sites.size >= 1, row.size == @periods
  claim @allows(0, row) == suits_all(plan, sites, row)

  if @allows(0, row) {
    prove every period in 0..row.size { @allows_period(row, period) } by {
      period_is_allowed(self, row, period)
    }

    if plan.pattern == :staggered {
      prove every period in 1..row.size {
        if row[period - 1] == :treated { row[period] == :treated }
      }
    }
  }
}

// What the blackouts and the pattern ask of one period.
spec fn Calendar.allows_period(self, row: [Treatment], period: Int) -> Bool {
  0 <= period < row.size
    and row.size == @periods
    and (if row[period] == :treated { @treatable_through[period] > 0 })
    and if period == 0 or row[period - 1] != row[period] { @may_begin(row[period], period) }
}

proof fn period_is_allowed(calendar: Calendar, row: [Treatment], period: Int) {
  require row.size == calendar.periods, 0 <= period < row.size, calendar.allows(0, row)
  claim calendar.allows_period(row, period)

  first = first_of_run(row, period)
  last = last_of_run(row, period)
  prove is_run(row, first, last)
  prove calendar.allows_run(row[last], first, last - first + 1)
}

pub spec fn first_of_run(row: [Treatment], period: Int) -> Int {
  require 0 <= period < row.size
  claim 0 <= result <= period and every at in result..=period { row[at] == row[period] }
  claim result == 0 or row[result - 1] != row[period]

  if period > 0 and row[period - 1] == row[period] { first_of_run(row, period - 1) } else { period }
}

spec fn last_of_run(row: [Treatment], period: Int) -> Int {
  require 0 <= period < row.size
  decreases row.size - period
  claim period <= result < row.size and every at in period..=result { row[at] == row[period] }
  claim result == row.size - 1 or row[result + 1] != row[period]

  next = period + 1
  if next < row.size and row[next] == row[period] { last_of_run(row, next) } else { period }
}

// Whether just `length` flags in a row are true, up to and including the one at `last`.
spec fn is_streak(flags: [Bool], last: Int, length: Int) -> Bool {
  0 <= length <= last + 1 <= flags.size
    and (every at in last + 1 - length..=last { flags[at] })
    and (length == last + 1 or not flags[last - length])
}

spec fn are_streaks(flags: [Bool], lengths: [Int]) -> Bool {
  lengths.size == flags.size and every last, length in lengths { is_streak(flags, last, length) }
}

// Whether a stretch fits in the streak from its first period just when each of its periods is in
// some streak, and likewise in the streak through its last.
spec fn streaks_agree(from: [Int], through: [Int]) -> Bool {
  from.size == through.size
    and (every at in 0..from.size {
      0 <= from[at] <= from.size - at and 0 <= through[at] <= at + 1
    })
    and every last in 0..from.size {
      every first in 0..=last {
        (last - first < from[first]) == (last - first < through[last])
          and (last - first < from[first]) == every at in first..=last { through[at] > 0 }
      }
    }
}

proof fn streaks_meet(flags: [Bool], backward: [Int], through: [Int]) {
  require are_streaks(flags.reversed(), backward), are_streaks(flags, through)
  claim streaks_agree(backward.reversed(), through)
  claim every at, flag in flags { flag == (through[at] > 0) }

  prove every at, flag in flags { flag == (through[at] > 0) }
}

// Where the treatment switches, what comes before and what comes after don't limit each other.
pub proof fn Calendar.allows_by_parts(self, start: Int, stretch: [Treatment], cut: Int) {
  require 0 <= cut <= stretch.size
  require cut == 0 or cut == stretch.size or stretch[cut - 1] != stretch[cut]
  claim @allows(start, stretch)
    == (@allows(start, stretch[..cut]) and @allows(start + cut, stretch[cut..]))
}

pub proof fn Calendar.allows_one_run(self, start: Int, run: [Treatment], treatment: Treatment) {
  require run.size >= 1, every given in run { given == treatment }
  claim @allows(start, run) == @allows_run(treatment, start, run.size)
}
