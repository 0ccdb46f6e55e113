// Counts the ways to fill 0 periods, 1 period and so on. The counts are kept as running totals, so
// that adding up those that a run of any allowed length would leave takes one subtraction.

import big { Nat }
import ./calendar { Lengths }
import ./plan { Treatment }

// totals[n] is the sum of the counts for fewer than n periods.
pub type Counts { totals: List<Nat> }
  claim @totals.size >= 1
  claim every later in 0..@totals.size {
    every earlier in 0..later { @totals[earlier].value() <= @totals[later].value() }
  }

pub fn Counts.new() -> Counts {
  claim result.size() == 0

  Counts { totals: [Nat.zero()] }
}

// Adds the count for one more period.
pub fn Counts.push(edit self, count: Nat) {
  claim @size() == (old self).size() + 1 and @count(@size() - 1) == count.value()
  claim every periods in 0..@size() - 1 { @count(periods) == (old self).count(periods) }

  @totals.push(@totals[@totals.size - 1].add(count))
}

pub fn Counts.at(self, periods: Int) -> Nat {
  proved require 0 <= periods < @size()
  claim result.value() == @count(periods)

  minus(@totals[periods + 1], @totals[periods])
}

// Returns the ways to fill what's left of `periods` when a run of one of these lengths is taken
// off.
pub fn Counts.beside_run(self, periods: Int, run: Lengths) -> Nat {
  proved require 1 <= run.shortest and run.longest <= periods <= @size()
  claim result.value() == @count_beside(periods, run.shortest, run.longest)

  if run.longest < run.shortest { return Nat.zero() }
  minus(@totals[periods - run.shortest + 1], @totals[periods - run.longest])
}

// Numbers the ways that beside_run counts, and finds the one with this rank. Returns how many
// periods its run leaves, and its rank among the ways to fill those.
pub fn Counts.locate(self, periods: Int, run: Lengths, rank: Nat) -> (Int, Nat) {
  proved require 1 <= run.shortest and run.longest <= periods <= @size()
  proved require rank.value() < @count_beside(periods, run.shortest, run.longest)
  claim run.has(periods - result.0) and result.1.value() < @count(result.0)
  claim rank.value()
    == @count_beside(periods, periods - result.0 + 1, run.longest) + result.1.value()

  position = @totals[periods - run.longest].add(rank)
  left = @totals.partition_point(total => total.compare(position) <= 0) - 1
  (left, minus(position, @totals[left]))
}

pub fn minus(whole: Nat, part: Nat) -> Nat {
  proved require part.value() <= whole.value()
  claim result.value() == whole.value() - part.value()

  whole.checked_sub(part) else panic("a count of schedules is less than a part of it")
}

// How many counts have been pushed.
pub spec fn Counts.size(self) -> Int { @totals.size - 1 }

pub spec fn Counts.count(self, periods: Int) -> Int { @total(periods + 1) - @total(periods) }

// The sum of the counts for what's left of `periods` by each length from shortest to longest.
pub spec fn Counts.count_beside(self, periods: Int, shortest: Int, longest: Int) -> Int {
  if longest < shortest { 0 } else { @total(periods - shortest + 1) - @total(periods - longest) }
}

spec fn Counts.total(self, periods: Int) -> Int {
  if 0 <= periods < @totals.size { @totals[periods].value() } else { 0 }
}

pub data ByTreatment { control: Counts = Counts.new(), treated: Counts = Counts.new() }

pub fn ByTreatment.of(self, treatment: Treatment) -> edit Counts {
  match treatment {
    :control => @control
    :treated => @treated
  }
}
