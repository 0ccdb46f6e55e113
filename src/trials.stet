// Lists or draws schedules for a whole trial, each as a row of treatments for every site.

import big { Nat }
import random { Rng }
import ./calendar { Calendar }
import ./plan { Treatment }
import ./schedules { Schedules }

// A whole trial needs every site's counts at once, so this holds those of all the calendars.
pub type Trials { by_calendar: List<Schedules>, calendar_of: List<Int> }

// `calendar_of` has the position of each site's calendar. Each has to allow some schedule.
pub fn Trials.new(calendars: [Calendar], calendar_of: [Int]) -> Trials {
  Trials { by_calendar: calendars.map(calendar => Schedules.new(calendar)), calendar_of }
}

// Returns how many schedules there are, or none if that's more than `most`.
pub fn Trials.count_up_to(self, most: Int) -> Int? {
  var count = 1
  for at in @calendar_of {
    count = try count.checked_mul(try small_count(@by_calendar[at]))
    if count > most { return none }
  }

  count
}

fn small_count(schedules: Schedules) -> Int? { Int.of(try schedules.count().to_u64()) }

// Each number below the count gives a different schedule. Its digits are the sites' ranks.
pub fn Trials.numbered(self, number: Size) -> List<List<Treatment>> {
  var rows = List<List<Treatment>>(), rest = number
  for at in @calendar_of {
    schedules = @by_calendar[at]
    count = small_count(schedules) else panic("a site has no more schedules than the trial")
    rows.push(schedules.with_rank(Nat.from_u64(u64(rest % count))))
    rest /= count
  }

  rows
}

// Returns one of the schedules, each equally likely.
pub fn Trials.draw(self, edit rng: Rng) -> List<List<Treatment>> {
  @calendar_of.map(at => @by_calendar[at].draw(edit rng))
}
