// Lists or draws schedules for a whole trial, each as a row of treatments for every site.

import big { Nat }
import random { Rng }
import ./grouping { Grouping }
import ./plan { Treatment }
import ./schedules { Schedules }

// A whole trial needs every site's counts at once, so this holds those of all the groups.
pub type Trials { grouping: read Grouping, by_group: List<Schedules> }

pub fn Trials.new(grouping: Grouping) -> Trials {
  Trials { grouping, by_group: grouping.groups.map(group => Schedules.new(group.calendar)) }
}

// Returns how many schedules there are, or none if that's more than `most`.
pub fn Trials.count_up_to(self, most: Int) -> Int? {
  var count = 1
  for site, lead in @grouping.lead_of {
    if lead != site { continue }
    count = try count.checked_mul(try small_count(@schedules_at(site)))
    if count > most { return none }
  }

  count
}

fn small_count(schedules: Schedules) -> Int? { Int.of(try schedules.count().to_u64()) }

// Each number below the count gives a different schedule. Its digits are the leads' ranks.
pub fn Trials.numbered(self, number: Size) -> List<List<Treatment>> {
  var rest = number
  @rows_by(schedules => {
    count = small_count(schedules) else panic("a site has no more schedules than the trial")
    rank = rest % count
    rest /= count
    schedules.with_rank(Nat.from_u64(u64(rank)))
  })
}

// Returns one of the schedules, each equally likely.
pub fn Trials.draw(self, edit rng: Rng) -> List<List<Treatment>> {
  @rows_by(schedules => schedules.draw(edit rng))
}

// Chooses each lead's row in turn, and gives it to the sites that follow that lead.
fn Trials.rows_by(self, choose: fn(Schedules) -> List<Treatment>) -> List<List<Treatment>> {
  var rows = List<List<Treatment>>()
  for site, lead in @grouping.lead_of {
    rows.push(if lead == site { choose(@schedules_at(site)) } else { rows[lead] })
  }

  rows
}

fn Trials.schedules_at(self, site: Int) -> read Schedules { @by_group[@grouping.group_of[site]] }
