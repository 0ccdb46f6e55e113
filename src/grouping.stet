// Says which calendar each site uses, and which site it follows. Sites with one calendar are a
// *group*, and share its counting. Here a site is given by its position in the plan.

import random
import ./blackouts { Blackouts }
import ./calendar { Calendar }
import ./links { Links, are_leads, switching_with }
import ./plan { Plan, PlanProblem, Treatment, is_valid }
import ./rows { all_rows, each_row_is_listed_once }
import ./rules
import ./schedules { Schedules }
import ./standing as standings { Standing }

pub type Grouping {
  pub readonly groups: List<Group>,
  // For each site, the position of its group.
  pub readonly group_of: List<Int>,
  // For each site, the one that it follows, which is an earlier one or itself.
  pub readonly lead_of: List<Int>,
}

// Exact counts take memory in proportion to the square of the periods, so they aren't kept. A call
// that needs them works them out for one group at a time, except that an analysis needs them all at
// once.
pub type Group {
  pub readonly calendar: Calendar,
  pub readonly standings: List<Standing>,
  // The group's sites that are drawn. Its others follow these.
  leads: List<Int>,
}

// Fails if the plan leaves some site with no schedule.
pub fn Grouping.new(plan: Plan) -> Grouping fails PlanProblem {
  proved require is_valid(plan)
  claim succeeds == every site in plan.sites { rules.allowed_rows(plan, site).size > 0 }
  claim if succeeds { result.is_of(plan) }

  links = Links.new(plan)
  sharing = leads_by_calendar(plan, links)
  var groups = List<Group>(), group_of = List.filled(plan.sites.size, 0)
  for calendar, leads in sharing {
    invariant every made in groups { is_shared(made.calendar, plan, made.leads) }
    invariant every done, sites in sharing {
      if not _rest.has(done) {
        every at in sites {
          0 <= group_of[at] < groups.size
            and groups[group_of[at]].is_for(plan, plan.sites[at])
            and groups[group_of[at]].leads.has(at)
        }
      }
    }

    schedules = Schedules.new(calendar)
    if schedules.count().is_zero() {
      site = plan.sites[leads[0]]
      if links.link_of.get(site) is some(link) { fail :impossible_link(link) }
      fail :impossible(site)
    }

    group = Group { calendar, leads, standings: standings.by_period(schedules, plan.lookback) }

    spec before = group_of
    for at, lead in leads {
      invariant every site, position in group_of {
        position == if leads[..at].has(site) { groups.size } else { before[site] }
      }

      group_of[lead] = groups.size
    }

    groups.push(group)
  }

  Grouping { groups, group_of: links.lead_of.map(lead => group_of[lead]), lead_of: links.lead_of }
}

// A link's calendar is only made once, since making it for each of the link's sites would take time
// in proportion to the square of their number.
fn leads_by_calendar(plan: Plan, links: Links) -> Map<Calendar, List<Int>> {
  proved require is_valid(plan), links.are_of(plan)
  claim every lead in links.lead_of {
    any _, leads in result { leads.has(lead) }
  }

  claim every calendar, leads in result { leads.size > 0 and is_shared(calendar, plan, leads) }

  blackouts = Blackouts.new(plan)
  var sharing = Map<Calendar, List<Int>>()
  for at, site in plan.sites {
    invariant every done in 0..at {
      any _, leads in sharing { leads.has(links.lead_of[done]) }
    }

    invariant every calendar, leads in sharing {
      leads.size > 0 and is_shared(calendar, plan, leads)
    }

    if links.lead_of[at] != at { continue }
    calendar = Calendar.new(plan, blackouts, links.sites_with(plan, site))
    sharing.get_or_insert(calendar, []).push(at)
  }

  sharing
}

pub fn Grouping.group_at(self, site: Int) -> read Group { @groups[@group_of[site]] }

// Returns each lead's treatments at its position, and leaves the other sites' empty.
pub fn Grouping.draw_leads(self, plan: Plan, seed: i128) -> List<List<Treatment>> {
  proved require @is_of(plan)
  claim result.size == plan.sites.size and every lead in @lead_of { is_drawn(plan, lead, result) }

  var drawn = List.filled(plan.sites.size, List<Treatment>())
  for position, group in @groups {
    invariant every at, lead in @lead_of {
      if @group_of[at] < position { is_drawn(plan, lead, drawn) }
    }

    schedules = Schedules.new(group.calendar)
    for done, lead in group.leads {
      invariant every at, followed in @lead_of {
        if @group_of[at] < position or group.leads[..done].has(followed) {
          is_drawn(plan, followed, drawn)
        }
      }

      var rng = random.stream(seed, lead)
      treatments = schedules.draw(edit rng)
      proof is_among_the_rows(group.calendar, plan, plan.sites[lead], treatments)
      drawn[lead] = treatments
    }
  }

  drawn
}

// Whether each of the plan's sites has the right lead, and a group that's for it and has that lead.
pub spec fn Grouping.is_of(self, plan: Plan) -> Bool {
  @group_of.size == plan.sites.size
    and are_leads(@lead_of, plan)
    and (every at, site in plan.sites {
      0 <= @group_of[at] < @groups.size and @groups[@group_of[at]].is_for(plan, site)
    })
    and (every at, position in @group_of {
      0 <= position < @groups.size and @groups[position].leads.has(@lead_of[at])
    })
    and every group in @groups { is_shared(group.calendar, plan, group.leads) }
}

// Whether the group has this site's schedules, of which there are some, and its standings.
spec fn Group.is_for(self, plan: Plan, site: Str) -> Bool {
  rows = rules.allowed_rows(plan, site)
  rows.size > 0
    and @calendar.rows() == rows
    and @standings.size == plan.periods
    and standings.are_right(@standings, rows, plan.lookback)
}

// Whether the calendar is that of the sites at these positions.
spec fn is_shared(calendar: Calendar, plan: Plan, leads: [Int]) -> Bool {
  every at in leads {
    0 <= at < plan.sites.size
      and calendar.periods == plan.periods
      and calendar.rows() == rules.allowed_rows(plan, plan.sites[at])
  }
}

// Whether the site at this position has treatments that suit its whole link.
pub spec fn is_drawn(plan: Plan, at: Int, drawn: [List<Treatment>]) -> Bool {
  plan.sites.get(at) is some(site)
    and drawn.get(at) is some(treatments)
    and rules.suits_all(plan, switching_with(plan, site), treatments)
}

proof fn is_among_the_rows(calendar: Calendar, plan: Plan, site: Str, row: [Treatment]) {
  require calendar.rows() == rules.allowed_rows(plan, site)
  require row.size == calendar.periods, calendar.allows(0, row)
  claim rules.suits_all(plan, switching_with(plan, site), row)

  each_row_is_listed_once(row)

  // Without this step, some callers only find the proof by a long search.
  prove all_rows(calendar.periods).has(row)
}
