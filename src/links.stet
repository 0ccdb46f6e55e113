// Says which sites switch together, and finds where a schedule parts them. A site's *lead* is the
// first of its link's sites in the plan's order, or itself if it's in no link. Only the leads are
// drawn, and the other sites follow them.

import ./plan { Plan, Treatment, is_valid }

pub type Links {
  // The position of each linked site's link, in the plan's list.
  pub readonly link_of: Map<Text, Int>,
  // For each of the plan's sites, the position of its lead.
  pub readonly lead_of: List<Int>,
}

pub fn Links.new(plan: Plan) -> Links {
  proved require is_valid(plan)
  claim result.are_of(plan)

  link_of = link_positions(plan)
  var lead_by_link = Map<Int, Int>(), lead_of = List<Int>()
  for at, site in plan.sites {
    invariant lead_of.size == at and every done, lead in lead_of { is_lead(plan, lead, done) }
    invariant every link, lead in lead_by_link {
      0 <= lead < at and link_of.get(plan.sites[lead]) == link and is_lead(plan, lead, lead)
    }

    invariant every done in 0..at {
      if link_of.get(plan.sites[done]) is some(link) { lead_by_link.has(link) }
    }

    prove every other in plan.sites {
      (switching_with(plan, other) == switching_with(plan, site))
        == (other == site or (link_of.has(site) and link_of.get(other) == link_of.get(site)))
    }

    lead = if link_of.get(site) is some(link) { lead_by_link.get_or_insert(link, at) } else { at }
    lead_of.push(lead)
  }

  Links { link_of, lead_of }
}

fn link_positions(plan: Plan) -> Map<Text, Int> {
  proved require is_valid(plan)
  claim are_link_positions(result, plan.links)

  var link_of = Map<Text, Int>()
  for at, link in plan.links {
    spec before = link_of
    for done, site in link {
      invariant every name: Text {
        link_of.get(name) == if link[..done].has(name) { some(at) } else { before.get(name) }
      }

      link_of[site] = at
    }
  }

  link_of
}

// Returns the sites that share this one's schedule, including itself.
pub fn Links.sites_with(self, plan: Plan, site: Str) -> List<Text> {
  proved require is_valid(plan), @are_of(plan)
  claim result == switching_with(plan, site)

  if @link_of.get(site) is some(link) { plan.links[link] } else { [site] }
}

// Returns the first of the link's sites whose treatments differ from those of the one that it names
// first, and the first period in which those two do.
pub fn find_break(link: [Text], schedule: Map<Text, List<Treatment>>) -> (Text, Int)? {
  proved require link.size >= 1
  proved require every site in link { schedule.has(site) }
  claim (result is none) == every site in link { schedule.get(site) == schedule.get(link[0]) }

  first = schedule[link[0]]
  for site in link[1..] {
    if find_difference(first, schedule[site]) is some(period) { return (site, period) }
  }

  none
}

fn find_difference(one: [Treatment], other: [Treatment]) -> Int? {
  require one.size == other.size
  claim (result is none) == (one == other)
  claim if result is some(period) {
    0 <= period < one.size and one[period] != other[period] and one[..period] == other[..period]
  }

  for period, treatment in one {
    if other[period] != treatment { return period }
  }

  none
}

// A site's link, or just the site if it's in none.
pub spec fn switching_with(plan: Plan, site: Str) -> [Text] {
  claim result.has(site)

  if plan.links.find_where(link => link.has(site)) is some(at) { plan.links[at] } else { [site] }
}

pub spec fn Links.are_of(self, plan: Plan) -> Bool {
  are_link_positions(@link_of, plan.links) and are_leads(@lead_of, plan)
}

spec fn are_link_positions(link_of: Map<Text, Int>, links: [List<Text>]) -> Bool {
  (every site, at in link_of { 0 <= at < links.size and links[at].has(site) })
    and every at, link in links {
      every site in link { link_of.get(site) == at }
    }
}

pub spec fn are_leads(lead_of: [Int], plan: Plan) -> Bool {
  lead_of.size == plan.sites.size and every at, lead in lead_of { is_lead(plan, lead, at) }
}

// Whether `lead` is the position of the first site in the plan that switches with the one at `at`.
spec fn is_lead(plan: Plan, lead: Int, at: Int) -> Bool {
  opaque

  0 <= lead <= at < plan.sites.size
    and switching_with(plan, plan.sites[lead]) == switching_with(plan, plan.sites[at])
    and every earlier in 0..lead {
      switching_with(plan, plan.sites[earlier]) != switching_with(plan, plan.sites[at])
    }
}

pub proof fn linked_sites_have_one_lead(
  plan: Plan,
  lead_of: [Int],
  link: [Text],
  one: Int,
  other: Int,
) {
  require is_valid(plan), are_leads(lead_of, plan), plan.links.has(link)
  require 0 <= one < plan.sites.size, 0 <= other < plan.sites.size
  require link.has(plan.sites[one]), link.has(plan.sites[other])
  claim lead_of[one] == lead_of[other]
}
