// Says which sites switch together. A site's *lead* is the first of its link's sites in the plan's
// order, or itself if it's in no link. Only the leads are drawn, and the other sites follow them.

import ./plan { Plan, is_valid }

pub type Links {
  // The position of each linked site's link, in the plan's list.
  pub readonly link_of: Map<Text, Int>,
  // For each of the plan's sites, the position of its lead.
  pub readonly lead_of: List<Int>,
}

pub fn Links.new(plan: Plan) -> Links {
  proved require is_valid(plan)
  claim result.are_of(plan)

  var link_of = Map<Text, Int>()
  for at, link in plan.links {
    for site in link { link_of[site] = at }
  }

  var lead_by_link = Map<Int, Int>(), lead_of = List<Int>()
  for at, site in plan.sites {
    lead_of.push(
      if link_of.get(site) is some(link) { lead_by_link.get_or_insert(link, at) } else { at }
    )
  }

  Links { link_of, lead_of }
}

// Returns the sites that share this one's schedule, including itself.
pub fn Links.sites_with(self, plan: Plan, site: Str) -> List<Text> {
  proved require is_valid(plan), @are_of(plan)
  claim result == switching_with(plan, site)

  if @link_of.get(site) is some(link) { plan.links[link] } else { [site] }
}

// A site's link, or just the site if it's in none.
pub spec fn switching_with(plan: Plan, site: Str) -> [Text] {
  claim result.has(site)

  if plan.links.find_where(link => link.has(site)) is some(at) { plan.links[at] } else { [site] }
}

pub spec fn Links.are_of(self, plan: Plan) -> Bool {
  (every site: Text {
    @link_of.get(site) == plan.links.find_where(link => link.has(site))
  }) and are_leads(@lead_of, plan)
}

// Whether each site's lead is the first in the plan that switches with it.
pub spec fn are_leads(lead_of: [Int], plan: Plan) -> Bool {
  lead_of.size == plan.sites.size and every at, lead in lead_of {
    0 <= lead <= at
      and switching_with(plan, plan.sites[lead]) == switching_with(plan, plan.sites[at])
      and every earlier in 0..lead {
        switching_with(plan, plan.sites[earlier]) != switching_with(plan, plan.sites[at])
      }
  }
}
