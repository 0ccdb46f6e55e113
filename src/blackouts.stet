// Finds a site's blackouts without going through those of all the other sites.

import ./plan { Blackout, Plan }

// The blackouts that cover every site are under none.
pub type Blackouts { by_site: Map<Text?, List<Blackout>> }

pub fn Blackouts.new(plan: Plan) -> Blackouts {
  claim result.are_of(plan)

  Blackouts { by_site: plan.blackouts.group_by(blackout => blackout.site) }
}

// Returns the blackouts that cover every site, and then these sites' own.
pub fn Blackouts.at(self, sites: [Text]) -> List<Blackout> {
  proved require sites.size >= 1
  claim every plan: Plan {
    if @are_of(plan) {
      (every blackout in result {
        applies_to_any(blackout, sites) and plan.blackouts.has(blackout)
      })
        and every blackout in plan.blackouts {
          if applies_to_any(blackout, sites) { result.has(blackout) }
        }
    }
  }

  var found = List<Blackout>()
  if @by_site.get(none) is some(shared) { found.extend(shared) }
  for site in sites {
    if @by_site.get(some(site)) is some(own) { found.extend(own) }
  }

  found
}

// This can't call Blackout.applies_to, which is ordinary code. A caller's proof couldn't show that
// a site's name is short enough to pass to it.
pub spec fn applies_to_any(blackout: Blackout, sites: [Text]) -> Bool {
  any site in sites {
    blackout.site is none or (blackout.site is some(name) and name == site)
  }
}

// Whether each of the plan's blackouts is under the site that it names, and there are no others.
pub spec fn Blackouts.are_of(self, plan: Plan) -> Bool {
  (every blackout in plan.blackouts {
    @by_site.get(blackout.site) is some(group) and group.has(blackout)
  })
    and every site, group in @by_site {
      every blackout in group { blackout.site == site and plan.blackouts.has(blackout) }
    }
}
