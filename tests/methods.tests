// The small methods that a program gets with the package's types.

import switchback { Blackout, Design, Plan }

test "a chance can be read as its counts, or in lowest terms" {
  design = Design.new(Plan { sites: ["a"], periods: 12, pattern: :back_and_forth, lookback: 0 })
  exposures = design.exposures("a") else panic("a is in the plan")
  chance = exposures[0].treated
  expect "{chance.ways()} of {chance.out_of()}" == "2048 of 4096" and not chance.is_zero()

  reduced = chance.in_lowest_terms()
  expect "{reduced.ways()} of {reduced.out_of()}" == "1 of 2" and reduced == chance
}

test "a blackout applies to just the site that it names, or else to all" {
  own = Blackout { first: 0, last: 0, site: "a" }
  shared = Blackout { first: 0, last: 0 }
  expect own.applies_to("a") and not own.applies_to("A")
  expect shared.applies_to("a") and shared.applies_to("A")
}
