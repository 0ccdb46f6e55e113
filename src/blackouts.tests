test "a site has the blackouts that name it or no site, even if its name is empty" {
  own = Blackout { first: 0, last: 0, site: "north" }
  shared = Blackout { first: 1, last: 1 }
  unnamed = Blackout { first: 2, last: 2, site: "" }
  blackouts = Blackouts.new(Plan {
    sites: ["north", "", "south"],
    periods: 3,
    pattern: :back_and_forth,
    lookback: 0,
    blackouts: [own, shared, unnamed],
  })

  expect blackouts.at(["north"]) == [shared, own]
  expect blackouts.at([""]) == [shared, unnamed]
  expect blackouts.at(["south"]) == [shared]
  expect blackouts.at(["south", "", "north"]) == [shared, unnamed, own]

  site = each("north", "", "south")
  expect [shared, own, unnamed].filter(blackout => blackout.applies_to(site))
    == blackouts.at([site])
}
