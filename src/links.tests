test "a link's lead is its first site in the plan, however the links are written" {
  plan = Plan {
    sites: ["e", "d", "c", "b", "a", "f"],
    periods: 1,
    pattern: :staggered,
    lookback: 0,
    links: each([["e", "b"], ["d", "a", "f"]], [["a", "f", "d"], ["b", "e"]]),
  }

  links = Links.new(plan)
  expect links.lead_of == [0, 1, 2, 0, 1, 1]
  expect links.sites_with(plan, "f").sorted() == ["a", "d", "f"]
  expect links.sites_with(plan, "c") == ["c"]
}
