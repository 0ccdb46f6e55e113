import ../tests/support/helpers { row }

const included = Standing.included(Chances { control: 0.5, treated: 0.25 })
const standings: List<Standing> = [:excluded(:never_clean), included, included, included]

fn north(outcomes: [F64?]) -> List<Reading> {
  at_site("north", 0, standings, treated_shares(row("..##"), 1), outcomes)
}

test "a share covers the period and its lookback" {
  expect treated_shares(row(".##."), 0) == [0.0, 1.0, 1.0, 0.0]
  expect treated_shares(row("#.####.."), 3)[3..] == [0.75, 0.75, 1.0, 0.75, 0.5]
  expect treated_shares(row(".."), Int.max_value()) == [0.0, 0.0]
}

test "an included period needs a finite outcome, even if it isn't clean" {
  expect north([none, 1.0, none, 3.0]) fails :missing_outcome("north", 2)
  expect north([none, 1.0, each(F64.nan(), F64.infinity()), 3.0]) fails :not_finite("north", 2)
  expect north([F64.nan(), 1.0, 2.0, 3.0]) == north([none, 1.0, 2.0, 3.0])
}

test "another schedule uses its own clean periods and weights, with the real shares" {
  expect used_by([row("#...")], north([none, 1.0, 2.0, 3.0]), 1, 2) == Used {
    cells: [Cell { site: 0, level: 0, weight: 2.0 }, Cell { site: 0, level: 1, weight: 2.0 }],
    treatments: row(".."),
    outcomes: [2.0, 3.0],
    shares: [0.5, 1.0],
  }

  expect used_by([row("##.#")], north([none, 1.0, 2.0, 3.0]), 1, 2) == Used {
    cells: [Cell { site: 0, level: 1, weight: 4.0 }],
    treatments: row("#"),
    outcomes: [1.0],
    shares: [0.0],
  }
}
