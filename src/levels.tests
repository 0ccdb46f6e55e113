import random

type Side = Int where 1 <= it <= 6
type Count = Int where 0 <= it <= 30

fn all_near(found: [F64], expected: [F64]) -> Bool {
  found.size == expected.size
    and List
      .filled_by(found.size, at => found[at].is_near(expected[at], 1e-9))
      .all(is_near => is_near)
}

// With few cells, some levels have none, and the others fall into groups that share no cell.
fn random_cells(shape: Shape, count: Count, edit rng: random.Rng) -> List<Cell> {
  List.filled_by(count, _ => Cell {
    site: rng.below(shape.sites),
    level: rng.below(shape.levels),
    weight: 1.0 + 20.0 * rng.float(),
  })
}

test "one site with one level is left with the distances from its weighted mean" {
  cells = [Cell { site: 0, level: 0, weight: 3.0 }, Cell { site: 0, level: 0, weight: 1.0 }]
  expect Levels.new(Shape { sites: 1, levels: 1 }, cells).residuals([10.0, 14.0]) == [-1.0, 3.0]
}

test "nothing is left of values that are made of levels" (
  sites: Side,
  levels: Side,
  count: Count,
  seed: Int,
) {
  var rng = random.new(seed)
  shape = Shape { sites, levels }
  cells = random_cells(shape, count, edit rng)
  by_site = List.filled_by(sites, _ => 100.0 * rng.float())
  by_level = List.filled_by(levels, _ => 100.0 * rng.float())
  values = cells.map(cell => by_site[cell.site] + by_level[cell.level])
  expect all_near(Levels.new(shape, cells).residuals(values), cells.map(_ => 0.0))
}

// The least-squares fit is the only one that does both of these.
test "only levels are taken off, and the weighted residuals of each add up to 0" (
  sites: Side,
  levels: Side,
  count: Count,
  seed: Int,
) {
  var rng = random.new(seed)
  shape = Shape { sites, levels }
  cells = random_cells(shape, count, edit rng)
  values = cells.map(_ => 100.0 * rng.float())
  fitted = Levels.new(shape, cells)
  residuals = fitted.residuals(values)

  var by_site = List.filled(sites, 0.0), by_level = List.filled(levels, 0.0)
  for at, cell in cells {
    by_site[cell.site] += cell.weight * residuals[at]
    by_level[cell.level] += cell.weight * residuals[at]
  }

  expect (by_site + by_level).all(sum => sum.is_near(0.0, 1e-9))
  taken_off = List.filled_by(count, at => values[at] - residuals[at])
  expect all_near(fitted.residuals(taken_off), cells.map(_ => 0.0))
}
