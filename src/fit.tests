import random
import ../tests/support/helpers { row }

type Side = Int where 1 <= it <= 8
type Digits = Int where 0 <= it <= 10

// Two sites over two periods, with the first site's cells first.
fn square(weights: [F64]) -> List<Cell> {
  List.filled_by(4, at => Cell { site: at / 2, level: at % 2, weight: weights[at] })
}

fn fit_of(shape: Shape, cells: [Cell], treatments: Str) -> Fit {
  from cells

  Fit.new(shape, cells, row(treatments)) else panic("the effect is determined")
}

const two_by_two = Shape { sites: 2, levels: 2 }

test "two sites over two periods give the difference of their differences" {
  cells = square([1.0, 2.0, each(3.0, 1e9), 4.0])
  effect = fit_of(two_by_two, cells, ".#..").effect_on([100.0, 107.0, 900.0, 910.0])
  expect effect.value.is_near(-3.0, 1e-12) and effect.error < 1e-10
}

test "one site with one level gives the difference of its weighted means" {
  cells = [3.0, 1.0, 1.0, 4.0].map(weight => Cell { site: 0, level: 0, weight })
  effect = fit_of(Shape { sites: 1, levels: 1 }, cells, "..##").effect_on([10.0, 14.0, 25.0, 20.0])
  expect effect.value.is_near(21.0 - 11.0, 1e-12)
}

test "sites that start together have no fit" {
  expect Fit.new(two_by_two, square([1.0, 2.0, 3.0, 4.0]), row(".#.#")) is none
}

test "the error covers the rounding, however large the levels and uneven the weights" (
  sites: Side,
  levels: Side,
  level_digits: Digits,
  weight_digits: Digits,
  seed: Int,
) {
  var rng = random.new(seed)
  cells = List.filled_by(1 + rng.below(60), _ => Cell {
    site: rng.below(sites),
    level: rng.below(levels),
    weight: F64(10).pow(F64(weight_digits) * rng.float()),
  })

  treatments = cells.map(_ => Treatment.all[rng.below(2)])
  fit = Fit.new(Shape { sites, levels }, cells, treatments) else return

  by_site = List.filled_by(sites, _ => F64(10).pow(F64(level_digits) * rng.float()))
  by_level = List.filled_by(levels, _ => F64(10).pow(F64(level_digits) * rng.float()))
  effect = fit.effect_on(List.filled_by(cells.size, at => {
    by_site[cells[at].site] + by_level[cells[at].level] + 0.7 * F64(Int(treatments[at] == :treated))
  }))

  expect effect.value.is_near(0.7, effect.error)
}

test "weights that are all huge are fine" {
  cells = square([1e200, 2e200, 3e200, 4e200])
  expect fit_of(two_by_two, cells, ".#..").effect_on([1.0, 7.0, 2.0, 5.0]).value.is_near(3.0, 1e-12)
}

test "a weight is refused if its rounding would drown the others" {
  cells = square([1.0, each(1e13, 1e30, 1e300, F64.infinity()), 3.0, 4.0])
  expect Fit.new(two_by_two, cells, row(".#..")) fails :too_large
}

test "a sum that overflows is refused" {
  huge = F64.max_value()
  expect Fit.new(two_by_two, square([huge; 4]), row(".#..")) fails :too_large

  cells = square([2.0; 4])
  expect fit_of(two_by_two, cells, ".#..").effect_on([0.0, huge, 0.0, -huge]) fails :too_large
}
