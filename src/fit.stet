// Fits "value = the site's level + the period's level + the effect, if treated" by weighted least
// squares. That effect is the slope of what the levels leave of the values, against what they leave
// of the treatments (the Frisch–Waugh–Lovell theorem).

import ./levels { Cell, Levels, Shape }
import ./plan { Treatment }
import ./problems { EstimateProblem }
import ./separable { is_separable }

// A number, and how far rounding alone may have moved it.
pub data Rounded { value: F64, error: F64 }

// What the fit needs of one schedule, whatever the values are.
pub type Fit {
  cells: [Cell],
  levels: Levels,
  // What the levels leave of "1 if treated, and 0 on control", and the weighted sum of its squares.
  contrasts: List<F64>,
  information: F64,
}

// The effect may lose a digit for each power of ten by which the weights outweigh the information,
// and a float has 16.
const most_imbalance = 1e12

// Returns none if the fit leaves the effect undetermined.
pub fn Fit.new(shape: Shape, cells: [Cell], treatments: [Treatment]) -> Fit? fails EstimateProblem {
  from cells
  require treatments.size == cells.size

  if not is_separable(shape, cells, treatments) { return none }

  // Uneven weights magnify the rounding in the levels, and a second pass takes that off.
  levels = Levels.new(shape, cells)
  given = treatments.map(treatment => if treatment == :treated { 1.0 } else { 0.0 })
  contrasts = levels.residuals(levels.residuals(given))

  var weight = 0.0, information = 0.0
  for at, cell in cells {
    weight += cell.weight
    information += cell.weight * contrasts[at] * contrasts[at]
  }

  // An overflow leaves this infinite or NaN.
  imbalance = weight / information
  if not imbalance.is_finite() or imbalance > most_imbalance { fail :too_large }

  Fit { cells, levels, contrasts, information }
}

// A value may have been rounded a few times before it was given, and is again as its levels come
// off. This is kept low, so that a site with a huge level doesn't turn real differences into ties.
const value_epsilons = 4.0

// A contrast is rounded in proportion to 1, however near 0 it is.
const contrast_epsilons = 16.0

// Returns the effect on these values, which are one for each cell.
pub fn Fit.effect_on(self, values: [F64]) -> Rounded fails EstimateProblem {
  require values.size == @cells.size

  // Each addition may round the sum, and the information too.
  sum_epsilons = 2.0 * F64(values.size)

  var sum = 0.0, error = 0.0
  for at, residual in @levels.residuals(values) {
    weight = @cells[at].weight / @information
    contrast = @contrasts[at]
    sum += weight * contrast * residual

    from_value = value_epsilons * contrast.abs() * values[at].abs()
    from_fit = (contrast_epsilons + sum_epsilons * contrast.abs()) * residual.abs()
    error += weight * F64.epsilon() * (from_value + from_fit)
  }

  if not (sum.is_finite() and error.is_finite()) { fail :too_large }
  Rounded { value: sum, error }
}
