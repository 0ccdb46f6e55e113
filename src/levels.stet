// Fits "value = the site's level + the period's level" by weighted least squares.
//
// A level is a weighted mean of what the other levels leave of its values, so it can be replaced by
// those. Whichever of the sites and the periods' levels there are more of are the *rows* of a
// table, and are eliminated first. That leaves equations in just the *columns*, so the time
// grows in step with the table's longer side.

import math

// A value's site, which of the periods' levels it has, and its weight, which is above 0.
pub data Cell { site: Int, level: Int, weight: F64 }

// How many sites there are, and how many levels the periods have.
pub data Shape { sites: Size, levels: Size }

// The equations depend only on the cells, so they're made once for any number of lists of values.
pub type Levels {
  cells: [Cell],
  sites_are_rows: Bool,
  // Each row's weight in each column.
  rows: Table,
  // How strongly each column is coupled to each later one, once the earlier ones are eliminated.
  couplings: Table,
}

type Table { width: Size, weights: List<F64>, totals: List<F64> }

fn Table.new(height: Size, width: Size) -> Table {
  Table { width, weights: List.filled(height * width, 0.0), totals: List.filled(height, 0.0) }
}

fn Table.line(self, at: Int) -> edit [F64] { @weights.chunk(at, @width) }

pub fn Levels.new(shape: Shape, cells: [Cell]) -> Levels {
  sites_are_rows = shape.sites >= shape.levels
  height = max(shape.sites, shape.levels)
  width = min(shape.sites, shape.levels)

  var rows = Table.new(height, width), couplings = Table.new(width, width)
  for cell in cells {
    (row, column) = place(cell, sites_are_rows)
    rows.line(row)[column] += cell.weight
  }

  for row in 0..height {
    rows.totals[row] = eliminate(rows.line(row), edit couplings.weights)
  }

  for column in 0..width {
    coupled = copy couplings.line(column)
    couplings.totals[column] = eliminate(coupled, edit couplings.weights)
  }

  Levels { cells, sites_are_rows, rows, couplings }
}

fn place(cell: Cell, sites_are_rows: Bool) -> (Int, Int) {
  if sites_are_rows { (cell.site, cell.level) } else { (cell.level, cell.site) }
}

// Couples each pair of the columns that a level has weight in, and returns its total weight.
// Nothing is subtracted, so no digits cancel, and the total of a level that nothing determines is
// exactly 0.
simd fn eliminate(weights: [F64], edit couplings: [F64]) -> F64 {
  var total = 0.0
  for weight in weights { total += weight }

  for column, weight in weights {
    if weight == 0.0 { continue }
    add_scaled(
      edit couplings.chunk(column, weights.size)[column + 1..],
      weights[column + 1..],
      weight / total,
    )
  }

  total
}

inline fn add_scaled(edit sums: [F64], terms: [F64], scale: F64) {
  require sums.size == terms.size

  for at in 0..sums.size { sums[at] += scale * terms[at] }
}

// Returns what's left of each cell's value when its two levels are taken off.
pub fn Levels.residuals(self, values: [F64]) -> List<F64> {
  require values.size == @cells.size

  // Each of these holds a weighted sum, until it's replaced by its level.
  var rows = List.filled(@rows.totals.size, 0.0), columns = List.filled(@rows.width, 0.0)
  for at, cell in @cells {
    (row, column) = place(cell, @sites_are_rows)
    rows[row] += cell.weight * values[at]
    columns[column] += cell.weight * values[at]
  }

  for row, sum in rows {
    add_scaled(edit columns, @rows.line(row), -@rows.mean(row, sum))
  }

  for column in 0..columns.size {
    mean = @couplings.mean(column, columns[column])
    add_scaled(edit columns, @couplings.line(column), mean)
  }

  for column in reverse 0..columns.size {
    columns[column] =
      @couplings.mean(column, columns[column] + math.dot(@couplings.line(column), columns))
  }

  for row, edit sum in rows {
    sum = @rows.mean(row, sum - math.dot(@rows.line(row), columns))
  }

  // The levels are added first, so that rounding is in proportion to the value and not to them.
  List.filled_by(values.size, at => {
    (row, column) = place(@cells[at], @sites_are_rows)
    values[at] - (rows[row] + columns[column])
  })
}

// A level with no weight isn't determined. Any number gives the same residuals, so it's set to 0.
fn Table.mean(self, at: Int, weighted_sum: F64) -> F64 {
  if @totals[at] == 0.0 { 0.0 } else { weighted_sum / @totals[at] }
}
