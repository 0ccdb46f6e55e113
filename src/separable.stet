// Decides whether the effect can be told from the levels. It can't if the levels alone could fit
// "1 if treated, and 0 on control". That doesn't depend on the weights, so it's decided in whole
// numbers, where no rounding can blur it.

import ./levels { Cell, Shape }
import ./plan { Treatment }

pub fn is_separable(shape: Shape, cells: [Cell], treatments: [Treatment]) -> Bool {
  require treatments.size == cells.size

  // It looks for heights at which a site is 1 above the levels that it's treated in, and even with
  // those that it's on control in. The levels are numbered after the sites.
  var heights = Heights.new(shape.sites + shape.levels)
  for at, cell in cells {
    rise = Int(treatments[at] == :treated)
    if not heights.set_rise(cell.site, shape.sites + cell.level, rise) { return true }
  }

  false
}

// A union-find, in which the points of one tree have known heights above each other.
type Heights { points: List<Point> }

// A root is its own parent, and only a root's tree_size is kept up to date.
data Point { parent: Int, rise: Int = 0, tree_size: Int = 1 }

fn Heights.new(count: Size) -> Heights {
  Heights { points: List.filled_by(count, at => Point { parent: at }) }
}

// Puts one point this far above another. Returns false if it's already at some other height.
fn Heights.set_rise(edit self, upper: Int, lower: Int, rise: Int) -> Bool {
  (upper_root, upper_height) = @above_root(upper)
  (lower_root, lower_height) = @above_root(lower)
  between_roots = rise - upper_height + lower_height
  if upper_root == lower_root { return between_roots == 0 }

  // Hanging the smaller tree from the larger keeps the paths short.
  if @points[upper_root].tree_size < @points[lower_root].tree_size {
    @hang(upper_root, lower_root, between_roots)
  } else {
    @hang(lower_root, upper_root, -between_roots)
  }

  true
}

fn Heights.hang(edit self, root: Int, parent: Int, rise: Int) {
  @points[parent].tree_size += @points[root].tree_size
  @points[root] = Point { parent, rise }
}

// Returns a point's root, and its height above that.
fn Heights.above_root(self, point: Int) -> (Int, Int) {
  var at = point, height = 0
  while @points[at].parent != at {
    height += @points[at].rise
    at = @points[at].parent
  }

  (at, height)
}
