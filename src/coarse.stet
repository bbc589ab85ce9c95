// Shrinks a grid by keeping the shallowest cell of each square.

import ./grid { Depth, Grid, stored }

// How many cells of a grid, along each side, become one cell of a coarser grid.
pub type Factor = Int where it > 0

pub fn coarsen(fine: Grid, factor: Factor) -> Grid {
  claim result.width == fine.width.ceil_div(factor)
    and result.height == fine.height.ceil_div(factor)
  claim every y in 0..result.height {
    every x in 0..result.width {
      is_least(stored(result, x, y), fine, x * factor, y * factor, factor)
    }
  }

  claim every y in 0..result.height {
    every x in 0..result.width { square_has(fine, x, y, factor, result.at(x, y)) }
  } by {
    is_copied(fine, result, x, y, factor)
  }

  var coarse = Grid.new(fine.width.ceil_div(factor), fine.height.ceil_div(factor))
  for y in 0..coarse.height {
    for x in 0..coarse.width {
      coarse.cells[y * coarse.width + x] = shallowest(fine, x * factor, y * factor, factor)
    }
  }

  coarse
}

// Returns the least that's stored in a square, which is cut short at the grid's edges. That's
// `unknown` if any of its cells is, since a gap may hide a shoal.
fn shallowest(fine: Grid, left: Int, top: Int, side: Factor) -> i16 {
  require fine.has(left, top)
  claim is_least(result, fine, left, top, side)

  right = left + min(side, fine.width - left)
  bottom = top + min(side, fine.height - top)
  var least = fine.stored_at(left, top)
  for y in top..bottom {
    invariant is_floor(least, fine, left, right, top, y)
    invariant is_among(least, fine, left, right, top, bottom)

    for x in left..right {
      invariant is_floor(least, fine, left, right, top, y)
      invariant is_floor(least, fine, left, x, y, y + 1)
      invariant is_among(least, fine, left, right, top, bottom)

      least = min(least, fine.stored_at(x, y))
    }
  }

  least
}

spec fn is_least(value: Int, fine: Grid, left: Int, top: Int, side: Int) -> Bool {
  right = min(left + side, fine.width)
  bottom = min(top + side, fine.height)
  is_floor(value, fine, left, right, top, bottom)
    and is_among(value, fine, left, right, top, bottom)
}

// Whether no cell of a rectangle stores less than `value`.
spec fn is_floor(value: Int, fine: Grid, left: Int, right: Int, top: Int, bottom: Int) -> Bool {
  every y in top..bottom {
    every x in left..right { value <= stored(fine, x, y) }
  }
}

// Whether some cell of a rectangle stores `value`.
spec fn is_among(value: Int, fine: Grid, left: Int, right: Int, top: Int, bottom: Int) -> Bool {
  any y in top..bottom {
    any x in left..right { value == stored(fine, x, y) }
  }
}

// Whether a cell that falls in (column, row) of the coarser grid has this depth, or lack of one.
pub spec fn square_has(fine: Grid, column: Int, row: Int, factor: Factor, depth: Depth?) -> Bool {
  any y in 0..fine.height {
    any x in 0..fine.width {
      x / factor == column and y / factor == row and fine.at(x, y) == depth
    }
  }
}

proof fn is_copied(fine: Grid, coarse: Grid, column: Int, row: Int, factor: Factor) {
  require coarse.has(column, row),
    is_least(stored(coarse, column, row), fine, column * factor, row * factor, factor)
  claim square_has(fine, column, row, factor, coarse.at(column, row))
}
