// Shrinks a grid by keeping the shallowest cell of each square.

import ./grid { Grid }

// How many cells of a grid, along each side, become one cell of a coarser grid.
pub type Factor = Int where it > 0

pub fn coarsen(fine: Grid, factor: Factor) -> Grid {
  var coarse = Grid.new(fine.width.ceil_div(factor), fine.height.ceil_div(factor))
  for y in 0..coarse.height {
    for x in 0..coarse.width {
      coarse.cells[y * coarse.width + x] = shallowest(fine, x * factor, y * factor, factor)
    }
  }

  coarse
}

// Returns the least that's stored in a square, which is cut short at the grid's edges. That's
// `unknown` if any of its cells is, since a gap may hide a shoal.
fn shallowest(fine: Grid, left: Int, top: Int, side: Factor) -> i16 {
  require fine.has(left, top)

  right = left + min(side, fine.width - left)
  bottom = top + min(side, fine.height - top)
  var least = fine.stored_at(left, top)
  for y in top..bottom {
    for x in left..right { least = min(least, fine.stored_at(x, y)) }
  }

  least
}
