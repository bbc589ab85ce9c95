// How much water a boat has in each position. A position is the cell under its top left corner.

import ./grid { Cell, Grid, stored }

// A boat covers a square with this many cells on a side.
pub type Beam = Int where it > 0

// Whether every cell under a boat is on the grid, is known and is at least as deep as its draft.
pub spec fn floats(grid: Grid, left: Int, top: Int, draft: Int, beam: Int) -> Bool {
  opaque

  0 <= left
    and left + beam <= grid.width
    and 0 <= top
    and top + beam <= grid.height
    and every y in top..top + beam {
      every x in left..left + beam { grid.at(x, y) is some(depth) and depth >= draft }
    }
}

// Whether `least` holds the deepest draft that floats in each position.
pub spec fn is_clearance(least: Grid, grid: Grid, beam: Int) -> Bool {
  least.width == grid.width - beam + 1
    and least.height == grid.height - beam + 1
    and every y in 0..least.height {
      every x in 0..least.width {
        every draft in 1..32_769 {
          (stored(least, x, y) >= draft) == floats(grid, x, y, draft, beam)
        }
      }
    }
}

// Returns the shallowest cell under a boat, for each position that keeps it on the grid. Each pass
// doubles the square, so a beam of 50 takes six.
pub fn clearances(grid: Grid, beam: Beam) -> Grid {
  require beam <= grid.width, beam <= grid.height
  claim is_clearance(result, grid, beam)

  var least = grid, side = 1
  while side < beam {
    invariant 1 <= side <= beam and is_clearance(least, grid, side)
    decreases beam - side

    step = min(side, beam - side)
    wider = widened(least, step)
    proof stays_clearance(grid, least, wider, side, step)
    least = wider
    side += step
  }

  least
}

// Returns the shallowest of each four cells that are `step` apart, in a square.
simd fn widened(grid: Grid, step: Int) -> Grid {
  require 0 < step < grid.width, step < grid.height
  claim is_widened(grid, result, step, result.height)

  var wider = Grid.new(grid.width - step, grid.height - step)
  for y in 0..wider.height {
    invariant is_widened(grid, wider, step, y)

    upper = grid.cells[y * grid.width..][..grid.width]
    lower = grid.cells[(y + step) * grid.width..][..grid.width]
    edit row = wider.cells[y * wider.width..(y + 1) * wider.width]
    for x in 0..row.size {
      row[x] = min(min(upper[x], upper[x + step]), min(lower[x], lower[x + step]))
    }
  }

  wider
}

// What `widened` does, for the first rows.
spec fn is_widened(grid: Grid, wider: Grid, step: Int, rows: Int) -> Bool {
  wider.width == grid.width - step and wider.height == grid.height - step and every y in 0..rows {
    every x in 0..wider.width {
      stored(wider, x, y) == min(
        min(stored(grid, x, y), stored(grid, x + step, y)),
        min(stored(grid, x, y + step), stored(grid, x + step, y + step)),
      )
    }
  }
}

// Four squares that touch or overlap make up a larger one.
proof fn four_squares(grid: Grid, x: Int, y: Int, draft: Int, side: Int, step: Int) {
  require 0 < step <= side
  claim floats(grid, x, y, draft, side + step)
    == (floats(grid, x, y, draft, side)
      and floats(grid, x + step, y, draft, side)
      and floats(grid, x, y + step, draft, side)
      and floats(grid, x + step, y + step, draft, side))
}

proof fn stays_clearance(grid: Grid, least: Grid, wider: Grid, side: Int, step: Int) {
  require 0 < step <= side,
    is_clearance(least, grid, side),
    is_widened(least, wider, step, wider.height)
  claim is_clearance(wider, grid, side + step)

  prove every y in 0..wider.height {
    every x in 0..wider.width {
      every draft in 1..32_769 {
        (stored(wider, x, y) >= draft) == floats(grid, x, y, draft, side + step)
      }
    }
  } by {
    four_squares(grid, x, y, draft, side, step)
  }
}

// A rectangle of positions. It stops short of `right` and `bottom`.
pub data Berth { left: Int, right: Int, top: Int, bottom: Int }

// Returns the positions in which a boat is on the grid and covers one end of a channel.
pub fn berth(grid: Grid, end: Cell, beam: Beam) -> Berth {
  require grid.has(end.x, end.y), beam <= grid.width, beam <= grid.height

  Berth {
    left: max(end.x - beam + 1, 0),
    right: min(end.x, grid.width - beam) + 1,
    top: max(end.y - beam + 1, 0),
    bottom: min(end.y, grid.height - beam) + 1,
  }
}

pub fn Berth.has(self, x: Int, y: Int) -> Bool { @left <= x < @right and @top <= y < @bottom }
