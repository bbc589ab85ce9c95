// How much water a boat has in each position. A position is the cell under its top left corner.

import ./grid { Cell, Grid, stored }

// A boat covers a square with this many cells on a side.
pub type Beam = Int where it > 0

// Whether every cell under a boat is on the grid, is known and is at least as deep as its draft.
pub spec fn floats(grid: Grid, corner: Cell, draft: Int, beam: Int) -> Bool {
  every y in corner.y..corner.y + beam {
    every x in corner.x..corner.x + beam { grid.at(x, y) is some(depth) and depth >= draft }
  }
}

// Whether `least` holds the deepest draft that floats in each position.
pub spec fn is_clearance(least: Grid, grid: Grid, beam: Int) -> Bool {
  every corner: Cell {
    every draft in 1..32_769 {
      (stored(least, corner.x, corner.y) >= draft) == floats(grid, corner, draft, beam)
    }
  }
}

// Returns the shallowest cell under a boat, for each position that keeps it on the grid. Each pass
// doubles the square, so a beam of 50 takes six.
pub fn clearances(grid: Grid, beam: Beam) -> Grid {
  require beam <= grid.width, beam <= grid.height
  claim result.width == grid.width - beam + 1 and result.height == grid.height - beam + 1
  claim is_clearance(result, grid, beam)

  var least = grid, side = 1
  while side < beam {
    step = min(side, beam - side)
    least = widened(least, step)
    side += step
  }

  least
}

// Returns the shallowest of each four cells that are `step` apart, in a square.
simd fn widened(grid: Grid, step: Int) -> Grid {
  require 0 < step < grid.width, step < grid.height

  var wider = Grid.new(grid.width - step, grid.height - step)
  for y in 0..wider.height {
    upper = grid.cells[y * grid.width..][..grid.width]
    lower = grid.cells[(y + step) * grid.width..][..grid.width]
    edit row = wider.cells[y * wider.width..(y + 1) * wider.width]
    for x in 0..row.size {
      row[x] = min(min(upper[x], upper[x + step]), min(lower[x], lower[x + step]))
    }
  }

  wider
}

// A rectangle of positions. It stops short of `right` and `bottom`.
pub data Berth { left: Int, right: Int, top: Int, bottom: Int }

// Returns the positions in which a boat is on the grid and covers one end of a channel.
pub fn berth(grid: Grid, end: Cell, beam: Beam) -> Berth {
  require grid.has(end.x, end.y), beam <= grid.width, beam <= grid.height

  Berth {
    left: max(end.x - beam + 1, 0),
    right: min(end.x, grid.width - beam) + 1,
    top: max(end.y - beam + 1, 0),
    bottom: min(end.y, grid.height - beam) + 1,
  }
}

pub fn Berth.has(self, x: Int, y: Int) -> Bool { @left <= x < @right and @top <= y < @bottom }
