// The rectangles that a grid is cut into.
//
// The first patch is the whole grid. A patch splits into the quarters of the smallest square that
// covers it and whose side is a power of two, cut back to the patch. So every patch is an aligned
// square, apart from what would stick out of the grid.

import ./grid { Cell, Grid, stored }

pub type Position = i32 where 0 <= it < 1 << 24
pub type Length = i32 where 1 <= it <= 1 << 24

pub data Patch { x: Position, y: Position, width: Length, height: Length }
  where x + width <= 1 << 24 and y + height <= 1 << 24

pub fn Patch.whole(grid: Grid) -> Patch {
  Patch { x: 0, y: 0, width: i32(grid.width), height: i32(grid.height) }
}

// Returns how many times a length has to be halved to come down to one cell.
pub fn halvings(length: Length) -> Int { u64(length - 1).bit_width() }

// The side of the patch's square is two to this power.
pub fn Patch.scale(self) -> Int { halvings(max(@width, @height)) }

pub fn Patch.is_one_cell(self) -> Bool { @width == 1 and @height == 1 }

pub fn Patch.has(self, cell: Cell) -> Bool {
  @x <= cell.x < @x + @width and @y <= cell.y < @y + @height
}

pub fn Patch.is_in(self, grid: Grid) -> Bool {
  @x + @width <= grid.width and @y + @height <= grid.height
}

// Whether every cell of the patch is at least this deep. An unknown one is below every depth.
pub spec fn Patch.is_deep(self, grid: Grid, depth: Int) -> Bool {
  every y in @y..@y + @height {
    every x in @x..@x + @width { stored(grid, x, y) >= depth }
  }
}

pub fn Patch.is_part_of(self, other: Patch) -> Bool {
  other.x <= @x
    and @x + @width <= other.x + other.width
    and other.y <= @y
    and @y + @height <= other.y + other.height
}

// Returns one of the quarters, which are numbered in reading order, or none if the grid ends
// before it.
pub fn Patch.quarter(self, number: Int) -> Patch? {
  require 0 <= number < 4, not @is_one_cell()
  claim if result is some(part) { part.is_part_of(self) }

  half = i32(1 << (@scale() - 1))
  (x, width) = try half_of(@x, @width, half, number % 2 == 1)
  (y, height) = try half_of(@y, @height, half, number >= 2)
  Patch { x, y, width, height }
}

// Returns the patch that this one is a quarter of, or none if it's the whole grid.
pub fn Patch.parent(self, whole: Patch) -> Patch? {
  for scale in @scale() + 1..=whole.scale() {
    x = (@x >> scale) << scale
    y = (@y >> scale) << scale
    side = i32(1 << scale)
    larger = Patch { x, y, width: min(side, whole.width - x), height: min(side, whole.height - y) }
    if larger != self { return larger }
  }

  none
}

fn half_of(start: Position, length: Length, half: i32, is_second: Bool) -> (i32, i32)? {
  if not is_second { return (start, min(length, half)) }
  if length > half { (start + half, length - half) } else { none }
}

// Returns the stored values in one of a patch's rows, counting from its top.
pub fn row_of(grid: Grid, patch: Patch, row: Int) -> [i16] {
  claim result.size == patch.width
  claim if patch.is_in(grid) and 0 <= row < patch.height {
    every x in 0..patch.width { result[x] == stored(grid, patch.x + x, patch.y + row) }
  }

  start = (patch.y + row) * grid.width + patch.x
  grid.cells[start..start + patch.width]
}

pub inline fn edit_rows(edit grid: Grid, patch: Patch, change: fn(Int, edit [i16])) {
  require patch.is_in(grid)

  for row in 0..patch.height {
    start = (patch.y + row) * grid.width + patch.x
    change(row, edit grid.cells[start..start + patch.width])
  }
}
