// A rectangle of depths, which is both the survey that's encoded and the chart that's decoded.

// How far the bed is below the water's surface, in any unit. It's negative where the bed is dry.
pub type Depth = Int where -32_767 <= it <= 32_767

// A grid's width or height. The upper limit lets a file hold it as a single code.
pub type Side = Int where 1 <= it <= 1 << 24

pub data Cell { x: Int, y: Int }

// What's stored for a cell that has no depth. It's below every depth, so code that compares stored
// values treats an unknown cell as the shallowest of all, with no special case.
internal const unknown: i16 = -32_768

pub type Grid { pub readonly width: Side, pub readonly height: Side, internal cells: List<i16> }
  where cells.size == width * height

pub Grid is Equal

// Returns a grid in which every cell is unknown.
pub fn Grid.new(width: Side, height: Side) -> Grid {
  claim result.width == width and result.height == height
  claim every cell: Cell { result.at(cell.x, cell.y) is none }

  Grid { width, height, cells: List.filled(width * height, unknown) }
}

// Calls `depth_at(x, y)` for each cell, row by row. It returns none for a cell that wasn't
// surveyed.
pub fn Grid.filled_by<E>(
  width: Side,
  height: Side,
  depth_at: fn(Int, Int) -> Depth? fails E,
) -> Grid fails E {
  var grid = Grid.new(width, height)
  for y in 0..height {
    for x in 0..width { grid.set(x, y, depth_at(x, y)) }
  }

  grid
}

pub fn Grid.has(self, x: Int, y: Int) -> Bool { 0 <= x < @width and 0 <= y < @height }

// Returns none if the cell is unknown, or is outside the grid.
pub fn Grid.at(self, x: Int, y: Int) -> Depth? {
  if not @has(x, y) { return none }
  stored = @stored_at(x, y)
  if stored == unknown { none } else { Int(stored) }
}

internal fn Grid.stored_at(self, x: Int, y: Int) -> i16 { @cells[y * @width + x] }

// What a grid stores for a cell, which is `unknown` outside it.
internal spec fn stored(grid: Grid, x: Int, y: Int) -> Int {
  if 0 <= x < grid.width and 0 <= y < grid.height {
    grid.cells[y * grid.width + x]
  } else {
    unknown
  }
}

pub fn Grid.set(edit self, x: Int, y: Int, depth: Depth?) {
  require @has(x, y)
  claim @at(x, y) == depth
  claim every other: Cell {
    other == Cell { x, y } or @at(other.x, other.y) == (old self).at(other.x, other.y)
  }

  @cells[y * @width + x] = if depth is some(known) { i16(known) } else { unknown }
}

// Wherever the chart has a depth, the survey has one too, and it's at least as deep.
pub spec fn is_cautious(chart: Grid, survey: Grid) -> Bool {
  chart.width == survey.width and chart.height == survey.height and every y in 0..survey.height {
    every x in 0..survey.width {
      if chart.at(x, y) is some(shown) { survey.at(x, y) is some(sounding) and shown <= sounding }
    }
  }
}

// Whether this chart suggests no water that the survey didn't find.
pub simd fn Grid.errs_shallow_of(self, survey: Grid) -> Bool {
  claim result == is_cautious(self, survey)

  if @width != survey.width or @height != survey.height { return false }
  var is_too_deep = false
  for at, shown in @cells {
    invariant is_too_deep == any done in 0..at { @cells[done] > survey.cells[done] }

    is_too_deep |= shown > survey.cells[at]
  }

  // Each index is that of some cell.
  prove every at in 0..@cells.size {
    if is_cautious(self, survey) { @cells[at] <= survey.cells[at] }
  } by {
    (x, y) = (at % @width, at / @width)
    prove if @at(x, y) is some(shown) { survey.at(x, y) is some(sounding) and shown <= sounding }
  }

  not is_too_deep
}
