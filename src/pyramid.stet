// The shallowest sounding in every aligned square of a survey, so that nobody scans a patch for it.

import ./grid { Grid, stored, unknown }
import ./patch { Patch }

// Each list holds the survey at half its size, at a quarter of it, and so on down to one cell.
pub type Pyramid {
  pub readonly survey: read Grid,
  // Here a square is unknown if any of its cells is.
  floors: List<Grid>,
  // Here it's unknown only if all of them are.
  shoals: List<Grid>,
}
  claim are_floors(@survey, @floors)

// Each cell of `half` is no deeper than any of the four that it stands for.
spec fn is_floor(grid: Grid, half: Grid) -> Bool {
  half.width == (grid.width + 1) / 2
    and half.height == (grid.height + 1) / 2
    and every y in 0..grid.height {
      every x in 0..grid.width { stored(half, x / 2, y / 2) <= stored(grid, x, y) }
    }
}

spec fn are_floors(survey: Grid, floors: [Grid]) -> Bool {
  every scale, layer in floors {
    is_floor(if scale == 0 { survey } else { floors[scale - 1] }, layer)
  }
}

proof fn floor_is_lower(survey: Grid, floors: [Grid], scale: Int, x: Int, y: Int) {
  require are_floors(survey, floors), 0 <= scale <= floors.size, survey.has(x, y)

  spec layer = if scale == 0 { survey } else { floors[scale - 1] }
  claim 0 <= x >> scale < layer.width and 0 <= y >> scale < layer.height
  claim stored(layer, x >> scale, y >> scale) <= stored(survey, x, y)

  decreases scale

  if scale > 0 {
    floor_is_lower(survey, floors, scale - 1, x, y)
    prove x >> scale == (x >> (scale - 1)) / 2 and y >> scale == (y >> (scale - 1)) / 2
  }
}

pub fn Pyramid.new(survey: Grid) -> Pyramid {
  Pyramid { survey, floors: shrunk(survey, (a, b) => min(a, b)), shoals: shrunk(survey, shallower) }
}

// Returns the depth that the whole of a square is sure to have, or `unknown` if it has a gap.
// The square's side is two to the power `scale`, and it holds the cell at x and y.
pub fn Pyramid.floor(self, scale: Int, x: Int, y: Int) -> i16 {
  claim every row in 0..@survey.height {
    every column in 0..@survey.width {
      if @survey.has(x, y) and column >> scale == x >> scale and row >> scale == y >> scale {
        result <= stored(@survey, column, row)
      }
    }
  } by {
    floor_is_lower(@survey, @floors, scale, column, row)
  }

  if scale == 0 {
    @survey.stored_at(x, y)
  } else {
    @floors[scale - 1].stored_at(x >> scale, y >> scale)
  }
}

// Returns the shallowest sounding in such a square, or `unknown` if it has none.
pub fn Pyramid.shoal(self, scale: Int, x: Int, y: Int) -> i16 {
  if scale == 0 {
    @survey.stored_at(x, y)
  } else {
    @shoals[scale - 1].stored_at(x >> scale, y >> scale)
  }
}

pub fn Pyramid.floor_of(self, patch: Patch) -> i16 { @floor(patch.scale(), patch.x, patch.y) }

pub fn Pyramid.shoal_of(self, patch: Patch) -> i16 { @shoal(patch.scale(), patch.x, patch.y) }

// Returns the shallower of two values, passing over one that's unknown. Subtracting 1 wraps
// `unknown` round to the top of the range.
pub fn shallower(a: i16, b: i16) -> i16 { min(a -% 1, b -% 1) +% 1 }

// Whether a way to combine cells is fit for making floors.
spec fn is_lower(combine: fn(i16, i16) -> i16) -> Bool {
  every a: i16 {
    every b: i16 { combine(a, b) <= min(a, b) }
  }
}

fn shrunk(survey: Grid, combine: fn(i16, i16) -> i16) -> List<Grid> {
  claim if is_lower(combine) { are_floors(survey, result) }

  var layers = List<Grid>()
  for scale in 0..Patch.whole(survey).scale() {
    layer = if scale == 0 { halved(survey, combine) } else { halved(layers[scale - 1], combine) }
    layers.push(layer)
  }

  layers
}

// An odd last row or column is combined with itself.
simd fn halved(grid: Grid, combine: fn(i16, i16) -> i16) -> Grid {
  claim if is_lower(combine) { is_floor(grid, result) }

  width = grid.width
  var half = Grid.new((width + 1) / 2, (grid.height + 1) / 2)
  var merged = List.filled(width + 1, unknown)
  for y in 0..half.height {
    invariant if is_lower(combine) {
      every done in 0..min(2 * y, grid.height) {
        every x in 0..width { stored(half, x / 2, done / 2) <= stored(grid, x, done) }
      }
    }

    upper = grid.cells[2 * y * width..][..width]
    lower = grid.cells[min(2 * y + 1, grid.height - 1) * width..][..width]
    for x in 0..width { merged[x] = combine(upper[x], lower[x]) }
    merged[width] = merged[width - 1]

    edit row = half.cells[y * half.width..(y + 1) * half.width]
    pairs = merged[..2 * row.size]
    for x in 0..row.size { row[x] = combine(pairs[2 * x], pairs[2 * x + 1]) }
  }

  half
}
