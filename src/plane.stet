// Integer planes over a patch. The encoder and the decoder both get their depths from `tilt`, so
// they round alike.

import ./grid { Cell, Grid, stored, unknown }
import ./patch { Length, Patch, halvings, row_of }

// The steepest plane crosses the whole range of depths in half of its patch's square.
pub const max_fall: i32 = 1 << 17
const max_level: i32 = 1 << 18

pub type Fall = i32 where -max_fall <= it <= max_fall
pub type Level = i32 where -max_level <= it <= max_level
pub type Tilt = i32 where -max_fall / 2 <= it <= max_fall / 2
pub type RowLevel = i32 where -2 * max_level <= it <= 2 * max_level

// How much deeper a plane gets from left to right, and from top to bottom. Each is measured over
// the patch's side rounded up to a power of two, so that a shift can stand for the division.
pub data Slope { across: Fall = 0, down: Fall = 0 }

// The level is the depth of the patch's middle cell.
pub data Plane { level: Level = 0, slope: Slope = Slope {} }

// Returns what a slope adds to the level at one position along a side, rounded toward the shallow.
fn tilt(fall: Fall, position: Int, length: Length) -> Tilt {
  require 0 <= position < length

  i32((Int(fall) * (position - length / 2)) >> halvings(length))
}

// Returns the tilt of each of a patch's columns, which is the same in every row.
pub fn Slope.ramp(self, patch: Patch) -> List<Tilt> {
  List.filled_by(patch.width, x => tilt(@across, x, patch.width))
}

// Returns the depth of a row's middle cell.
pub fn Plane.row_level(self, patch: Patch, y: Int) -> RowLevel {
  require 0 <= y < patch.height

  @level + tilt(@slope.down, y, patch.height)
}

// Returns the depth at a position within the patch.
pub fn Plane.depth_at(self, patch: Patch, x: Int, y: Int) -> i32 {
  require 0 <= x < patch.width, 0 <= y < patch.height

  @row_level(patch, y) + tilt(@slope.across, x, patch.width)
}

// Whether the plane is nowhere deeper than a sounding in its patch.
pub spec fn Plane.clears(self, survey: Grid, patch: Patch) -> Bool {
  every y in 0..patch.height {
    every x in 0..patch.width {
      sounding = stored(survey, patch.x + x, patch.y + y)
      sounding == unknown or @depth_at(patch, x, y) <= sounding
    }
  }
}

// Returns the deepest plane with this slope that's nowhere deeper than the soundings, or none if
// the patch has no soundings.
pub simd fn Slope.deepest_plane(self, survey: Grid, patch: Patch) -> Plane? {
  claim if patch.is_in(survey) and result is some(plane) { plane.clears(survey, patch) }

  ramp = @ramp(patch)
  var level = max_level
  for y in 0..patch.height {
    invariant if patch.is_in(survey) {
      every row in 0..y {
        every x in 0..patch.width {
          sounding = stored(survey, patch.x + x, patch.y + row)
          sounding == unknown or level + tilt(@down, row, patch.height) + ramp[x] <= sounding
        }
      }
    }

    var least = 2 * max_level
    for x, sounding in row_of(survey, patch, y) {
      invariant if patch.is_in(survey) {
        every column in 0..x {
          depth = stored(survey, patch.x + column, patch.y + y)
          depth == unknown or least + ramp[column] <= depth
        }
      }

      least = min(least, if sounding == unknown { 2 * max_level } else { i32(sounding) - ramp[x] })
    }

    level = min(level, least - tilt(@down, y, patch.height))
  }

  if level == max_level { none } else { Plane { level, slope: self } }
}

// Deepens each of the patch's cells that's shallower than the plane. Since no cell is ever made
// shallower, more detail can't close a passage.
pub simd fn Plane.paint(self, edit chart: Grid, patch: Patch) {
  require patch.is_in(chart)
  claim @is_painted(old chart, chart, patch, patch.height)

  ramp = @slope.ramp(patch)
  for y in 0..patch.height {
    invariant @is_painted(old chart, chart, patch, y)

    level = @row_level(patch, y)
    start = (patch.y + y) * chart.width + patch.x
    edit row = chart.cells[start..start + patch.width]
    for x in 0..row.size { row[x] = deepened(row[x], level + ramp[x]) }
  }
}

// The patch's first rows show the deeper of the plane and what they did, and the rest is unchanged.
pub spec fn Plane.is_painted(self, before: Grid, after: Grid, patch: Patch, rows: Int) -> Bool {
  after.width == before.width and after.height == before.height and every y in 0..before.height {
    every x in 0..before.width {
      shown = stored(before, x, y)
      stored(after, x, y)
        == if patch.has(Cell { x, y }) and y < patch.y + rows {
          max(shown, min(Int(@depth_at(patch, x - patch.x, y - patch.y)), 32_767))
        } else {
          shown
        }
    }
  }
}

// A plane may run out of the range of depths where it passes over unsurveyed cells, so it's capped.
pub fn deepened(shown: i16, by_plane: i32) -> i16 { i16(min(max(i32(shown), by_plane), 32_767)) }

// Returns nearly the same plane, measured over a part of its patch. That's the guess from which
// the part's own plane is coded.
pub fn Plane.within(self, patch: Patch, part: Patch) -> Plane {
  require part.is_part_of(patch)

  middle = @depth_at(patch, part.x - patch.x + part.width / 2, part.y - patch.y + part.height / 2)
  Plane {
    level: middle.clamp(-max_level, max_level),
    slope: Slope {
      across: narrowed(@slope.across, patch.width, part.width),
      down: narrowed(@slope.down, patch.height, part.height),
    },
  }
}

fn narrowed(fall: Fall, length: Length, part_length: Length) -> Fall {
  require part_length <= length

  if part_length == 1 { 0 } else { fall >> (halvings(length) - halvings(part_length)) }
}
