// Chooses a plane for a patch: about the deepest on average that stays on the shallow side.
//
// The slope is searched for on an outline of at most 8 by 8 shoals. A poor slope only loses depth,
// because the level is then set against every sounding.

import ./grid { unknown }
import ./patch { Length, Patch, halvings }
import ./plane { Plane, Slope, max_fall }
import ./pyramid { Pyramid, shallower }

const directions = [(1, 0), (-1, 0), (0, 1), (0, -1), (1, 1), (-1, -1), (1, -1), (-1, 1)]

// Returns none if the patch has no soundings. The guess is kept unless another slope does better,
// since it's the cheapest to write.
pub fn fit(pyramid: Pyramid, patch: Patch, guess: Slope) -> Plane? {
  claim if patch.is_in(pyramid.survey) and result is some(plane) {
    plane.clears(pyramid.survey, patch)
  }

  if patch.is_one_cell() {
    depth = pyramid.shoal_of(patch)
    return if depth == unknown { none } else { Plane { level: depth } }
  }

  var outline = Outline {}
  outline.trace(pyramid, patch)
  outline.best_slope(patch, guess).deepest_plane(pyramid.survey, patch)
}

type Eighths = i32 where 0 <= it < 8
type FineDepth = i32 where -8 * 32_768 <= it < 8 * 32_768

// Points on the bed. Positions are in eighths of the length that a fall is measured over, and
// depths are in eighths of a unit to match.
type Outline {
  size: Int = 0,
  xs: [Eighths; 64] = [0; 64],
  ys: [Eighths; 64] = [0; 64],
  depths: [FineDepth; 64] = [0; 64],
  x_total: Int = 0,
  y_total: Int = 0,
} where 0 <= size <= 64

// Cuts the patch into bins, and takes each one's shoal. A part bin at the grid's edge is left out,
// as it would look deeper than its neighbors on an even slope.
fn Outline.trace(edit self, pyramid: Pyramid, patch: Patch) {
  x_scale = bin_scale(patch.width)
  y_scale = bin_scale(patch.height)
  scale = min(x_scale, y_scale)
  for row in 0..patch.height >> y_scale {
    for column in 0..patch.width >> x_scale {
      left = patch.x + (column << x_scale)
      top = patch.y + (row << y_scale)
      var shoal = unknown
      for step in 0..1 << (max(x_scale, y_scale) - scale) {
        (x, y) = if x_scale > scale {
          (left + (step << scale), top)
        } else {
          (left, top + (step << scale))
        }

        shoal = shallower(shoal, pyramid.shoal(scale, x, y))
      }

      if shoal != unknown {
        @add(eighths(column, patch.width), eighths(row, patch.height), shoal)
      }
    }
  }
}

fn bin_scale(length: Length) -> Int { max(halvings(length) - 3, 0) }

fn eighths(bin: Int, length: Length) -> Eighths { i32(bin * (8 >> min(halvings(length), 3))) }

fn Outline.add(edit self, x: Eighths, y: Eighths, depth: i16) {
  @xs[@size] = x
  @ys[@size] = y
  @depths[@size] = 8 * i32(depth)
  @x_total += x
  @y_total += y
  @size += 1
}

// Climbs from the guess in steps that halve. The water under a plane is a concave function of its
// slope, so there are no false summits.
simd fn Outline.best_slope(self, patch: Patch, guess: Slope) -> Slope {
  if @size == 0 { return guess }
  var best = guess, most_water = @water(guess)
  var step = @first_step(guess)
  while step > 0 {
    start = best
    for (right, below) in directions {
      if (right != 0 and patch.width == 1) or (below != 0 and patch.height == 1) { continue }
      across = best.across + right * step
      down = best.down + below * step
      if across.abs() > max_fall or down.abs() > max_fall { continue }

      slope = Slope { across: i32(across), down: i32(down) }
      water = @water(slope)
      if water > most_water { (best, most_water) = (slope, water) }
    }

    if best == start { step /= 2 }
  }

  best
}

// Returns about half of the most by which the guess misses a point.
inline fn Outline.first_step(self, guess: Slope) -> Int {
  var least = i32.max_value(), most = i32.min_value()
  for i in 0..@size {
    least = min(least, @clearance(i, guess))
    most = max(most, @clearance(i, guess))
  }

  (1 << u64(most - least).bit_width()) / 16
}

// Returns the sum of the depths, at all the points, of the deepest plane with this slope.
inline fn Outline.water(self, slope: Slope) -> Int {
  var level = i32.max_value()
  for i in 0..@size { level = min(level, @clearance(i, slope)) }
  level * @size + slope.across * @x_total + slope.down * @y_total
}

inline fn Outline.clearance(self, i: Int, slope: Slope) -> i32 {
  @depths[i] - slope.across * @xs[i] - slope.down * @ys[i]
}
