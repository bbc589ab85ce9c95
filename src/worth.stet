// Measures how much water a chart hides in a patch, which decides where cosmetic detail goes.

import ./grid { Grid, unknown }
import ./patch { Patch, row_of }
import ./plane { Plane, RowLevel, Tilt, deepened }

// Hidden depth counts this many times more where some boat could have used it.
const usable_weight = 8

// What hidden depth is worth.
pub data Weights {
  // Only what's hidden below this depth counts. The default is the water's surface.
  surface: i16 = 0,
  // With no boats, no depth is worth more than another.
  shallowest_draft: i16 = unknown,
  deepest_draft: i16 = unknown,
}

// This counts dry land too, as if it were all under water.
pub const flooded = Weights { surface: unknown }

// The worth of the water that a patch hides: with nothing shown, as it is, and with a new plane.
pub data Hidden { if_blank: Int = 0, now: Int = 0, with_plane: Int = 0 }

pub simd fn Weights.measure(self, survey: Grid, chart: Grid, patch: Patch, plane: Plane) -> Hidden {
  ramp = plane.slope.ramp(patch)
  var total = Hidden {}
  for y in 0..patch.height {
    level = plane.row_level(patch, y)
    soundings = row_of(survey, patch, y)
    shown = row_of(chart, patch, y)

    // A piece is short enough for its sums to fit in 32 bits, which doubles the vectors' speed.
    for start in 0..soundings.size by 1024 {
      end = min(start + 1024, soundings.size)
      total.add(@measure_piece(soundings[start..end], shown[start..end], ramp[start..end], level))
    }
  }

  total
}

inline fn Weights.measure_piece(
  self,
  soundings: [i16],
  shown: [i16],
  ramp: [Tilt],
  level: RowLevel,
) -> Hidden {
  require soundings.size <= 1024, shown.size == soundings.size, ramp.size == soundings.size

  var if_blank: i32 = 0, now: i32 = 0, with_plane: i32 = 0
  for x, sounding in soundings {
    if_blank += @hidden(sounding, unknown)
    now += @hidden(sounding, shown[x])
    with_plane += @hidden(sounding, deepened(shown[x], level + ramp[x]))
  }

  Hidden { if_blank, now, with_plane }
}

// Returns the worth of the water that one cell hides.
pub inline fn Weights.hidden(self, sounding: i16, shown: i16) -> i32 {
  claim (result > 0) == (sounding > shown and sounding > @surface)

  depth = i32(max(shown, @surface))
  lost = max(i32(sounding) - depth, 0)
  usable = max(i32(min(sounding, @deepest_draft)) - depth, 0)
  lost + if sounding >= @shallowest_draft { usable_weight * usable } else { 0 }
}

fn Hidden.add(edit self, more: Hidden) {
  @if_blank += more.if_blank
  @now += more.now
  @with_plane += more.with_plane
}
