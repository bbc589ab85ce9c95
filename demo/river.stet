// A made-up survey of a winding river, in centimeters. A sandbar crosses it halfway along, and a
// narrow cut through the bar is the only way past for a deep boat.

import math { tau }
import random
import soundings { Cell, Channel, Depth, Grid, Side }

pub fn survey(width: Side, height: Side) -> Grid {
  var noise = random.new(7)
  Grid.filled_by(width, height, (x, y) => {
    along = F64(x) / F64(width)

    // This is 0 in the middle of the river, and 1 or -1 at a bank. The land wasn't surveyed.
    across = (F64(y) / F64(height) - middle(along)) / 0.25
    if across.abs() > 1.0 { return none }

    trough = (520.0 + 80.0 * (3.0 * tau * along).sin()) * (1.0 - across * across)
    bar = 150.0 + 30_000.0 * (along - 0.5).powi(2)
    bed = if (across - 0.1).abs() < 0.09 { max(bar, 285.0) } else { bar }
    Depth.of(min(trough, bed).to_int_clamped(0, 1000) + noise.below(6))
  })
}

pub fn channel(width: Side, height: Side) -> Channel {
  Channel { from: Cell { x: 0, y: height / 2 }, to: Cell { x: width - 1, y: height / 2 } }
}

fn middle(along: F64) -> F64 { 0.5 + 0.22 * (1.5 * tau * along).sin() }
