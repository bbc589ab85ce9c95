// Grids for the other tests.

import ./grid { Grid }

// Reads a map with a row on each line. A digit is that many hundreds, and a dot is unsurveyed.
pub fn drawn(map: Str) -> Grid {
  rows = map.lines()
  Grid.filled_by(rows[0].size, rows.size, (x, y) => { 100 * (try rows[y][x].to_digit(10)) })
}
