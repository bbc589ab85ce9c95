// Compresses a river's soundings into a small file that never suggests extra water.

pub module

import ./src/grid

pub type Cell = grid.Cell
pub type Depth = grid.Depth
pub type Grid = grid.Grid
pub type Side = grid.Side
