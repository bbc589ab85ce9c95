// Compresses a river's soundings into a small file that never suggests extra water.

pub module

import ./src/grid
import ./src/passage

pub type Cell = grid.Cell
pub type Channel = passage.Channel
pub type Depth = grid.Depth
pub type Grid = grid.Grid
pub type Side = grid.Side

// Returns the deepest draft that can get from one end of the channel to the other, or 0 if no boat
// can. A boat moves between cells that share a side.
pub fn controlling_depth(depths: Grid, channel: Channel) -> Int {
  passage.controlling_depth(depths, channel)
}
