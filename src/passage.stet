// Works out which boats can get from one end of a channel to the other.

import ./grid { Cell, Grid, unknown }

// The two ends of a channel.
pub data Channel { from: Cell, to: Cell }

// Returns the deepest draft that can get through, or 0 if no boat can. A boat moves between cells
// that share a side, and each has to be at least as deep as its draft.
//
// This floods outward from one end, deepest water first, so one pass answers for every boat.
pub fn controlling_depth(grid: Grid, channel: Channel) -> Int {
  Channel { from, to } = channel
  deepest = min(grid.at(from.x, from.y) else return 0, grid.at(to.x, to.y) else return 0)
  if deepest <= 0 { return 0 }

  var flood = Flood { unvisited: grid, waiting: List.filled(deepest + 1, List<Spot>()) }
  flood.waiting[deepest].push(Spot { x: u32(from.x), y: u32(from.y) })
  for draft in reverse 1..deepest + 1 {
    while flood.waiting[draft].pop() is some(spot) {
      flood.fill_run(Int(spot.x), Int(spot.y), i16(draft))
      if flood.unvisited.at(to.x, to.y) is none { return draft }
    }
  }

  0
}

// A cell in half the space, since a rough bed leaves many waiting.
data Spot { x: u32, y: u32 }

type Flood {
  // The grid, with each cell made unknown once the flood has reached it.
  unvisited: Grid,
  // The cells beside the flood, listed under the draft at which it will spread to them.
  waiting: List<List<Spot>>,
}

// Floods as much of a row as the draft can reach from one cell, and queues the cells around that.
fn Flood.fill_run(edit self, x: Int, y: Int, draft: i16) {
  width = @unvisited.width
  edit row = @unvisited.cells[y * width..(y + 1) * width]
  if row[x] < draft { return }

  var start = x, end = x + 1
  while start > 0 and row[start - 1] >= draft { start -= 1 }
  while end < width and row[end] >= draft { end += 1 }
  row[start..end].fill(unknown)

  if start > 0 { @queue(start - 1, start, y, draft) }
  if end < width { @queue(end, end + 1, y, draft) }
  if y > 0 { @queue(start, end, y - 1, draft) }
  if y + 1 < @unvisited.height { @queue(start, end, y + 1, draft) }
}

// Queues the water in part of a row. One cell stands for each run that's deep enough already.
inline fn Flood.queue(edit self, start: Int, end: Int, y: Int, draft: i16) {
  row_start = y * @unvisited.width
  var is_in_run = false
  for i, depth in @unvisited.cells[row_start + start..row_start + end] {
    is_deep_enough = depth >= draft
    if depth > 0 and not (is_deep_enough and is_in_run) {
      @waiting[min(depth, draft)].push(Spot { x: u32(start + i), y: u32(y) })
    }

    is_in_run = is_deep_enough
  }
}
