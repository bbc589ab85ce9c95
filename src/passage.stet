// Works out which boats can get from one end of a channel to the other.

part beam_proof, flood_proof, flood_limit_proof

import ./clearance { Beam, Berth, berth, clearances, floats, is_clearance }
import ./grid { Cell, Grid, stored, unknown }

// The two ends of a channel.
pub data Channel { from: Cell, to: Cell }

// The size of a boat. Hulls are ordered by beam, and then by draft.
pub data Hull { beam: Beam, draft: i16 }

pub Hull is Ordered

// The cells that a boat's top left corner goes through, in order.
pub spec data Trip { cells: List<Cell> }

// A boat moves one cell at a time, along a row or a column, and has to float at each step.
pub spec fn Trip.is_possible(self, grid: Grid, draft: Int, beam: Int) -> Bool {
  (every cell in @cells { floats(grid, cell.x, cell.y, draft, beam) }) and @is_unbroken()
}

pub spec fn Trip.is_unbroken(self) -> Bool {
  every i in 1..@cells.size {
    (@cells[i].x - @cells[i - 1].x).abs() + (@cells[i].y - @cells[i - 1].y).abs() == 1
  }
}

pub spec fn is_over(corner: Cell, beam: Int, end: Cell) -> Bool {
  corner.x <= end.x < corner.x + beam and corner.y <= end.y < corner.y + beam
}

// A boat may start in any position that covers one end, and finish in any that covers the other.
pub spec fn Trip.runs(self, channel: Channel, beam: Int) -> Bool {
  @cells.size > 0
    and is_over(@cells[0], beam, channel.from)
    and is_over(@cells[@cells.size - 1], beam, channel.to)
}

pub spec fn is_open(grid: Grid, channel: Channel, draft: Int, beam: Int) -> Bool {
  opaque
  any trip: Trip {
    trip.is_possible(grid, draft, beam) and trip.runs(channel, beam)
  }
}

// Returns the deepest draft that can get through at this beam, or 0 if none can.
pub fn controlling_depth(grid: Grid, channel: Channel, beam: Beam = 1) -> Int {
  claim 0 <= result <= 32_767
  claim result == 0 or is_open(grid, channel, result, beam)
  claim not is_open(grid, channel, result + 1, beam)

  proof every_open_fits(grid, channel, beam)
  Channel { from, to } = channel
  deepest = min(grid.at(from.x, from.y) else return 0, grid.at(to.x, to.y) else return 0)
  if deepest <= 0 or beam > min(grid.width, grid.height) { return 0 }

  least = clearances(grid, beam)
  start = berth(grid, from, beam)
  finish = berth(grid, to, beam)
  prove every draft in 1..32_769 {
    is_open(grid, channel, draft, beam) == arrives(Source { grid: least, start }, finish, draft)
  } by {
    is_open_in(least, grid, channel, draft, beam)
  }

  deepest_between(least, start, finish, deepest)
}

// Returns the widest beam that can get through at this draft, or 0 if none can. A narrower boat can
// follow wherever a wider one goes, which lets this bisect.
pub fn controlling_width(grid: Grid, channel: Channel, draft: Int) -> Int {
  require draft > 0
  claim 0 <= result <= min(grid.width, grid.height)
  claim result == 0 or is_open(grid, channel, draft, result)
  claim not is_open(grid, channel, draft, result + 1)

  var passing = 0, stopped = min(grid.width, grid.height) + 1
  while passing + 1 < stopped {
    // The answer is always between the two.
    invariant passing == 0 or is_open(grid, channel, draft, passing)
    invariant not is_open(grid, channel, draft, stopped)
    decreases stopped - passing

    beam = (passing + stopped) / 2
    proof eases(grid, channel)
    if controlling_depth(grid, channel, beam) >= draft { passing = beam } else { stopped = beam }
  }

  passing
}

// Returns the deepest draft, up to `deepest`, at which a line of cells joins the two berths.
//
// This floods outward from one berth, deepest water first, so one pass answers for every draft.
fn deepest_between(take grid: Grid, start: Berth, finish: Berth, deepest: Int) -> Int {
  proved require 0 < deepest <= 32_767
  proved require 0 <= start.left < start.right <= grid.width
  proved require 0 <= start.top < start.bottom <= grid.height
  claim 0 <= result <= deepest
  claim result == 0 or arrives(Source { grid: old grid, start }, finish, result)
  claim result == deepest or not arrives(Source { grid: old grid, start }, finish, result + 1)

  spec source = Source { grid, start }
  var flood = Flood {
    source: proof_only(source),
    unvisited: grid,
    waiting: List.filled(deepest + 1, List<Spot>()),
  }

  for y in start.top..start.bottom {
    invariant flood.source == source and flood.unvisited == source.grid
    invariant flood.waiting.size == deepest + 1 and flood.is_seeded(y, deepest)

    flood.queue(start.left, start.right, y, i16(deepest))
  }

  proof starts_sound(flood, deepest)
  proof starts_complete(flood, deepest)
  for draft in reverse 1..deepest + 1 {
    invariant flood.source == source and flood.waiting.size == deepest + 1

    // Here `draft` is the last one that was tried, and it didn't get through.
    invariant draft > deepest or not arrives(source, finish, draft)
    invariant draft == 1 or (flood.is_sound(draft - 1) and flood.is_complete(draft - 1))
    invariant flood.avoids(finish)

    while flood.waiting[draft].pop() is some(spot) {
      invariant flood.source == source and flood.waiting.size == deepest + 1
      invariant flood.is_sound(draft) and flood.is_complete(draft)
      invariant flood.avoids(finish)
      decreases (known_count(flood.unvisited), flood.waiting[draft].size)

      if flood.fill_run(Int(spot.x), Int(spot.y), i16(draft), finish) { return draft }
    }

    proof is_spent(flood, finish, draft)
  }

  0
}

// A cell in half the space, since a rough bed leaves many waiting.
data Spot { x: u32, y: u32 }

type Flood {
  // The grid, with each cell made unknown once the flood has reached it.
  unvisited: Grid,
  // The cells beside the flood, listed under the draft at which it will spread to them.
  waiting: List<List<Spot>>,
  source: ProofOnly<Source>,
}

// Floods as much of a row as the draft can reach from one cell, and queues the cells around that.
// Returns whether any of the run is in `finish`.
fn Flood.fill_run(edit self, x: Int, y: Int, draft: i16, finish: Berth) -> Bool {
  proved require @is_sound(draft) and reaches(@source, x, y, draft)
  proved require @is_complete_but(x, y, draft)
  claim @source == old @source and @waiting.size == old @waiting.size
  claim @is_sound(draft) and @is_complete(draft)
  claim self == old self or known_count(@unvisited) < known_count(old @unvisited)
  claim if result { arrives(@source, finish, draft) }
  claim if not result and (old self).avoids(finish) { @avoids(finish) }

  if @unvisited.stored_at(x, y) < draft { return false }

  (start, end) = take_run(edit @unvisited, x, y, draft)
  if start > 0 { @queue(start - 1, start, y, draft) }
  if end < @unvisited.width { @queue(end, end + 1, y, draft) }
  if y > 0 { @queue(start, end, y - 1, draft) }
  if y + 1 < @unvisited.height { @queue(start, end, y + 1, draft) }

  spec run = Run { start, end, y, draft }

  // This says all that the proofs need to know of the code above.
  prove has_spread(old self, self, run) and has_queued_around(old self, self, run)
  proof stays_sound(old self, self, run, x)
  proof stays_complete(old self, self, run, x)

  finish.top <= y < finish.bottom and max(start, finish.left) < min(end, finish.right)
}

// Finds the longest run of deep cells through x and y, makes it unknown, and returns its ends.
inline fn take_run(edit grid: Grid, x: Int, y: Int, draft: i16) -> (Int, Int) {
  proved require draft > 0 and stored(grid, x, y) >= draft
  claim 0 <= result.0 <= x < result.1 <= grid.width
  claim is_taken(old grid, grid, Run { start: result.0, end: result.1, y, draft })
  claim known_count(grid) < known_count(old grid)

  width = grid.width
  edit row = grid.cells[y * width..(y + 1) * width]
  var start = x, end = x + 1
  while start > 0 and row[start - 1] >= draft { start -= 1 }
  while end < width and row[end] >= draft { end += 1 }
  row[start..end].fill(unknown)
  (start, end)
}

// Queues the water in part of a row. One cell stands for each run that's deep enough already.
inline fn Flood.queue(edit self, start: Int, end: Int, y: Int, draft: i16) {
  proved require 0 <= start <= end <= @unvisited.width and 0 <= y < @unvisited.height
  proved require 0 < draft < @waiting.size
  claim @unvisited == old @unvisited and @source == old @source
  claim only_adds(old @waiting, @waiting, @unvisited, Run { start, end, y, draft })
  claim keeps(old @waiting, @waiting)
  claim covers(@waiting, @unvisited, Run { start, end, y, draft })

  row_start = y * @unvisited.width
  var is_in_run = false
  for i, depth in @unvisited.cells[row_start + start..row_start + end] {
    invariant is_in_run == (i > 0 and stored(@unvisited, start + i - 1, y) >= draft)

    is_deep_enough = depth >= draft
    if depth > 0 and not (is_deep_enough and is_in_run) {
      @waiting[min(depth, draft)].push(Spot { x: u32(start + i), y: u32(y) })
    }

    is_in_run = is_deep_enough
  }
}
