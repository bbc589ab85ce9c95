// Why no deeper draft than the flood's answer can get through.
//
// All the water that borders the flood is waiting. So once nothing waits for a draft, no cell on
// the border is that deep, and such a boat can't leave the flood.

part of passage

spec fn Flood.has(self, x: Int, y: Int) -> Bool {
  stored(@unvisited, x, y) != stored(@source.grid, x, y)
}

spec fn Flood.avoids(self, finish: Berth) -> Bool {
  every y in finish.top..finish.bottom {
    every x in finish.left..finish.right { not @has(x, y) }
  }
}

spec fn Flood.borders(self, x: Int, y: Int) -> Bool {
  opaque

  @source.start.has(x, y) or @has(x - 1, y) or @has(x + 1, y) or @has(x, y - 1) or @has(x, y + 1)
}

spec fn is_listed(spots: [Spot], x: Int, y: Int) -> Bool {
  any spot in spots { spot.x == x and spot.y == y }
}

// Whether a cell is dry, is waiting, or carries on a deep run from the cell on its left.
spec fn Flood.will_reach(self, x: Int, y: Int, draft: Int) -> Bool {
  depth = stored(@unvisited, x, y)
  depth <= 0
    or is_listed(@waiting[min(depth, draft)], x, y)
    or (depth >= draft and stored(@unvisited, x - 1, y) >= draft and @borders(x - 1, y))
}

// The flood will reach every cell on its border.
spec fn Flood.is_complete(self, draft: Int) -> Bool {
  0 < draft < @waiting.size and every y in 0..@unvisited.height {
    every x in 0..@unvisited.width {
      if @borders(x, y) { @will_reach(x, y, draft) }
    }
  }
}

// The same, just after a spot was taken from the draft's list.
spec fn Flood.is_complete_but(self, seed_x: Int, seed_y: Int, draft: Int) -> Bool {
  0 < draft < @waiting.size and every y in 0..@unvisited.height {
    every x in 0..@unvisited.width {
      if @borders(x, y) {
        @will_reach(x, y, draft)
          or (x == seed_x and y == seed_y and stored(@unvisited, x, y) >= draft)
      }
    }
  }
}

spec fn keeps(before: [List<Spot>], after: [List<Spot>]) -> Bool {
  after.size == before.size and every level in 0..before.size {
    every spot in before[level] { after[level].has(spot) }
  }
}

// What `queue` does for the cells that it's given.
spec fn covers(waiting: [List<Spot>], grid: Grid, run: Run) -> Bool {
  0 < run.draft < waiting.size and every x in run.start..run.end {
    depth = stored(grid, x, run.y)
    depth <= 0
      or is_listed(waiting[min(depth, run.draft)], x, run.y)
      or (depth >= run.draft and x > run.start and stored(grid, x - 1, run.y) >= run.draft)
  }
}

spec fn has_queued_around(before: Flood, after: Flood, run: Run) -> Bool {
  keeps(before.waiting, after.waiting)
    and covers(after.waiting, after.unvisited, Run { ..run, start: run.start - 1, end: run.start })
    and covers(after.waiting, after.unvisited, Run { ..run, start: run.end, end: run.end + 1 })
    and covers(after.waiting, after.unvisited, Run { ..run, y: run.y - 1 })
    and covers(after.waiting, after.unvisited, Run { ..run, y: run.y + 1 })
}

// The flood gains just the run, and so its border gains just the cells in the run and beside it.
proof fn border_grows(before: Flood, after: Flood, run: Run, x: Int, y: Int) {
  require before.is_sound(run.draft), has_spread(before, after, run), run.start < run.end
  claim if before.borders(x, y) or run.is_beside(x, y) { after.borders(x, y) }
  claim if after.borders(x, y) { before.borders(x, y) or run.is_beside(x, y) or run.has(x, y) }
}

proof fn flood_grows(before: Flood, after: Flood, run: Run, x: Int, y: Int) {
  require before.is_sound(run.draft), has_spread(before, after, run)
  claim after.has(x, y) == (before.has(x, y) or run.has(x, y))
  claim stored(after.unvisited, x, y)
    == if run.has(x, y) { unknown } else { stored(before.unvisited, x, y) }
}

proof fn starts_complete(flood: Flood, draft: Int) {
  require flood.unvisited == flood.source.grid, 0 < draft < flood.waiting.size
  require flood.is_seeded(flood.source.start.bottom, draft)
  claim flood.is_complete(draft)
}

proof fn stays_complete(before: Flood, after: Flood, run: Run, seed: Int) {
  require before.is_sound(run.draft), before.is_complete_but(seed, run.y, run.draft)
  require has_spread(before, after, run),
    has_queued_around(before, after, run),
    run.has(seed, run.y)
  claim after.is_complete(run.draft)

  prove every y in 0..after.unvisited.height {
    every x in 0..after.unvisited.width {
      if after.borders(x, y) { after.will_reach(x, y, run.draft) }
    }
  } by {
    border_grows(before, after, run, x, y)
    border_grows(before, after, run, x - 1, y)
    flood_grows(before, after, run, x, y)
    flood_grows(before, after, run, x - 1, y)
  }
}

proof fn border_is_shallow(flood: Flood, x: Int, y: Int, draft: Int) {
  require flood.is_complete(draft), flood.waiting[draft].is_empty(), flood.borders(x, y)
  claim stored(flood.unvisited, x, y) < draft
  decreases max(x + 1, 0)

  if x >= 0 and flood.borders(x - 1, y) { border_is_shallow(flood, x - 1, y, draft) }
}

proof fn stays_in_flood(flood: Flood, trip: Trip, end: Cell, at: Int, draft: Int) {
  require flood.is_complete(draft), flood.waiting[draft].is_empty()
  require trip.joins(flood.source, end.x, end.y, draft)
  require 0 <= at < trip.cells.size
  claim flood.has(trip.cells[at].x, trip.cells[at].y)
  decreases at

  cell = trip.cells[at]
  if at > 0 { stays_in_flood(flood, trip, end, at - 1, draft) }
  border_is_shallow(flood, cell.x, cell.y, draft)
}

proof fn stays_short(flood: Flood, end: Cell, draft: Int) {
  require flood.is_complete(draft), flood.waiting[draft].is_empty(), not flood.has(end.x, end.y)
  claim not reaches(flood.source, end.x, end.y, draft)

  prove every trip: Trip {
    if trip.joins(flood.source, end.x, end.y, draft) { flood.has(end.x, end.y) }
  } by {
    stays_in_flood(flood, trip, end, trip.cells.size - 1, draft)
  }
}

// A draft that has run out of cells can't reach one outside the flood, and the next can carry on.
proof fn is_spent(flood: Flood, finish: Berth, draft: Int) {
  require flood.is_sound(draft), flood.is_complete(draft), flood.waiting[draft].is_empty()
  require flood.avoids(finish)
  claim not arrives(flood.source, finish, draft)
  claim draft == 1 or flood.is_sound(draft - 1)
  claim draft == 1 or flood.is_complete(draft - 1)

  prove every y in finish.top..finish.bottom {
    every x in finish.left..finish.right { not reaches(flood.source, x, y, draft) }
  } by {
    stays_short(flood, Cell { x, y }, draft)
  }
}
