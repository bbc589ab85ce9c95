// Why a boat of the draft that the flood returns can get through.
//
// Each cell joins the flood by one step from a cell that's already in it, so a trip leads there.

part of passage

// The grid as it was before the flood, and the cells where that began.
data Source { grid: Grid, start: Berth }

// This falls with each run that's flooded, which is why the flood ends.
spec fn known_count(grid: Grid) -> Int { grid.cells.count(depth => depth != unknown) }

spec fn Trip.joins(self, source: Source, x: Int, y: Int, draft: Int) -> Bool {
  (every cell in @cells { stored(source.grid, cell.x, cell.y) >= draft })
    and @is_unbroken()
    and @cells.first() is some(first)
    and source.start.has(first.x, first.y)
    and @cells.last() is some(end)
    and end.x == x
    and end.y == y
}

// Whether a boat can get from the source to a cell.
spec fn reaches(source: Source, x: Int, y: Int, draft: Int) -> Bool {
  opaque

  any trip: Trip { trip.joins(source, x, y, draft) }
}

spec fn arrives(source: Source, finish: Berth, draft: Int) -> Bool {
  any y in finish.top..finish.bottom {
    any x in finish.left..finish.right { reaches(source, x, y, draft) }
  }
}

proof fn starts_out(source: Source, x: Int, y: Int, draft: Int) {
  require source.start.has(x, y), 0 < draft <= stored(source.grid, x, y)
  claim reaches(source, x, y, draft)

  prove Trip { cells: [Cell { x, y }] }.joins(source, x, y, draft)
}

proof fn steps_to(source: Source, x: Int, y: Int, next_x: Int, next_y: Int, draft: Int) {
  require reaches(source, x, y, draft), (next_x - x).abs() + (next_y - y).abs() == 1
  require 0 < draft <= stored(source.grid, next_x, next_y)
  claim reaches(source, next_x, next_y, draft)

  next = Cell { x: next_x, y: next_y }
  prove every trip: Trip {
    if trip.joins(source, x, y, draft) {
      Trip { cells: trip.cells + [next] }.joins(source, next_x, next_y, draft)
    }
  }
}

// Part of a row, and the draft that the flood is working on.
spec data Run { start: Int, end: Int, y: Int, draft: Int }

spec fn Run.has(self, x: Int, y: Int) -> Bool { @start <= x < @end and y == @y }

spec fn Run.is_beside(self, x: Int, y: Int) -> Bool {
  (y == @y and (x == @start - 1 or x == @end)) or (@start <= x < @end and (y - @y).abs() == 1)
}

proof fn reaches_along(source: Source, run: Run, x: Int, to: Int) {
  require run.draft > 0, run.has(x, run.y), run.has(to, run.y), reaches(source, x, run.y, run.draft)
  require every at in run.start..run.end { stored(source.grid, at, run.y) >= run.draft }
  claim reaches(source, to, run.y, run.draft)
  decreases (to - x).abs()

  if to != x {
    nearer = if to > x { to - 1 } else { to + 1 }
    reaches_along(source, run, x, nearer)
    steps_to(source, nearer, run.y, to, run.y, run.draft)
  }
}

// The run was deep all along and could be no longer. It's now unknown, and nothing else changed.
spec fn is_taken(before: Grid, after: Grid, run: Run) -> Bool {
  after.width == before.width
    and after.height == before.height
    and stored(before, run.start - 1, run.y) < run.draft
    and stored(before, run.end, run.y) < run.draft
    and (every x in run.start..run.end { stored(before, x, run.y) >= run.draft })
    and every y in 0..before.height {
      every x in 0..before.width {
        stored(after, x, y) == if run.has(x, y) { unknown } else { stored(before, x, y) }
      }
    }
}

// Each new spot is in the run, and waits for the right draft.
spec fn only_adds(before: [List<Spot>], after: [List<Spot>], grid: Grid, run: Run) -> Bool {
  after.size == before.size and every level in 0..after.size {
    every spot in after[level] {
      before[level].has(spot)
        or (run.has(spot.x, spot.y) and level == min(stored(grid, spot.x, spot.y), run.draft))
    }
  }
}

// What `fill_run` does.
spec fn has_spread(before: Flood, after: Flood, run: Run) -> Bool {
  after.source == before.source
    and is_taken(before.unvisited, after.unvisited, run)
    and after.waiting.size == before.waiting.size
    and every level in 0..after.waiting.size {
      every spot in after.waiting[level] {
        before.waiting[level].has(spot)
          or (run.is_beside(spot.x, spot.y)
            and level == min(stored(after.unvisited, spot.x, spot.y), run.draft))
      }
    }
}

// The draft can reach each flooded cell, and each waiting one's own draft can reach that.
spec fn Flood.is_sound(self, draft: Int) -> Bool {
  0 < draft < @waiting.size
    and @unvisited.width == @source.grid.width
    and @unvisited.height == @source.grid.height
    and (every y in 0..@unvisited.height {
      every x in 0..@unvisited.width {
        stored(@unvisited, x, y) == stored(@source.grid, x, y)
          or (stored(@unvisited, x, y) == unknown and reaches(@source, x, y, draft))
      }
    })
    and every level in 1..draft + 1 {
      every spot in @waiting[level] { reaches(@source, spot.x, spot.y, level) }
    }
}

// Only water in the first berth is waiting, and that's all of it in the rows above `bottom`.
spec fn Flood.is_seeded(self, bottom: Int, draft: Int) -> Bool {
  start = @source.start
  (every level in 0..@waiting.size {
    every spot in @waiting[level] {
      start.has(spot.x, spot.y) and level == min(stored(@unvisited, spot.x, spot.y), draft)
    }
  })
    and every y in start.top..bottom {
      covers(@waiting, @unvisited, Run { start: start.left, end: start.right, y, draft })
    }
}

proof fn starts_sound(flood: Flood, draft: Int) {
  require flood.unvisited == flood.source.grid, 0 < draft < flood.waiting.size
  require flood.is_seeded(flood.source.start.bottom, draft)
  claim flood.is_sound(draft)

  prove every level in 1..draft + 1 {
    every spot in flood.waiting[level] { reaches(flood.source, spot.x, spot.y, level) }
  } by {
    starts_out(flood.source, spot.x, spot.y, level)
  }
}

proof fn stays_sound(before: Flood, after: Flood, run: Run, seed: Int) {
  require before.is_sound(run.draft), has_spread(before, after, run)
  require run.has(seed, run.y), reaches(before.source, seed, run.y, run.draft)
  claim after.is_sound(run.draft)

  source = before.source

  prove every x in run.start..run.end { reaches(source, x, run.y, run.draft) } by {
    reaches_along(source, run, seed, x)
  }

  prove every level in 1..run.draft + 1 {
    every spot in after.waiting[level] { reaches(source, spot.x, spot.y, level) }
  } by {
    if not before.waiting[level].has(spot) {
      x = max(run.start, min(Int(spot.x), run.end - 1))
      steps_to(source, x, run.y, spot.x, spot.y, level)
    }
  }
}
