// Why the flood answers for a wide boat, and why a smaller boat can go wherever a larger one can.

part of passage

proof fn floats_over(grid: Grid, corner: Cell, cell: Cell, draft: Int, beam: Int) {
  require floats(grid, corner.x, corner.y, draft, beam), is_over(corner, beam, cell)
  claim grid.at(cell.x, cell.y) is some(depth) and depth >= draft
}

// A boat that gets through fits on the grid, and floats over both ends.
proof fn open_fits(grid: Grid, channel: Channel, draft: Int, beam: Int) {
  require draft > 0, beam > 0
  claim if is_open(grid, channel, draft, beam) {
    beam <= min(grid.width, grid.height)
      and stored(grid, channel.from.x, channel.from.y) >= draft
      and stored(grid, channel.to.x, channel.to.y) >= draft
  }

  prove every trip: Trip {
    if trip.is_possible(grid, draft, beam) and trip.runs(channel, beam) {
      stored(grid, channel.from.x, channel.from.y) >= draft
        and stored(grid, channel.to.x, channel.to.y) >= draft
    }
  } by {
    floats_over(grid, trip.cells[0], channel.from, draft, beam)
    floats_over(grid, trip.cells[trip.cells.size - 1], channel.to, draft, beam)
  }
}

proof fn every_open_fits(grid: Grid, channel: Channel, beam: Int) {
  require beam > 0
  claim every draft in 1..32_769 {
    if is_open(grid, channel, draft, beam) {
      beam <= min(grid.width, grid.height)
        and stored(grid, channel.from.x, channel.from.y) >= draft
        and stored(grid, channel.to.x, channel.to.y) >= draft
    }
  } by {
    open_fits(grid, channel, draft, beam)
  }
}

// A wide boat's trips are those of a boat of one cell on the clearances.
proof fn is_open_in(least: Grid, grid: Grid, channel: Channel, draft: Int, beam: Beam) {
  require is_clearance(least, grid, beam), 0 < draft <= 32_768
  require grid.has(channel.from.x, channel.from.y), grid.has(channel.to.x, channel.to.y)

  spec source = Source { grid: least, start: berth(grid, channel.from, beam) }
  spec finish = berth(grid, channel.to, beam)
  claim is_open(grid, channel, draft, beam) == arrives(source, finish, draft)

  prove every trip: Trip {
    if trip.is_possible(grid, draft, beam) and trip.runs(channel, beam) {
      end = trip.cells[trip.cells.size - 1]
      finish.has(end.x, end.y)
        and trip.joins(source, end.x, end.y, draft)
        and reaches(source, end.x, end.y, draft)
    }
  }
}

// Whether a boat can get from one position to another.
spec fn sails(grid: Grid, from: Cell, to: Cell, draft: Int, beam: Int) -> Bool {
  opaque

  any trip: Trip {
    trip.is_possible(grid, draft, beam) and trip.cells.first() == from and trip.cells.last() == to
  }
}

// A trip can start or finish one step further on.
proof fn sails_further(grid: Grid, from: Cell, to: Cell, next: Cell, draft: Int, beam: Int) {
  require sails(grid, from, to, draft, beam), floats(grid, next.x, next.y, draft, beam)
  claim if (next.x - to.x).abs() + (next.y - to.y).abs() <= 1 {
    sails(grid, from, next, draft, beam)
  }

  claim if (next.x - from.x).abs() + (next.y - from.y).abs() <= 1 {
    sails(grid, next, to, draft, beam)
  }

  prove every trip: Trip {
    if trip.is_possible(grid, draft, beam)
        and trip.cells.last() == to
        and (next.x - to.x).abs() + (next.y - to.y).abs() == 1 {
      Trip { cells: trip.cells + [next] }.is_possible(grid, draft, beam)
    }
  }

  prove every trip: Trip {
    if trip.is_possible(grid, draft, beam)
        and trip.cells.first() == from
        and (next.x - from.x).abs() + (next.y - from.y).abs() == 1 {
      Trip { cells: [next] + trip.cells }.is_possible(grid, draft, beam)
    }
  }
}

// A boat that's one cell narrower keeps to the wider one's top left corner. At each end it may then
// fall short by a column and a row, so it takes those steps within the wider one's square.
proof fn follows(grid: Grid, channel: Channel, trip: Trip, draft: Int, beam: Int) {
  require beam > 0, trip.is_possible(grid, draft, beam + 1), trip.runs(channel, beam + 1)
  claim is_open(grid, channel, draft, beam)

  first = trip.cells[0]
  last = trip.cells[trip.cells.size - 1]
  start = Cell {
    x: max(first.x, channel.from.x - beam + 1),
    y: max(first.y, channel.from.y - beam + 1),
  }

  finish = Cell { x: max(last.x, channel.to.x - beam + 1), y: max(last.y, channel.to.y - beam + 1) }
  sails_further(grid, first, last, Cell { x: start.x, y: first.y }, draft, beam)
  sails_further(grid, Cell { x: start.x, y: first.y }, last, start, draft, beam)
  sails_further(grid, start, last, Cell { x: finish.x, y: last.y }, draft, beam)
  sails_further(grid, start, Cell { x: finish.x, y: last.y }, finish, draft, beam)
}

proof fn narrower_passes(grid: Grid, channel: Channel, draft: Int, beam: Int, wider: Int) {
  require 0 < beam <= wider
  claim if is_open(grid, channel, draft, wider) { is_open(grid, channel, draft, beam) }
  decreases wider - beam

  if beam < wider {
    narrower_passes(grid, channel, draft, beam + 1, wider)
    prove every trip: Trip {
      if trip.is_possible(grid, draft, beam + 1) and trip.runs(channel, beam + 1) {
        is_open(grid, channel, draft, beam)
      }
    } by {
      follows(grid, channel, trip, draft, beam)
    }
  }
}

// Wherever a boat gets through, so does a shallower one, and so does a narrower one.
pub proof fn eases(grid: Grid, channel: Channel) {
  claim every beam: Beam {
    every deeper: Int {
      every draft: Int {
        if draft <= deeper and is_open(grid, channel, deeper, beam) {
          is_open(grid, channel, draft, beam)
        }
      }
    }
  }

  claim every draft: Int {
    every wider: Beam {
      every beam: Beam {
        if beam <= wider and is_open(grid, channel, draft, wider) {
          is_open(grid, channel, draft, beam)
        }
      }
    }
  } by {
    narrower_passes(grid, channel, draft, beam, wider)
  }
}
