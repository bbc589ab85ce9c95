// Compresses a river's soundings into a small file that never suggests extra water.

pub module

import ./src/clearance
import ./src/coarse
import ./src/compress { compress, smallest_size }
import ./src/file { read_back }
import ./src/grid
import ./src/passage { Hull }

pub type Beam = clearance.Beam
pub type Cell = grid.Cell
pub type Channel = passage.Channel
pub type DecodeError = file.DecodeError
pub type Depth = grid.Depth
pub type Factor = coarse.Factor
pub type Grid = grid.Grid
pub type Side = grid.Side

// How deep a boat sits, in the unit of the depths.
pub type Draft = Int where it > 0

// A boat covers a square of `beam` cells on a side, whichever way it's heading.
pub data Boat { name: Text, draft: Draft, beam: Beam = 1 }

// A boat is in one list at most, and each is in the order that the boats were given.
pub data Encoded {
  file: List<u8>,
  // The boats that can get through on the survey, but not on the chart that the file holds.
  lost: List<Boat>,
  // The boats whose draft can't get through the survey, even at a beam of 1.
  too_deep: List<Boat>,
  // The boats whose draft can get through the survey at a beam of 1, but not at their own.
  too_wide: List<Boat> = [],
}

// `budget_below` has the smallest budget that would do.
pub type EncodeError = budget_below(Int) | end_outside_grid(Cell)

EncodeError is Shown {
  fn text(self) -> Text {
    match self {
      :budget_below(size) => "the budget is less than the {size} bytes that a blank chart takes"
      :end_outside_grid(end) => "the channel's end at {end.x}, {end.y} is outside the grid"
    }
  }
}

// Compresses a survey into at most `budget` bytes. Check `lost` before you send the file.
pub fn encode(survey: Grid, channel: Channel, boats: [Boat], budget: Int) -> Encoded
    fails EncodeError {
  claim fails
    == (budget < smallest_size(survey)
      or not survey.has(channel.from.x, channel.from.y)
      or not survey.has(channel.to.x, channel.to.y))
  claim if succeeds { result.file.size <= budget }
  claim if succeeds {
    grid.is_cautious(decode(result.file, survey.width * survey.height), survey)
  }

  claim if succeeds {
    chart = decode(result.file, survey.width * survey.height)
    result.lost == boats.filter(
      boat => gets_through(boat, survey, channel) and not gets_through(boat, chart, channel)
    )
  }

  claim if succeeds {
    result.too_deep == boats.filter(boat => not draft_gets_through(boat, survey, channel))
  }

  claim if succeeds {
    result.too_wide == boats.filter(
      boat => draft_gets_through(boat, survey, channel) and not gets_through(boat, survey, channel)
    )
  }

  // No boat sets out unwarned and runs aground, and none is given two reasons to stay.
  claim if succeeds {
    chart = decode(result.file, survey.width * survey.height)
    every boat in boats {
      warnings =
        Int(result.lost.has(boat)) + Int(result.too_deep.has(boat)) + Int(result.too_wide.has(boat))
      warnings == 1 or (warnings == 0 and gets_through(boat, chart, channel))
    }
  }

  // The search is given the hulls of the boats that the survey lets through, and no others.
  claim before compress(_, _, wanted, _) {
    every boat in boats {
      gets_through(boat, survey, channel) == any hull in wanted { boat.has(hull) }
    }
  }

  claim before compress(_, _, wanted, _) {
    every hull in wanted {
      any boat in boats { boat.has(hull) }
    }
  }

  for end in [channel.from, channel.to] {
    if not survey.has(end.x, end.y) { fail :end_outside_grid(end) }
  }

  if budget < smallest_size(survey) { fail :budget_below(smallest_size(survey)) }

  surveyed = Limits.new(survey, channel, boats)
  passing = boats.filter(boat => surveyed.admit(boat))
  prove passing == boats.filter(boat => gets_through(boat, survey, channel))
  bytes = compress(survey, channel, hulls_of(passing), min(budget, 1 << 56))  // No list is longer.

  // The promises are checked, and the report is made, on what the receiver will really see.
  chart = read_back(bytes, survey)
  if bytes.size > budget { panic("the file is over its budget") }
  if not chart.errs_shallow_of(survey) { panic("the file shows water that wasn't sounded") }

  proof passage.eases(survey, channel)
  proof filters_twice(
    boats,
    boat => gets_through(boat, survey, channel),
    boat => not gets_through(boat, chart, channel),
  )
  Encoded {
    file: bytes,
    lost: stopped_by(chart, channel, passing),
    too_deep: boats.filter(boat => not surveyed.admit_draft(boat)),
    too_wide: boats.filter(boat => surveyed.admit_draft(boat) and not surveyed.admit(boat)),
  }
}

fn stopped_by(chart: Grid, channel: Channel, boats: [Boat]) -> List<Boat> {
  claim result == boats.filter(boat => not gets_through(boat, chart, channel))

  charted = Limits.new(chart, channel, boats)
  boats.filter(boat => not charted.admit(boat))
}

// A grid's controlling depth at a beam of 1, and at that of each boat.
data Limits { depth_by_beam: Map<Int, Int> }

// Boats of one beam share a search, however many there are.
fn Limits.new(depths: Grid, channel: Channel, boats: [Boat]) -> Limits {
  claim every boat in boats {
    result.depth_by_beam.has(1)
      and result.depth_by_beam.has(boat.beam)
      and result.admit(boat) == gets_through(boat, depths, channel)
      and result.admit_draft(boat) == draft_gets_through(boat, depths, channel)
  }

  var depth_by_beam = Map<Int, Int>()
  depth_by_beam[1] = controlling_depth(depths, channel)
  for at, boat in boats {
    invariant depth_by_beam.has(1) and every done in boats[..at] { depth_by_beam.has(done.beam) }
    invariant every beam, depth in depth_by_beam {
      every draft: Draft {
        passage.is_open(depths, channel, draft, beam) == (draft <= depth)
      }
    }

    if not depth_by_beam.has(boat.beam) {
      depth_by_beam[boat.beam] = controlling_depth(depths, channel, boat.beam)
    }
  }

  Limits { depth_by_beam }
}

fn Limits.admit(self, boat: Boat) -> Bool { boat.draft <= @depth_by_beam[boat.beam] }

fn Limits.admit_draft(self, boat: Boat) -> Bool { boat.draft <= @depth_by_beam[1] }

// Returns each boat's hull, once, in rising order. The claims leave just one answer, so it can't
// depend on the order of the boats.
fn hulls_of(boats: [Boat]) -> List<Hull> {
  claim result.strictly_sorted((a, b) => a < b)
  claim every hull in result {
    any boat in boats { boat.has(hull) }
  }

  claim every boat in boats {
    any hull in result { boat.has(hull) }
  }

  var hulls = boats.map(boat => Hull { beam: boat.beam, draft: i16(boat.draft) }).sorted()
  hulls.dedup()
  hulls
}

proof fn filters_twice(boats: [Boat], first: fn(Boat) -> Bool, second: fn(Boat) -> Bool) {
  claim boats.filter(first).filter(second) == boats.filter(boat => first(boat) and second(boat))
}

spec fn Boat.has(self, hull: Hull) -> Bool { @beam == hull.beam and @draft == hull.draft }

spec fn gets_through(boat: Boat, depths: Grid, channel: Channel) -> Bool {
  passage.is_open(depths, channel, boat.draft, boat.beam)
}

spec fn draft_gets_through(boat: Boat, depths: Grid, channel: Channel) -> Bool {
  passage.is_open(depths, channel, boat.draft, 1)
}

// This many cells take 512 MiB.
pub const default_max_cells = 1 << 28

// Returns the chart that a file holds. A few bytes can describe a huge chart, so one with more than
// `max_cells` is refused before any memory is taken for it.
pub fn decode(bytes: [u8], max_cells: Int = default_max_cells) -> Grid fails DecodeError {
  claim never panics
  claim terminates
  claim if succeeds { result.width * result.height <= max_cells }
  claim if succeeds { file.is_sealed(bytes) }

  file.read(bytes, max_cells)
}

// Returns the deepest draft that can get from one end of the channel to the other at this beam, or
// 0 if none can.
pub fn controlling_depth(depths: Grid, channel: Channel, beam: Beam = 1) -> Int {
  claim never panics
  claim terminates
  claim 0 <= result <= 32_767
  claim every draft: Draft {
    passage.is_open(depths, channel, draft, beam) == (draft <= result)
  }

  proof passage.eases(depths, channel)
  passage.controlling_depth(depths, channel, beam)
}

// Returns the widest beam that can get from one end of the channel to the other at this draft, or 0
// if none can.
pub fn controlling_width(depths: Grid, channel: Channel, draft: Draft) -> Int {
  claim never panics
  claim terminates
  claim 0 <= result <= min(depths.width, depths.height)
  claim every beam: Beam {
    passage.is_open(depths, channel, draft, beam) == (beam <= result)
  }

  proof passage.eases(depths, channel)
  passage.controlling_width(depths, channel, draft)
}

// Returns a grid with one cell for each square of `factor` cells on a side, starting at (0, 0). The
// cell has the square's shallowest depth, or is unknown if any of the square is. The squares of the
// last row and column may be cut short.
pub fn coarsen(depths: Grid, factor: Factor) -> Grid {
  claim never panics
  claim terminates
  claim result.width == depths.width.ceil_div(factor)
  claim result.height == depths.height.ceil_div(factor)

  // No shoal is skipped, and no place that nobody surveyed is given a depth.
  claim every y in 0..depths.height {
    every x in 0..depths.width {
      if result.at(x / factor, y / factor) is some(shown) {
        depths.at(x, y) is some(depth) and shown <= depth
      }
    }
  }

  // No more water is hidden than that takes, since each cell is a copy of one in its square.
  claim every row in 0..result.height {
    every column in 0..result.width {
      coarse.square_has(depths, column, row, factor, result.at(column, row))
    }
  }

  coarse.coarsen(depths, factor)
}
