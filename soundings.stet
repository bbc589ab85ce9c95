// Compresses a river's soundings into a small file that never suggests extra water.

pub module

import ./src/clearance
import ./src/compress { compress, read_back, smallest_size }
import ./src/file
import ./src/grid
import ./src/passage

pub type Beam = clearance.Beam
pub type Cell = grid.Cell
pub type Channel = passage.Channel
pub type DecodeError = file.DecodeError
pub type Depth = grid.Depth
pub type Grid = grid.Grid
pub type Side = grid.Side

// How deep a boat sits, in the unit of the depths.
pub type Draft = Int where it > 0

pub data Boat { name: Text, draft: Draft }

// Each list of boats is in the order that they were given.
pub data Encoded {
  file: List<u8>,
  // The boats that can get through on the survey, but not on the chart that the file holds.
  lost: List<Boat>,
  // The boats that can't get through even on the survey.
  too_deep: List<Boat>,
}

// `budget_below` has the smallest budget that would do.
pub type EncodeError = budget_below(Int) | end_outside_grid(Cell)

EncodeError is Shown {
  fn text(self) -> Text {
    match self {
      :budget_below(size) => "the budget is less than the {size} bytes that a blank chart takes"
      :end_outside_grid(end) => "the channel's end at {end.x}, {end.y} is outside the grid"
    }
  }
}

// Compresses a survey into at most `budget` bytes. Check `lost` before you send the file.
pub fn encode(survey: Grid, channel: Channel, boats: [Boat], budget: Int) -> Encoded
    fails EncodeError {
  claim fails
    == (budget < smallest_size(survey)
      or not survey.has(channel.from.x, channel.from.y)
      or not survey.has(channel.to.x, channel.to.y))
  claim if succeeds { result.file.size <= budget }
  claim if succeeds {
    grid.is_cautious(decode(result.file, survey.width * survey.height), survey)
  }

  claim if succeeds {
    chart = decode(result.file, survey.width * survey.height)
    result.lost == boats.filter(
      boat => gets_through(boat, survey, channel) and not gets_through(boat, chart, channel)
    )
  }

  claim if succeeds {
    result.too_deep == boats.filter(boat => not gets_through(boat, survey, channel))
  }

  // The search is given the drafts of the boats that the survey lets through, and no others.
  claim before compress(_, _, wanted, _) {
    every boat in boats {
      gets_through(boat, survey, channel) == any draft in wanted { boat.draft == draft }
    }
  }

  claim before compress(_, _, wanted, _) {
    every draft in wanted {
      any boat in boats { boat.draft == draft }
    }
  }

  for end in [channel.from, channel.to] {
    if not survey.has(end.x, end.y) { fail :end_outside_grid(end) }
  }

  if budget < smallest_size(survey) { fail :budget_below(smallest_size(survey)) }

  surveyed_depth = controlling_depth(survey, channel)
  drafts = drafts_within(boats, surveyed_depth)
  bytes = compress(survey, channel, drafts, min(budget, 1 << 56))  // No list of bytes is longer.

  // The promises are checked, and the report is made, on what the receiver will really see.
  chart = read_back(bytes, survey)
  if bytes.size > budget { panic("the file is over its budget") }
  if not chart.errs_shallow_of(survey) { panic("the file shows water that wasn't sounded") }

  charted_depth = controlling_depth(chart, channel)
  Encoded {
    file: bytes,
    lost: boats.filter(boat => charted_depth < boat.draft <= surveyed_depth),
    too_deep: boats.filter(boat => boat.draft > surveyed_depth),
  }
}

// Returns each draft that's no deeper than `depth`, once, in rising order. The claims leave
// just one answer, so it can't depend on the order of the boats.
fn drafts_within(boats: [Boat], depth: Int) -> List<i16> {
  claim result.strictly_sorted((a, b) => a < b)
  claim every draft in result {
    draft <= depth and any boat in boats { boat.draft == draft }
  }

  claim every boat in boats {
    if boat.draft <= depth {
      any draft in result { boat.draft == draft }
    }
  }

  var drafts = boats.filter(boat => boat.draft <= depth).map(boat => i16(boat.draft)).sorted()
  drafts.dedup()
  drafts
}

spec fn gets_through(boat: Boat, depths: Grid, channel: Channel) -> Bool {
  passage.is_open(depths, channel, boat.draft, 1)
}

// This many cells take 512 MiB.
pub const default_max_cells = 1 << 28

// Returns the chart that a file holds. A few bytes can describe a huge chart, so one with more than
// `max_cells` is refused before any memory is taken for it.
pub fn decode(bytes: [u8], max_cells: Int = default_max_cells) -> Grid fails DecodeError {
  claim never panics
  claim terminates
  claim if succeeds { result.width * result.height <= max_cells }
  claim if succeeds { file.is_sealed(bytes) }

  file.read(bytes, max_cells)
}

// Returns the deepest draft that can get from one end of the channel to the other at this beam, or
// 0 if none can.
pub fn controlling_depth(depths: Grid, channel: Channel, beam: Beam = 1) -> Int {
  claim never panics
  claim terminates
  claim 0 <= result <= 32_767
  claim every draft: Draft {
    passage.is_open(depths, channel, draft, beam) == (draft <= result)
  }

  passage.controlling_depth(depths, channel, beam)
}

// Returns the widest beam that can get from one end of the channel to the other at this draft, or 0
// if none can.
pub fn controlling_width(depths: Grid, channel: Channel, draft: Draft) -> Int {
  claim never panics
  claim terminates
  claim 0 <= result <= min(depths.width, depths.height)
  claim every beam: Beam {
    passage.is_open(depths, channel, draft, beam) == (beam <= result)
  }

  passage.controlling_width(depths, channel, draft)
}
