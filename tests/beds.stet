// The surveys that were made by hand, and the one way to make boats for a test. It isn't a .tests
// file, so that the scripts in test/ and slow/ can import it too.

import soundings { Boat, Cell, Channel, Depth, Grid }

// Each size is a draft and a beam.
pub fn fleet(sizes: [(Int, Int)]) -> List<Boat> {
  sizes.map(((draft, beam)) => Boat { name: "{draft} by {beam}", draft, beam })
}

pub fn one_cell_fleet(drafts: [Int]) -> List<Boat> { fleet(drafts.map(draft => (draft, 1))) }

pub fn between(from_x: Int, from_y: Int, to_x: Int, to_y: Int) -> Channel {
  Channel { from: Cell { x: from_x, y: from_y }, to: Cell { x: to_x, y: to_y } }
}

// This is README.md's.
pub fn trench() -> Grid {
  Grid.filled_by(200, 40, (_, y) => if y < 2 { none } else { Depth.of(300 - 12 * (y - 21).abs()) })
}

pub const along_the_trench = between(0, 21, 199, 21)

// A deep cut one cell wide runs along one side of it, and a shallow one of six along the other.
pub fn island() -> Grid {
  Grid.filled_by(64, 32, (x, y) => {
    if x <= 7 or x >= 56 or y == 2 { 400 } else if 20 <= y <= 25 { 200 } else { -50 }
  })
}

pub const past_the_island = between(0, 12, 63, 12)

// Three canals join two basins, and each is the only way for one boat. The narrower, the deeper.
// Below them is a lumpy lake that leads nowhere.
pub fn canals() -> Grid {
  Grid.filled_by(64, 64, (x, y) => match y {
    33.. => 2000 + 900 * ((x / 4 + y / 4) % 3)
    32 => 0
    _ if x < 8 or x >= 56 => 500
    3 => 400
    9..=11 => 300
    17..=21 => 200
    else => 0
  })
}

pub const along_the_canals = between(0, 0, 63, 0)

// A lumpy lake takes the lower half. Above it, a cut two cells wide is only just deep enough.
pub fn cut_and_lake() -> Grid {
  Grid.filled_by(32, 32, (x, y) => {
    if y >= 16 {
      2000 + 900 * ((x / 4 + y / 4) % 3)
    } else if y == 5 or y == 6 {
      210 + x % 3
    } else {
      190
    }
  })
}

pub const along_the_cut = between(0, 5, 31, 6)

pub fn long_shelf() -> Grid { shelf(16_000, 62) }

pub fn short_shelf() -> Grid { shelf(1024, 61) }

// An even slope, with a deep gully from `first_deep_row` on.
fn shelf(length: Int, first_deep_row: Int) -> Grid {
  Grid.filled_by(
    length,
    64,
    (_, y) => Depth.of(if y >= first_deep_row { 800 } else { 100 + 4 * y }),
  )
}

pub fn gapped_reach() -> Grid {
  Grid.filled_by(1024, 64, (x, y) => if y == 30 and x % 16 == 0 {
    none
  } else {
    Depth.of(100 + 4 * y)
  })
}

pub fn along_the_last_row(survey: Grid) -> Channel { between(0, 63, survey.width - 1, 63) }

// These are for the demo's river at 1024 by 256, where the last costs far more than the others.
pub const barges = [(120, 9), (130, 9), (140, 9), (285, 9)]
