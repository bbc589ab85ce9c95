// Grids for the other tests, and a plain model of where a boat can go.

import random
import ./grid { Cell, Grid }
import ./passage { Channel }

// Reads a map with a row on each line. A digit is that many hundreds, and a dot is unsurveyed.
pub fn drawn(map: Str) -> Grid {
  rows = map.lines()
  Grid.filled_by(rows[0].size, rows.size, (x, y) => 100 * (try rows[y][x].to_digit(10)))
}

pub type Bed = sloping | rough | holed | extreme
pub type SmallSide = Int where 1 <= it <= 24

// What a generated test needs for a small survey and a channel in it.
pub data Sample { bed: Bed, width: SmallSide, height: SmallSide, seed: u32 }

pub fn Sample.survey(self) -> Grid {
  var rng = random.new(@seed)
  across = rng.between(-9, 9)
  down = rng.between(-9, 9)
  Grid.filled_by(@width, @height, (x, y) => match @bed {
    :sloping => 300 + across * x + down * y + rng.below(6)
    :rough => rng.between(-50, 600)
    :holed => if rng.chance(0.15) { none } else { 300 + across * x + rng.below(200) }
    :extreme => [-32_767, 0, 1, 32_766, 32_767, 32_767, 32_767].get(rng.below(8))
  })
}

pub fn Sample.channel(self) -> Channel {
  var rng = random.stream(@seed, 1)
  from = Cell { x: rng.below(@width), y: rng.below(@height) }
  Channel { from, to: Cell { x: rng.below(@width), y: rng.below(@height) } }
}

pub fn corner_to_corner(grid: Grid) -> Channel {
  Channel { from: Cell { x: 0, y: 0 }, to: Cell { x: grid.width - 1, y: grid.height - 1 } }
}

// The model, which tries every step from every cell that the boat can reach.
pub fn can_pass(grid: Grid, channel: Channel, draft: Int) -> Bool {
  var reached = Set<(Int, Int)>(), to_try: List<(Int, Int)> = [(channel.from.x, channel.from.y)]
  while to_try.pop() is some((x, y)) {
    if grid.at(x, y) is some(depth) and depth >= draft and not reached.has((x, y)) {
      reached.add((x, y))
      to_try.extend([(x - 1, y), (x + 1, y), (x, y - 1), (x, y + 1)])
    }
  }

  reached.has((channel.to.x, channel.to.y))
}
