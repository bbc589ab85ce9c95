// Grids for the other tests, and a plain model of where a boat can go.

import random
import ./grid { Cell, Depth, Grid, Side }
import ./passage { Channel, controlling_depth }

// Reads a map with a row on each line. A digit is that many hundreds, and a dot is unsurveyed.
pub fn drawn(map: Str) -> Grid {
  rows = map.lines()
  Grid.filled_by(rows[0].size, rows.size, (x, y) => 100 * (try rows[y][x].to_digit(10)))
}

pub type Bed = sloping | rough | holed | extreme | steep | stepped
pub type SmallSide = Int where 1 <= it <= 24
pub type SmallBeam = Int where 1 <= it <= 9

// What a generated test needs for a small survey and a channel in it.
pub data Sample { bed: Bed, width: SmallSide, height: SmallSide, seed: u32 }

pub fn Sample.survey(self) -> Grid { @bed.survey(@width, @height, @seed) }

pub fn Sample.channel(self) -> Channel { any_channel(@width, @height, @seed) }

pub fn Bed.survey(self, width: Side, height: Side, seed: u32) -> Grid {
  var rng = random.new(seed)
  across = rng.between(-9, 9)
  down = rng.between(-9, 9)
  Grid.filled_by(width, height, (x, y) => match self {
    :sloping => in_range(300 + across * x + down * y + rng.below(6))
    :rough => rng.between(-50, 600)
    :holed => if rng.chance(0.15) { none } else { in_range(300 + across * x + rng.below(200)) }
    :extreme => [-32_767, 0, 1, 32_766, 32_767, 32_767, 32_767].get(rng.below(8))
    // It ends where it runs out of the range of depths, so its planes do too.
    :steep => Depth.of(
      16_000 + 9000 * across * (x - width / 2) / width + 9000 * down * (y - height / 2) / height
    )
    // Level blocks of any depth, or none, whose edges don't line up with the patches'.
    :stepped => {
      var block = random.stream(seed, 2 + x / (12 + across) + width * (y / (12 + down)))
      Depth.of(if block.chance(0.1) { block.between(-65_535, 0) } else { block.below(32_768) })
    }
  })
}

fn in_range(depth: Int) -> Depth { depth.clamp(-32_767, 32_767) }

pub fn any_channel(width: Side, height: Side, seed: u32) -> Channel {
  var rng = random.stream(seed, 1)
  from = Cell { x: rng.below(width), y: rng.below(height) }
  Channel { from, to: Cell { x: rng.below(width), y: rng.below(height) } }
}

pub fn corner_to_corner(grid: Grid) -> Channel {
  Channel { from: Cell { x: 0, y: 0 }, to: Cell { x: grid.width - 1, y: grid.height - 1 } }
}

// Whether no cell of one grid has water that the other lacks, going by `at` alone.
pub fn is_within(chart: Grid, other: Grid) -> Bool {
  for y in 0..other.height {
    for x in 0..other.width {
      if chart.at(x, y) is some(shown) and shown > (other.at(x, y) else return false) {
        return false
      }
    }
  }

  chart.width == other.width and chart.height == other.height
}

// The model, which tries every step from every position that the boat can reach.
pub fn can_pass(grid: Grid, channel: Channel, draft: Int, beam: Int = 1) -> Bool {
  var reached = Set<(Int, Int)>()
  var to_try = square(channel.from.x - beam + 1, channel.from.y - beam + 1, beam)
  while to_try.pop() is some((x, y)) {
    if not reached.has((x, y)) and is_afloat(grid, x, y, draft, beam) {
      reached.add((x, y))
      to_try.extend([(x - 1, y), (x + 1, y), (x, y - 1), (x, y + 1)])
    }
  }

  reached.any(((x, y)) => x <= channel.to.x < x + beam and y <= channel.to.y < y + beam)
}

pub fn is_afloat(grid: Grid, left: Int, top: Int, draft: Int, beam: Int) -> Bool {
  for y in top..top + beam {
    for x in left..left + beam {
      if (grid.at(x, y) else return false) < draft { return false }
    }
  }

  true
}

fn square(left: Int, top: Int, side: Int) -> List<(Int, Int)> {
  List.filled_by(side * side, i => (left + i % side, top + i / side))
}

pub type RiverLength = Int where 16 <= it <= 64
pub type RiverBreadth = Int where 8 <= it <= 32

// A winding river with a bar across it, and several boats that it lets through. Unlike a Sample's,
// its route is long, so there's a wide range of budgets at which only some of the boats are served.
pub data River { length: RiverLength, breadth: RiverBreadth, seed: u32 }

pub fn River.survey(self) -> Grid {
  var rng = random.new(@seed)
  bar = rng.below(@length)
  noise = rng.between(1, 80)
  gaps = [0.0, 0.0, 0.03][rng.below(3)]

  // In a flood the banks are under water too, so a few slopes let the shallower boats through.
  is_flooded = rng.chance(0.5)
  Grid.filled_by(@length, @breadth, (x, y) => {
    off_middle = (F64(y) - @middle(x)).abs()
    across = off_middle / (0.5 * F64(@breadth))
    if (across > 1.0 and not is_flooded) or (off_middle > 2.5 and rng.chance(gaps)) { return none }
    bed = min(600, 350 + 30 * (x - bar).abs())
    depth = (F64(bed) * (1.0 - across)).to_int_clamped(0, 600) + rng.below(noise)
    Depth.of(if is_flooded { depth + 500 } else { depth })
  })
}

pub fn River.channel(self) -> Channel {
  Channel { from: @midstream(0), to: @midstream(@length - 1) }
}

fn River.midstream(self, x: Int) -> Cell { Cell { x, y: @middle(x).to_int_clamped(0, @breadth) } }

fn River.middle(self, x: Int) -> F64 {
  F64(@breadth) * (0.5 + 0.25 * (F64(x) / F64(3 + @seed % 11)).sin())
}

// Returns two to five drafts that can get through, in rising order with no repeats.
pub fn River.drafts(self) -> List<Int> {
  var rng = random.stream(@seed, 1)
  deepest = controlling_depth(@survey(), @channel())
  count = rng.between(2, 5)
  List.filled_by(count, i => deepest * (i + 1) / count - rng.below(deepest / count))
}

pub type ShelfLength = Int where 32 <= it <= 128

// A reach that deepens toward its last row, often in two slopes with a step between them. A plane
// or two can show water here that takes a long fairway, which on a River is rare.
pub data Shelf { length: ShelfLength, breadth: RiverBreadth, seed: u32 }

pub fn Shelf.survey(self) -> Grid {
  var rng = random.new(@seed)
  knee = rng.below(@breadth)
  gentle = rng.between(1, 9)
  steep = rng.between(0, 60) * rng.below(2)
  step = rng.below(500) * rng.below(2)
  noise = [1, 1, 20][rng.below(3)]
  gapped_row = rng.below(2 * @breadth)
  spacing = rng.between(5, 40)
  Grid.filled_by(@length, @breadth, (x, y) => {
    if y == gapped_row and x % spacing == 2 and x + 1 < @length { return none }
    past_knee = if y >= knee { step + steep * (y - knee) } else { 0 }
    Depth.of(100 + gentle * y + past_knee + rng.below(noise))
  })
}

pub fn Shelf.channel(self) -> Channel {
  Channel { from: Cell { x: 0, y: @breadth - 1 }, to: Cell { x: @length - 1, y: @breadth - 1 } }
}
