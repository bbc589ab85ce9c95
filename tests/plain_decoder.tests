// A slow decoder that shares no code with the real one. The writer and the real reader share their
// rounding and their guesses, so a change to those would pass a round trip, and yet misread every
// file that's already been sent.

import soundings { Grid }

data Area { x: Int, y: Int, width: Int, height: Int }
data Surface { level: Int = 0, across: Int = 0, down: Int = 0 }

// A plane or a split. `shown` has each cell of its patch, and what the planes showed before it.
pub data Step { is_surveyed: Bool, shown: Map<(Int, Int), Int> }

// A flat patch of a fairway.
pub data Square { depth: Int, cells: List<(Int, Int)> }

pub data Contents {
  chart: Grid,
  steps: List<Step>,
  // How many bits the sloping patches take.
  slope_bits: Int,
  fairway_depths: List<Int>,
  squares: List<Square>,
}

type Decoder {
  bytes: List<u8>,
  position: Int = 8,
  depths: Map<(Int, Int), Int> = Map(),
  steps: List<Step> = [],
  slope_bits: Int = 0,
  squares: List<Square> = [],
}

// It trusts its input. Taking a List keeps `stet test` from giving it damaged files.
pub fn plain_decode(bytes: List<u8>) -> Contents {
  var decoder = Decoder { bytes }
  whole = decoder.slopes()
  var fairway_depths = List<Int>()
  while decoder.position < 8 * (bytes.size - 4) and decoder.flag() {
    depth = decoder.unsigned(8)
    fairway_depths.push(depth)
    decoder.flat(whole, depth)
  }

  Contents {
    chart: decoder.chart(whole),
    steps: decoder.steps,
    slope_bits: decoder.slope_bits,
    fairway_depths,
    squares: decoder.squares,
  }
}

// The decoder from before beams read one fairway at most, and refused anything but padding after
// it.
pub fn decode_before_beams(bytes: List<u8>) -> Grid? {
  var decoder = Decoder { bytes }
  whole = decoder.slopes()
  if decoder.flag() {
    depth = decoder.unsigned(8)
    decoder.flat(whole, depth)
  }

  while decoder.position % 8 != 0 {
    if decoder.flag() { return none }
  }

  if decoder.position == 8 * (bytes.size - 4) { decoder.chart(whole) } else { none }
}

// Reads all that comes before the fairways, and returns the chart's area.
fn Decoder.slopes(edit self) -> Area {
  width = @unsigned(6) + 1
  height = @unsigned(6) + 1
  whole = Area { x: 0, y: 0, width, height }
  start = @position
  @sloping(whole, Surface {}, false)
  @slope_bits = @position - start
  whole
}

fn Decoder.chart(self, whole: Area) -> Grid {
  Grid.filled_by(whole.width, whole.height, (x, y) => {
    depth = try @depths.get((x, y))
    if depth < -32_767 { none } else { min(depth, 32_767) }
  })
}

fn Decoder.note_step(edit self, area: Area, is_surveyed: Bool) {
  shown = Map.of(cells(area), cell => (cell, @depths.get(cell) else 0))
  @steps.push(Step { is_surveyed, shown })
}

fn Decoder.sloping(edit self, area: Area, guess: Surface, was_surveyed: Bool) {
  is_surveyed = was_surveyed or @flag()
  var surface = guess
  if @flag() {
    @note_step(area, is_surveyed)
    surface.level += @signed()
    surface.across = if area.width > 1 { guess.across + @signed() } else { 0 }
    surface.down = if area.height > 1 { guess.down + @signed() } else { 0 }
    @deepen(area, surface)
  }

  if area.width * area.height > 1 and @flag() {
    @note_step(area, is_surveyed)
    for part in quarters(area) {
      level = depth_of(surface, area, part.x + part.width / 2, part.y + part.height / 2)
      @sloping(
        part,
        Surface {
          level: level.clamp(-262_144, 262_144),
          across: if part.width > 1 {
            surface.across.floor_div(span(area.width) / span(part.width))
          } else {
            0
          },
          down: if part.height > 1 {
            surface.down.floor_div(span(area.height) / span(part.height))
          } else {
            0
          },
        },
        is_surveyed,
      )
    }
  } else if not is_surveyed {
    for cell in cells(area) { _ = @depths.swap_remove(cell) }
  }
}

fn Decoder.flat(edit self, area: Area, level: Int) {
  if not @flag() { return }
  if area.width * area.height == 1 or @flag() {
    @squares.push(Square { depth: level, cells: cells(area) })
    return @deepen(area, Surface { level })
  }

  for part in quarters(area) { @flat(part, level) }
}

fn Decoder.deepen(edit self, area: Area, surface: Surface) {
  for (x, y) in cells(area) {
    depth = depth_of(surface, area, x, y)
    @depths[(x, y)] = max(@depths.get((x, y)) else depth, depth)
  }
}

fn depth_of(surface: Surface, area: Area, x: Int, y: Int) -> Int {
  across = (surface.across * (x - area.x - area.width / 2)).floor_div(span(area.width))
  down = (surface.down * (y - area.y - area.height / 2)).floor_div(span(area.height))
  surface.level + across + down
}

// Rounds up to a power of two.
fn span(length: Int) -> Int {
  var power = 1
  while power < length { power *= 2 }
  power
}

fn quarters(area: Area) -> List<Area> {
  half = span(max(area.width, area.height)) / 2
  [(0, 0), (half, 0), (0, half), (half, half)]
    .map(((right, below)) => Area {
      x: area.x + right,
      y: area.y + below,
      width: min(half, area.width - right),
      height: min(half, area.height - below),
    })
    .filter(part => part.width > 0 and part.height > 0)
}

fn cells(area: Area) -> List<(Int, Int)> {
  List.filled_by(area.width * area.height, i => (area.x + i % area.width, area.y + i / area.width))
}

fn Decoder.flag(edit self) -> Bool {
  bit = (@bytes[@position / 8] >> (@position % 8)) & 1
  @position += 1
  bit == 1
}

fn Decoder.unsigned(edit self, order: Int) -> Int {
  var width = order
  while not @flag() { width += 1 }
  var sum = 1 << width
  for bit in 0..width { sum += Int(@flag()) << bit }
  sum - (1 << order)
}

fn Decoder.signed(edit self) -> Int {
  code = @unsigned(2)
  if code % 2 == 1 { (code + 1) / 2 } else { -code / 2 }
}
