import ./samples { Sample, SmallBeam, can_pass, corner_to_corner, drawn }

fn depth_across(map: Str) -> Int {
  grid = drawn(map)
  controlling_depth(grid, corner_to_corner(grid))
}

test depth_across {
  "5"                   => 500
  "939"                 => 300
  "199"                 => 100  // The ends count too.
  "991"                 => 100
  "909"                 => 0
  "9.9"                 => 0
  ".99"                 => 0
  "90\n09"              => 0  // A boat can't squeeze between corners.
  "009\n900"            => 0
  "909\n909"            => 0    // Nor wrap around the edge.
  "92999\n92929\n94929" => 400  // The long way round is deeper.
}

test "the controlling draft gets through, and nothing deeper does" (sample: Sample) {
  grid = sample.survey()
  depth = controlling_depth(grid, sample.channel())
  expect depth == 0 or can_pass(grid, sample.channel(), depth)
  expect not can_pass(grid, sample.channel(), depth + 1)
}

test "the same holds at any beam" (sample: Sample, beam: SmallBeam) {
  grid = sample.survey()
  depth = controlling_depth(grid, sample.channel(), beam)
  expect depth == 0 or can_pass(grid, sample.channel(), depth, beam)
  expect not can_pass(grid, sample.channel(), depth + 1, beam)
}

test "a boat may start in either of two positions that it can't move between" {
  // Two squares of four share just the middle cell. The deeper one leads nowhere.
  grid = drawn("99...\n99555\n.5555")
  middle = Cell { x: 1, y: 1 }
  (near, far) = (Cell { x: 0, y: 0 }, Cell { x: 4, y: 2 })
  expect controlling_depth(grid, Channel { from: middle, to: near }, 2) == 900
  expect controlling_depth(grid, Channel { from: middle, to: far }, 2) == 500
  expect controlling_depth(grid, Channel { from: far, to: middle }, 2) == 500
  expect controlling_depth(grid, Channel { from: near, to: far }, 2) == 0
}

test "the controlling beam gets through, and nothing wider does" (sample: Sample, spare: u8) {
  grid = sample.survey()
  draft = max(controlling_depth(grid, sample.channel()) - spare, 1)
  width = controlling_width(grid, sample.channel(), draft)
  expect width == 0 or can_pass(grid, sample.channel(), draft, width)
  expect not can_pass(grid, sample.channel(), draft, width + 1)
}
