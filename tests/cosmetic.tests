// Nothing is spent on cosmetic detail while a boat is lost, and what's left goes to it once none
// is. That's mostly judged by what the plain decoder finds in the files that `encode` returns.

import soundings { Boat, Cell, Channel, Grid, controlling_depth, decode, encode }
import /demo/river as demo_river
import /src/compress { smallest_size }
import /src/file
import /src/passage { Hull }
import /src/patch { Patch }
import /src/pyramid { Pyramid }
import /src/refine { Tree }
import /src/samples { River, Sample, Shelf, SmallBeam, can_pass, is_within }
import /src/track { Track, find_track }
import ./beds {
  along_the_cut, along_the_last_row, barges, cut_and_lake, fleet, one_cell_fleet, short_shelf,
}
import ./plain_decoder { Square, Step, plain_decode }
import ./traffic { Reach, Traffic, need_of }

type Spare = Int where 0 <= it <= 12

// The cells that a boat passes over on its track.
data Strip { boat: Boat, track: Track, cells: List<(Int, Int)> }

fn strips_of(survey: Grid, channel: Channel, boats: [Boat]) -> List<Strip> {
  pyramid = Pyramid.new(survey)
  boats.map(boat => {
    track = find_track(pyramid, channel, Hull { beam: boat.beam, draft: i16(boat.draft) })
    Strip { boat, track, cells: track.strip().map(cell => (cell.x, cell.y)) }
  })
}

// Whether a plane or a split is in a patch that hid part of the strip.
fn Strip.calls_for(self, step: Step) -> Bool {
  @cells
    .filter_map(cell => step.shown.get(cell))
    .any(depth => depth < @boat.draft or not step.is_surveyed)
}

// Whether a fairway's square is on the strip, and at its boat's draft.
fn Strip.runs_over(self, square: Square) -> Bool {
  square.depth == @boat.draft and @cells.any(cell => square.cells.has(cell))
}

// Returns the steps that the encoder takes in `bits`, if it does nothing but open the strip.
fn Strip.steps_alone(self, survey: Grid, bits: Int) -> List<Step> {
  pyramid = Pyramid.new(survey)
  var tree = Tree.new(pyramid)
  _ = tree.show_track(pyramid, @track, bits)
  plain_decode(file.write(Patch.whole(survey), tree.nodes)).steps
}

// The boats have to be ones that the survey lets through.
fn expect_nothing_cosmetic(survey: Grid, channel: Channel, boats: [Boat], budget: Int) {
  encoded = encode(survey, channel, boats, budget)
  contents = plain_decode(encoded.file)
  expect contents.chart == decode(encoded.file) and is_within(contents.chart, survey)
  expect encoded.lost
    == boats.filter(boat => not can_pass(contents.chart, channel, boat.draft, boat.beam))
  if encoded.lost == [] { return }

  strips = strips_of(survey, channel, boats)
  expect contents.steps.all(step => strips.any(strip => strip.calls_for(step)))
  expect contents.squares.all(square => strips.any(strip => strip.runs_over(square)))
  if boats.any(boat => boat.beam != boats[0].beam) { return }

  // Boats of one beam get one fairway at most, and the slopes of one strip.
  sloped = strips.filter(strip => contents.steps.all(step => strip.calls_for(step)))
  expect contents.fairway_depths.size <= 1 and not sloped.is_empty()

  // A large patch hides part of a strip wherever the strip runs, so cosmetic detail in one can pass
  // all of the above. But it isn't the same detail as the strip would get.
  expect sloped.any(strip => strip.steps_alone(survey, contents.slope_bits) == contents.steps)

  // If that beam is 1 and nobody is kept, there's no fairway, and the slopes are for the deepest.
  if boats[0].beam == 1 and encoded.lost == boats {
    expect contents.squares.is_empty()
    expect sloped.any(strip => boats.all(boat => boat.draft <= strip.boat.draft))
  }
}

test "on a river, nothing is spent on cosmetic detail while a boat is lost" (
  river: River,
  spare: Spare,
) {
  boats = one_cell_fleet(river.drafts())
  for budget in [10 + spare, 23 + spare, 36 + spare] {
    expect_nothing_cosmetic(river.survey(), river.channel(), boats, budget)
  }
}

test "on a shelf, nothing is spent on cosmetic detail while a boat is lost" (
  shelf: Shelf,
  spare: Spare,
) {
  deepest = controlling_depth(shelf.survey(), shelf.channel())
  boats = one_cell_fleet([deepest / 2, deepest * 3 / 4, deepest])
  for budget in [10 + spare, 23 + spare, 36 + spare] {
    expect_nothing_cosmetic(shelf.survey(), shelf.channel(), boats, budget)
  }
}

test "on any bed, nothing is spent on cosmetic detail while a boat is lost" (
  sample: Sample,
  spare: Spare,
) {
  deepest = controlling_depth(sample.survey(), sample.channel())
  if deepest == 0 { return }
  boats = one_cell_fleet([deepest.ceil_div(2), deepest, 1])
  for budget in [8 + spare, 21 + spare] {
    expect_nothing_cosmetic(sample.survey(), sample.channel(), boats, budget)
  }
}

test "while a boat is lost on a river, each step and square is for a boat's strip" (
  river: River,
  spare: u8,
) {
  Traffic { survey, channel, boats } = Reach.river(river).traffic()
  for budget in 8 + spare % 16..200 by 16 {
    expect_nothing_cosmetic(survey, channel, boats, budget)
  }
}

test "while a boat is lost on a shelf, each step and square is for a boat's strip" (
  shelf: Shelf,
  spare: u8,
) {
  Traffic { survey, channel, boats } = Reach.shelf(shelf).traffic()
  for budget in 8 + spare % 16..200 by 16 {
    expect_nothing_cosmetic(survey, channel, boats, budget)
  }
}

test "what's left after a shallower boat's slopes goes to a lost boat's fairway" {
  shelf = Shelf { length: 126, breadth: 8, seed: 21 }
  deepest = controlling_depth(shelf.survey(), shelf.channel())
  boats = one_cell_fleet([deepest / 2, deepest * 3 / 4, deepest])
  for budget in 10..50 {
    expect_nothing_cosmetic(shelf.survey(), shelf.channel(), boats, budget)
  }
}

test "what's left after a shallower boat's fairway goes to the lost boat's route" {
  // A lake takes the lower half. Above it, a shelf is crossed by a trench that winds too much to
  // show. A shallow boat can go straight down the shelf's first four columns.
  survey = Grid.filled_by(32, 32, (x, y) => {
    if y >= 16 {
      2000
    } else if y % 2 == 0 or x == (if y % 4 == 1 { 31 } else { 0 }) {
      900
    } else if x < 4 {
      200
    } else {
      0
    }
  })

  channel = Channel { from: Cell { x: 0, y: 0 }, to: Cell { x: 0, y: 14 } }
  boats = one_cell_fleet([200, 900])
  encoded = encode(survey, channel, boats, 40)
  contents = plain_decode(encoded.file)
  expect encoded.lost == boats[1..] and contents.fairway_depths == [200]
  expect contents.steps.size > 10
  expect_nothing_cosmetic(survey, channel, boats, 40)
}

test "what's left after three barges' turn on the demo's river isn't cosmetic" {
  set_time_limit(120s)
  survey = demo_river.survey(1024, 256)
  expect_nothing_cosmetic(survey, demo_river.channel(1024, 256), fleet(barges), 88)
}

test "what's left after two boats' turn on the short shelf isn't cosmetic" {
  survey = short_shelf()
  boats = one_cell_fleet([300, 340, 750])
  expect_nothing_cosmetic(survey, along_the_last_row(survey), boats, each(100, 200))
}

// This is the budget that leaves the most over.
test "nothing is cosmetic one byte short of keeping the whole fleet" (
  reach: Reach,
  beams: (SmallBeam, SmallBeam),
) {
  set_time_limit(120s)
  choices: List<List<Int>> = [[1], [beams.0], [1, beams.0, beams.0 + beams.1]]
  Traffic { survey, channel, boats } = reach.traffic(each(choices))
  budget = need_of(survey, channel, boats) - 1
  if budget >= smallest_size(survey) { expect_nothing_cosmetic(survey, channel, boats, budget) }
}

// Returns the water that a chart shows in the lake, beyond what the cut's banks have.
fn lake_water(chart: Grid) -> Int {
  var total = 0
  for y in 16..32 {
    for x in 0..32 { total += max((chart.at(x, y) else 0) - 190, 0) }
  }

  total
}

test "a little hidden depth in the cut comes before a great deal in the lake" {
  survey = cut_and_lake()
  with_boat = decode(encode(survey, along_the_cut, one_cell_fleet([200]), 150).file)
  without = decode(encode(survey, along_the_cut, [], 150).file)
  expect can_pass(with_boat, along_the_cut, 200)
  expect not can_pass(without, along_the_cut, 200)
  expect lake_water(without) > lake_water(with_boat)
}

test "while the cut is closed, the lake gets nothing" {
  survey = cut_and_lake()
  for budget in 8..40 {
    encoded = encode(survey, along_the_cut, one_cell_fleet([150, 200]), budget)
    expect encoded.lost == [] or lake_water(decode(encoded.file)) == 0
  }
}

test "what's left after a fairway that serves every boat goes to the lake" {
  survey = cut_and_lake()
  var water = 0
  for budget in [35, 45, 64] {
    chart = decode(encode(survey, along_the_cut, one_cell_fleet([200, 205]), budget).file)

    // No sounding is 205, so this is the fairway.
    expect controlling_depth(chart, along_the_cut) == 205
    expect lake_water(chart) > water
    water = lake_water(chart)
  }
}
