// Nothing is spent on cosmetic detail while a boat is lost. That's judged by what the plain decoder
// finds in the files that `encode` returns.

import soundings { Boat, Cell, Channel, Grid, controlling_depth, decode, encode }
import /src/passage { Hull }
import /src/pyramid { Pyramid }
import /src/samples { River, Sample, Shelf, can_pass, is_within }
import /src/track { find_track }
import ./beds { one_cell_fleet }
import ./plain_decoder { Square, Step, plain_decode }
import ./traffic { Reach, Traffic }

type Spare = Int where 0 <= it <= 12

// The cells that a boat passes over on its track.
data Strip { boat: Boat, cells: List<(Int, Int)> }

fn strips_of(survey: Grid, channel: Channel, boats: [Boat]) -> List<Strip> {
  pyramid = Pyramid.new(survey)
  boats.map(boat => {
    track = find_track(pyramid, channel, Hull { beam: boat.beam, draft: i16(boat.draft) })
    Strip { boat, cells: track.strip().map(cell => (cell.x, cell.y)) }
  })
}

// Whether a plane or a split is in a patch that hid part of the strip.
fn Strip.calls_for(self, step: Step) -> Bool {
  @cells
    .filter_map(cell => step.shown.get(cell))
    .any(depth => depth < @boat.draft or not step.is_surveyed)
}

// Whether a fairway's square is on the strip, and at its boat's draft.
fn Strip.runs_over(self, square: Square) -> Bool {
  square.depth == @boat.draft and @cells.any(cell => square.cells.has(cell))
}

// The boats have to be ones that the survey lets through.
fn expect_nothing_cosmetic(survey: Grid, channel: Channel, boats: [Boat], budget: Int) {
  encoded = encode(survey, channel, boats, budget)
  contents = plain_decode(encoded.file)
  expect contents.chart == decode(encoded.file) and is_within(contents.chart, survey)
  expect encoded.lost
    == boats.filter(boat => not can_pass(contents.chart, channel, boat.draft, boat.beam))
  if encoded.lost == [] { return }

  strips = strips_of(survey, channel, boats)
  expect contents.steps.all(step => strips.any(strip => strip.calls_for(step)))
  expect contents.squares.all(square => strips.any(strip => strip.runs_over(square)))
  if boats.any(boat => boat.beam > 1) { return }

  // Boats of one cell get one fairway at most, and the slopes of one strip. Unless the file lets
  // some boat through, it has no fairway, and its slopes are for the deepest.
  keeps_some = encoded.lost != boats
  deepest = boats.map(boat => boat.draft).max()
  expect contents.fairway_depths.size <= 1 and (keeps_some or contents.squares.is_empty())
  expect strips.any(strip => {
    (keeps_some or strip.boat.draft == deepest)
      and contents.steps.all(step => strip.calls_for(step))
  })
}

test "on a river, nothing is spent on cosmetic detail while a boat is lost" (
  river: River,
  spare: Spare,
) {
  boats = one_cell_fleet(river.drafts())
  for budget in [10 + spare, 23 + spare, 36 + spare] {
    expect_nothing_cosmetic(river.survey(), river.channel(), boats, budget)
  }
}

test "on a shelf, nothing is spent on cosmetic detail while a boat is lost" (
  shelf: Shelf,
  spare: Spare,
) {
  deepest = controlling_depth(shelf.survey(), shelf.channel())
  boats = one_cell_fleet([deepest / 2, deepest * 3 / 4, deepest])
  for budget in [10 + spare, 23 + spare, 36 + spare] {
    expect_nothing_cosmetic(shelf.survey(), shelf.channel(), boats, budget)
  }
}

test "on any bed, nothing is spent on cosmetic detail while a boat is lost" (
  sample: Sample,
  spare: Spare,
) {
  deepest = controlling_depth(sample.survey(), sample.channel())
  if deepest == 0 { return }
  boats = one_cell_fleet([deepest.ceil_div(2), deepest, 1])
  for budget in [8 + spare, 21 + spare] {
    expect_nothing_cosmetic(sample.survey(), sample.channel(), boats, budget)
  }
}

test "while a boat is lost on a river, each step and square is for a boat's strip" (
  river: River,
  spare: u8,
) {
  Traffic { survey, channel, boats } = Reach.river(river).traffic()
  for budget in 8 + spare % 16..200 by 16 {
    expect_nothing_cosmetic(survey, channel, boats, budget)
  }
}

test "while a boat is lost on a shelf, each step and square is for a boat's strip" (
  shelf: Shelf,
  spare: u8,
) {
  Traffic { survey, channel, boats } = Reach.shelf(shelf).traffic()
  for budget in 8 + spare % 16..200 by 16 {
    expect_nothing_cosmetic(survey, channel, boats, budget)
  }
}

test "what's left after a shallower boat's slopes goes to a lost boat's fairway" {
  shelf = Shelf { length: 126, breadth: 8, seed: 21 }
  deepest = controlling_depth(shelf.survey(), shelf.channel())
  boats = one_cell_fleet([deepest / 2, deepest * 3 / 4, deepest])
  for budget in 10..50 {
    expect_nothing_cosmetic(shelf.survey(), shelf.channel(), boats, budget)
  }
}

test "what's left after a shallower boat's fairway goes to the lost boat's route" {
  // A lake takes the lower half. Above it, a shelf is crossed by a trench that winds too much to
  // show. A shallow boat can go straight down the shelf's first four columns.
  survey = Grid.filled_by(32, 32, (x, y) => {
    if y >= 16 {
      2000
    } else if y % 2 == 0 or x == (if y % 4 == 1 { 31 } else { 0 }) {
      900
    } else if x < 4 {
      200
    } else {
      0
    }
  })

  channel = Channel { from: Cell { x: 0, y: 0 }, to: Cell { x: 0, y: 14 } }
  boats = one_cell_fleet([200, 900])
  encoded = encode(survey, channel, boats, 40)
  contents = plain_decode(encoded.file)
  expect encoded.lost == boats[1..] and contents.fairway_depths == [200]
  expect contents.steps.size > 10
  expect_nothing_cosmetic(survey, channel, boats, 40)
}
