// Where the budget goes, judged by what the plain decoder finds in the files that `encode` returns.

import soundings { Boat, Channel, Depth, Grid }
import /src/pyramid { Pyramid }
import /src/route { find_route }
import /src/samples { River, Sample, Shelf, can_pass }
import ./beds { one_cell_fleet }
import ./plain_decoder { plain_decode }

type Spare = Int where 0 <= it <= 12
type Percent = Int where 0 <= it <= 100

// While a boat is lost, each step has to be in a patch that hides part of one boat's route, and a
// fairway has to be along a boat's route. Unless the file lets some boat through, it has only the
// steps for the deepest.
fn expect_nothing_cosmetic(survey: Grid, channel: Channel, drafts: [Int], budget: Int) {
  boats = one_cell_fleet(drafts)
  encoded = soundings.encode(survey, channel, boats, budget)
  if encoded.lost == [] { return }

  contents = plain_decode(encoded.file)
  expect contents.fairway_depths.size <= 1
  for square in contents.squares {
    expect drafts.has(square.depth) and encoded.lost != boats
    expect route_cells(survey, channel, square.depth).any(cell => square.cells.has(cell))
  }

  served = drafts.filter(draft => encoded.lost != boats or draft == drafts.max())
  expect served.any(draft => {
    route = route_cells(survey, channel, draft)
    contents.steps.all(step => {
      route
        .filter_map(cell => step.shown.get(cell))
        .any(depth => depth < draft or not step.is_surveyed)
    })
  })
}

fn route_cells(survey: Grid, channel: Channel, draft: Int) -> List<(Int, Int)> {
  route = find_route(Pyramid.new(survey), channel, i16(draft)) else panic("no route")
  route.cells.map(cell => (cell.x, cell.y))
}

test "on a river, nothing is spent on cosmetic detail while a boat is lost" (
  river: River,
  spare: Spare,
) {
  for budget in [10 + spare, 23 + spare, 36 + spare] {
    expect_nothing_cosmetic(river.survey(), river.channel(), river.drafts(), budget)
  }
}

test "on a shelf, nothing is spent on cosmetic detail while a boat is lost" (
  shelf: Shelf,
  spare: Spare,
) {
  deepest = soundings.controlling_depth(shelf.survey(), shelf.channel())
  drafts = [deepest / 2, deepest * 3 / 4, deepest]
  for budget in [10 + spare, 23 + spare, 36 + spare] {
    expect_nothing_cosmetic(shelf.survey(), shelf.channel(), drafts, budget)
  }
}

test "what's left after a shallower boat's slopes goes to a lost boat's fairway" {
  shelf = Shelf { length: 126, breadth: 8, seed: 21 }
  deepest = soundings.controlling_depth(shelf.survey(), shelf.channel())
  drafts = [deepest / 2, deepest * 3 / 4, deepest]
  for budget in 10..50 {
    expect_nothing_cosmetic(shelf.survey(), shelf.channel(), drafts, budget)
  }
}

test "on any bed, nothing is spent on cosmetic detail while a boat is lost" (
  sample: Sample,
  spare: Spare,
) {
  deepest = soundings.controlling_depth(sample.survey(), sample.channel())
  if deepest == 0 { return }
  drafts = [deepest.ceil_div(2), deepest, 1]
  for budget in [8 + spare, 21 + spare] {
    expect_nothing_cosmetic(sample.survey(), sample.channel(), drafts, budget)
  }
}

test "what's left after a shallower boat's fairway goes to the lost boat's route" {
  // A lake takes the lower half. Above it, a shelf is crossed by a trench that winds too much to
  // show. A shallow boat can go straight down the shelf's first four columns.
  survey = Grid.filled_by(32, 32, (x, y) => {
    if y >= 16 {
      2000
    } else if y % 2 == 0 or x == (if y % 4 == 1 { 31 } else { 0 }) {
      900
    } else if x < 4 {
      200
    } else {
      0
    }
  })

  channel = Channel { from: soundings.Cell { x: 0, y: 0 }, to: soundings.Cell { x: 0, y: 14 } }
  boats = one_cell_fleet([200, 900])
  encoded = soundings.encode(survey, channel, boats, 40)
  contents = plain_decode(encoded.file)
  expect encoded.lost == boats[1..] and contents.fairway_depths == [200]
  expect contents.steps.size > 10
  expect_nothing_cosmetic(survey, channel, [200, 900], 40)
}

// A cell that's dry or unknown has no water, however high it is.
fn water(depth: Int?) -> Int { max(depth else 0, 0) }

test "nothing is spent on dry land while any water is hidden" (
  sample: Sample,
  dried: Percent,
  spent: Percent,
) {
  // The river falls until about `dried` percent of its range of depths is out of the water.
  bed = sample.survey()
  cells = List.filled_by(bed.width * bed.height, i => (i % bed.width, i / bed.width))
  fall = (cells.map(((x, y)) => water(bed.at(x, y))).max() else 0) * dried / 100
  survey = Grid.filled_by(bed.width, bed.height, (x, y) => Depth.of((try bed.at(x, y)) - fall))

  channel = sample.channel()
  boats = one_cell_fleet([max(soundings.controlling_depth(survey, channel), 1)])
  exact = soundings.encode(survey, channel, boats, 1 << 30).file
  contents =
    plain_decode(soundings.encode(survey, channel, boats, max(exact.size * spent / 100, 8)).file)

  if cells.all(((x, y)) => water(contents.chart.at(x, y)) == water(survey.at(x, y))) { return }
  for step in contents.steps {
    // A patch with gaps shows nothing until it's split.
    expect step.shown.any(
      ((x, y), depth) => water(survey.at(x, y)) > if step.is_surveyed { water(depth) } else { 0 }
    )
  }
}
