// A larger budget never loses a boat that a smaller one kept. slow/every_budget.stet tries the same
// on larger beds.

import soundings { Boat, Cell, Channel, Grid, decode, encode }
import /demo/river as demo_river
import /src/compress { smallest_size }
import /src/samples { River, Sample, SmallBeam }
import ./beds { fleet, island, one_cell_fleet, past_the_island }
import ./traffic { Reach, Traffic }

// Tries each budget as far as `up_to`, or by default until a little after every boat is kept.
fn expect_no_boat_lost_again(survey: Grid, channel: Channel, boats: [Boat], up_to: Int? = none) {
  var lost = copy boats, spare = 0, budget = smallest_size(survey)
  while if up_to is some(last) { budget <= last } else { spare < 10 } {
    encoded = encode(survey, channel, boats, budget)
    expect encoded.lost.all(boat => lost.has(boat))

    // An encoder could meet the rule by leaving the bytes unspent. No step takes more than 14.
    expect encoded.file.size >= budget - 14 or decode(encoded.file) == survey
    lost = encoded.lost
    spare += Int(lost.is_empty())
    budget += 1
  }
}

test "a larger budget never loses a boat" (river: River) {
  boats = one_cell_fleet(river.drafts())
  expect_no_boat_lost_again(river.survey(), river.channel(), boats, up_to: 80)
}

test "no boat of one cell is lost again as the budget grows" (reach: Reach) {
  set_time_limit(120s)
  Traffic { survey, channel, boats } = reach.traffic([1])
  expect_no_boat_lost_again(survey, channel, boats)
}

test "no boat is lost again as the budget grows, at any one beam" (reach: Reach, beam: SmallBeam) {
  set_time_limit(120s)
  Traffic { survey, channel, boats } = reach.traffic([beam])
  expect_no_boat_lost_again(survey, channel, boats)
}

test "no boat is lost again as the budget grows, at several beams" (
  reach: Reach,
  beams: (SmallBeam, SmallBeam),
) {
  set_time_limit(120s)
  Traffic { survey, channel, boats } = reach.traffic([1, beams.0, beams.0 + beams.1])
  expect_no_boat_lost_again(survey, channel, boats)
}

test "on a river, a larger budget never loses a boat of any beam" (river: River) {
  set_time_limit(120s)
  Traffic { survey, channel, boats } = Reach.river(river).traffic()
  expect_no_boat_lost_again(survey, channel, boats)
}

test "on any bed, a larger budget never loses a boat of any beam" (sample: Sample) {
  set_time_limit(120s)
  Traffic { survey, channel, boats } = Reach.any_bed(sample).traffic()
  expect_no_boat_lost_again(survey, channel, boats)
}

test "a larger budget never loses a boat on either side of the island" {
  expect_no_boat_lost_again(island(), past_the_island, fleet([(350, 1), (150, 6)]), up_to: 1000)
}

test "a larger budget never loses a boat, even where a shallower fairway costs more" {
  // The ends are in basins that touch at a corner. Up to 25,000, a boat can cut that corner through
  // one cell, which takes more bits than the way round by five more basins. The slopes let the
  // first boat through at 17 bytes, which once changed the search and lost the boat that draws
  // 30,000.
  basins = [(1, 1), (0, 1), (0, 2), (0, 3), (1, 3), (2, 3), (2, 2)]
  survey = Grid.filled_by(256, 256, (x, y) => match (x, y) {
    (100..=200, 100) | (200, 100..=150) | (150..=200, 150) => 32_000
    (128, 127) => 25_000
    (128..=191, 64..=127) => 21_000
    else => if basins.has((x / 64, y / 64)) { 30_000 } else { 20_000 + x + y }
  })

  channel = Channel { from: Cell { x: 100, y: 100 }, to: Cell { x: 150, y: 150 } }
  boats = one_cell_fleet([100, 20_900, 21_000, 25_000, 30_000, 32_000])
  expect encode(survey, channel, boats, 16).lost == one_cell_fleet([32_000])
  expect_no_boat_lost_again(survey, channel, boats, up_to: 20)
}

test "a wide boat that gets through on a narrow one's fairway isn't lost to a deeper fairway" {
  // The first boat's fairway is the whole survey. The second's is a line along row 5.
  survey = Grid.filled_by(64, 16, (_, y) => if y == 5 { 400 } else { 100 + 50 * (y % 2) })
  channel = Channel { from: Cell { x: 0, y: 5 }, to: Cell { x: 63, y: 5 } }
  boats = fleet([(100, 1), (400, 1), (100, 16)])
  expect encode(survey, channel, boats, 10).lost == fleet([(400, 1)])
  expect_no_boat_lost_again(survey, channel, boats)
}

// README.md warns of this.
test "one more byte can give a coarser chart, which still keeps the boat" {
  (budget, wet_cells) = each((402, 9619), (403, 6016))
  encoded =
    encode(demo_river.survey(288, 96), demo_river.channel(288, 96), fleet([(280, 3)]), budget)
  expect encoded.lost == [] and encoded.too_deep == [] and encoded.too_wide == []

  chart = decode(encoded.file)
  depths = List.filled_by(288 * 96, i => chart.at(i % 288, i / 288))
  expect depths.count(shown => shown is some(depth) and depth > 0) == wet_cells
}
