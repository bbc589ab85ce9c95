// Who is kept when the budget can't keep every boat.

import soundings { Boat, Cell, Channel, Depth, Grid, controlling_depth, decode, encode }
import /demo/river as demo_river
import /src/samples { River, SmallBeam, can_pass }
import ./beds {
  along_the_canals, along_the_cut, along_the_last_row, barges, canals, cut_and_lake, fleet,
  gapped_reach, long_shelf, one_cell_fleet, short_shelf,
}
import ./plain_decoder { decode_before_beams, plain_decode }
import ./traffic { Reach, Traffic, need_of }

test "a deep boat doesn't shut a shallow one out of the shelf" {
  set_time_limit(120s)
  survey = long_shelf()
  channel = along_the_last_row(survey)
  boats = fleet([(each(300, 340), 1), (750, 1)])
  for (budget, kept) in [(14, 1), (1447, 1), (5948, 2)] {
    encoded = encode(survey, channel, boats, budget)
    chart = decode(encoded.file)
    expect encoded.lost == boats[kept..]
    expect controlling_depth(chart, channel) >= boats[kept - 1].draft
    expect decode_before_beams(encoded.file) == chart
  }
}

// Expects each budget to keep the first boats, as many as are given with it. If `is_exact`, the
// rest have to be lost.
fn expect_kept(
  survey: Grid,
  channel: Channel,
  boats: [Boat],
  counts: [(Int, Int)],
  is_exact: Bool = true,
) {
  for (budget, count) in counts {
    encoded = encode(survey, channel, boats, budget)
    expect encoded.too_deep == [] and encoded.too_wide == []
    expect boats[..count].all(boat => not encoded.lost.has(boat))
    expect not is_exact or encoded.lost == boats[count..]
  }
}

test "a wide boat on the demo's river doesn't wait for a much deeper one" {
  counts = [(28, 1), (57, 2), (88, 3), (147, 4)]
  expect_kept(
    demo_river.survey(1024, 256),
    demo_river.channel(1024, 256),
    fleet(barges),
    counts,
    is_exact: false,
  )
}

test "a deep wide boat doesn't shut a shallow one out of the short shelf" {
  survey = short_shelf()
  expect_kept(survey, along_the_last_row(survey), fleet([(300, 3), (750, 3)]), [(13, 1), (710, 2)])
}

test "a wide boat doesn't shut a narrow one out of the gapped reach" {
  survey = gapped_reach()
  expect_kept(survey, along_the_last_row(survey), fleet([(352, 1), (200, 33)]), [(48, 1), (330, 2)])
}

test "on the short shelf, the narrower boat comes first, and the other pays only for itself" {
  survey = short_shelf()
  channel = along_the_last_row(survey)
  expect_kept(survey, channel, fleet([(300, 1), (750, 3)]), [(13, 1), (710, 2)])
  expect_kept(survey, channel, fleet([(750, 1), (300, 3)]), [(390, 1), (403, 2)], is_exact: false)
}

// README.md gives this as the limit of the second rule.
test "a boat whose slopes have to go under another's may need more, but no more than its fairway" {
  survey = Grid.filled_by(1024, 64, (_, y) => Depth.of(100 + 4 * y + 20 * max(y - 40, 0)))
  channel = along_the_last_row(survey)
  boats = fleet([(800, 1), (200, 33)])
  expect boats.map(boat => need_of(survey, channel, [boat])) == [188, 13]
  expect_kept(survey, channel, boats, [(188, 1), (380, 1), (381, 2)])
}

test "the narrowest boat is served first, then the shallowest of a beam, and the lake last" {
  survey = canals()
  boats = fleet([(300, 1), (400, 1), (200, 5)])
  var reports = List<List<Boat>>()
  for budget in 8..200 {
    encoded = encode(survey, along_the_canals, boats, budget)
    reports.push_unique(encoded.lost)
    chart = decode(encoded.file)
    is_lake_shown = any y in 33..64 {
      any x in 0..64 { chart.at(x, y) is not none }
    }

    expect encoded.lost == [] or not is_lake_shown
    expect budget < 199 or is_lake_shown
  }

  expect reports == [copy boats[..], copy boats[1..], copy boats[2..], []]
}

test "if only some boats can be served, the deepest that fits is" {
  // The shelf is one big square. Only a trench that winds across it takes more than 200.
  survey = Grid.filled_by(32, 32, (x, y) => {
    if y % 2 == 0 or x == (if y % 4 == 1 { 31 } else { 0 }) { 400 } else { 200 }
  })

  channel = Channel { from: Cell { x: 0, y: 0 }, to: Cell { x: 0, y: 30 } }
  encoded = encode(survey, channel, one_cell_fleet([400, 100, 201, 200, 401]), 20)
  expect encoded.lost == one_cell_fleet([400, 201]) and encoded.too_deep == one_cell_fleet([401])
}

test "a boat that the slopes let through isn't given a fairway" {
  // At these budgets the slopes show the banks, which are just deep enough for the first boat.
  survey = cut_and_lake()
  for budget in 15..29 {
    encoded = encode(survey, along_the_cut, one_cell_fleet([190, 200]), budget)
    expect encoded.lost == one_cell_fleet([200])
    expect encoded.file == encode(survey, along_the_cut, one_cell_fleet([200]), budget).file
  }
}

test "a lost boat only gives up bits to a fairway that opens another's passage" (river: River) {
  survey = river.survey()
  channel = river.channel()
  boats = one_cell_fleet(river.drafts())
  for budget in 8..100 {
    // If the deepest boat is lost even when it's alone, that file is all slopes.
    alone = encode(survey, channel, boats.last_items(1), budget)
    if alone.lost == [] { break }

    slopes = decode(alone.file)
    together = encode(survey, channel, boats, budget)
    lost_by_slopes = boats.count(boat => not can_pass(slopes, channel, boat.draft))
    expect together.file == alone.file or together.lost.size < lost_by_slopes
  }
}

// A boat is kept if the budget covers its own need and those of all the boats ahead of it.
// README.md gives the one limit: with several beams, this ends at a boat that needs slopes, if
// those ahead of it already have some.
fn Traffic.expect_needs_met(self) {
  has_several_beams = @boats.any(boat => boat.beam != @boats[0].beam)
  var budget = 0, is_sloped = false
  for boat in @boats {
    need = need_of(@survey, @channel, [boat])
    alone = encode(@survey, @channel, [boat], need)
    if has_several_beams and is_sloped and has_slopes(alone.file) { return }

    budget += need
    together = encode(@survey, @channel, @boats, budget)
    expect not together.lost.has(boat)
    is_sloped = together.lost != [] and has_slopes(together.file)
  }
}

fn has_slopes(bytes: List<u8>) -> Bool { not plain_decode(bytes).steps.is_empty() }

test "no boat of one cell waits for those behind it" (reach: Reach) {
  set_time_limit(120s)
  reach.traffic([1]).expect_needs_met()
}

test "no boat waits for those behind it, at any one beam" (reach: Reach, beam: SmallBeam) {
  set_time_limit(120s)
  reach.traffic([beam]).expect_needs_met()
}

test "no boat waits for those behind it, at several beams" (
  reach: Reach,
  beams: (SmallBeam, SmallBeam),
) {
  set_time_limit(120s)
  reach.traffic([1, beams.0, beams.0 + beams.1]).expect_needs_met()
}
