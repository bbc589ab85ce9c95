import random
import ./src/samples { River, Sample, SmallBeam, can_pass, corner_to_corner, drawn, is_within }
import ./tests/beds { along_the_cut, cut_and_lake, fleet, one_cell_fleet }

type Budget = Int where 8 <= it <= 400
type SmallDraft = Int where 1 <= it <= 500
type Drafts = List<SmallDraft> where it.size <= 4
type Sizes = List<(SmallDraft, SmallBeam)> where it.size <= 5

const plenty = Int.max_value()

test "the file fits, errs shallow, and names just the boats that it stops" (
  sample: Sample,
  drafts: Drafts,
  budget: Budget,
) {
  survey = sample.survey()
  channel = sample.channel()
  boats = one_cell_fleet(drafts)
  encoded = encode(survey, channel, boats, budget)
  chart = decode(encoded.file)

  expect encoded.file.size <= budget
  expect is_within(chart, survey)
  expect encoded.too_deep == boats.filter(boat => not can_pass(survey, channel, boat.draft))
  expect encoded.lost == boats.filter(
    boat => can_pass(survey, channel, boat.draft) and not can_pass(chart, channel, boat.draft)
  )
}

test "boats with beams are each named in the right list, or in none" (
  sample: Sample,
  sizes: Sizes,
  budget: Budget,
) {
  survey = sample.survey()
  channel = sample.channel()
  boats = fleet(sizes.map(((draft, beam)) => (Int(draft), Int(beam))))
  encoded = encode(survey, channel, boats, budget)
  chart = decode(encoded.file)

  expect encoded.file.size <= budget
  expect is_within(chart, survey)
  expect encoded.too_deep == boats.filter(boat => not can_pass(survey, channel, boat.draft))
  expect encoded.too_wide == boats.filter(
    boat => can_pass(survey, channel, boat.draft)
      and not can_pass(survey, channel, boat.draft, boat.beam)
  )
  expect encoded.lost == boats.filter(
    boat => can_pass(survey, channel, boat.draft, boat.beam)
      and not can_pass(chart, channel, boat.draft, boat.beam)
  )
}

test "with room to spare, the chart is the survey" (sample: Sample, drafts: Drafts) {
  encoded = encode(sample.survey(), sample.channel(), one_cell_fleet(drafts), plenty)
  expect decode(encoded.file) == sample.survey()
  expect encoded.lost == []
}

test "an exact file needs no more budget than its size" (sample: Sample, drafts: Drafts) {
  exact = encode(sample.survey(), sample.channel(), one_cell_fleet(drafts), plenty).file
  expect encode(sample.survey(), sample.channel(), one_cell_fleet(drafts), exact.size).file == exact
}

test "the budget is used up, unless the chart is exact" (
  sample: Sample,
  drafts: Drafts,
  budget: Budget,
) {
  encoded = encode(sample.survey(), sample.channel(), one_cell_fleet(drafts), budget)

  // No step takes more than 14 bytes.
  expect encoded.file.size >= budget - 14 or decode(encoded.file) == sample.survey()
}

test "an even slope takes one plane" {
  survey = Grid.filled_by(100, 60, (x, y) => 300 + 2 * x - 3 * y)
  expect decode(encode(survey, corner_to_corner(survey), [], 16).file) == survey

  // A flat plane would open the passage too, but would hide the rest.
  expect decode(encode(survey, corner_to_corner(survey), one_cell_fleet([100]), 16).file) == survey
}

test "a survey with no soundings is all unknown, and passes nobody" {
  survey = Grid.new(5, 3)
  encoded = encode(survey, corner_to_corner(survey), one_cell_fleet([1]), plenty)
  expect decode(encoded.file) == survey
  expect encoded.lost == [] and encoded.too_deep == one_cell_fleet([1])
}

test "the smallest budget gives a blank chart, and a smaller one is refused" {
  survey = drawn("555\n555")
  boats = one_cell_fleet([500, Int.max_value(), 100, 501, 100])
  expect encode(survey, corner_to_corner(survey), boats, each(-1, 0, 7)) fails :budget_below(8)

  encoded = encode(survey, corner_to_corner(survey), boats, 8)
  expect decode(encoded.file) == Grid.new(3, 2)
  expect encoded.lost == one_cell_fleet([500, 100, 100])
  expect encoded.too_deep == one_cell_fleet([Int.max_value(), 501])
}

test "the smallest budget is a blank chart's size, wherever a side's code gets longer" {
  sides = [1, 2, 64, 65, 192, 193, 448, 449, 960, 961]
  survey = Grid.new(each(sides), each(sides))
  channel = corner_to_corner(survey)
  blank = encode(survey, channel, [], plenty).file
  expect encode(survey, channel, [], blank.size).file == blank
  expect encode(survey, channel, [], blank.size - 1) fails EncodeError.budget_below(blank.size)
}

test "an end outside the grid is refused" {
  inside = Cell { x: 1, y: 0 }
  outside = each(Cell { x: 2, y: 0 }, Cell { x: 0, y: 1 }, Cell { x: -1, y: 0 })
  channel = each(Channel { from: inside, to: outside }, Channel { from: outside, to: inside })
  expect encode(drawn("55"), channel, [], 100) fails EncodeError.end_outside_grid(outside)
}

// Returns the water that a chart shows in the lake, beyond what the cut's banks have.
fn lake_water(chart: Grid) -> Int {
  var total = 0
  for y in 16..32 {
    for x in 0..32 { total += max((chart.at(x, y) else 0) - 190, 0) }
  }

  total
}

test "a little hidden depth in the cut comes before a great deal in the lake" {
  survey = cut_and_lake()
  with_boat = decode(encode(survey, along_the_cut, one_cell_fleet([200]), 150).file)
  without = decode(encode(survey, along_the_cut, [], 150).file)
  expect can_pass(with_boat, along_the_cut, 200)
  expect not can_pass(without, along_the_cut, 200)
  expect lake_water(without) > lake_water(with_boat)
}

test "a budget that's too tight for slopes keeps the passage as a flat fairway" {
  encoded = encode(cut_and_lake(), along_the_cut, one_cell_fleet([200, 205]), 32)
  expect encoded.lost == []
  expect controlling_depth(decode(encoded.file), along_the_cut) == 205
}

test "what's left after a fairway that serves every boat goes to the lake" {
  survey = cut_and_lake()
  var water = 0
  for budget in [35, 45, 64] {
    chart = decode(encode(survey, along_the_cut, one_cell_fleet([200, 205]), budget).file)

    // No sounding is 205, so this is the fairway.
    expect controlling_depth(chart, along_the_cut) == 205
    expect lake_water(chart) > water
    water = lake_water(chart)
  }
}

test "while the cut is closed, the lake gets nothing" {
  survey = cut_and_lake()
  for budget in 8..40 {
    encoded = encode(survey, along_the_cut, one_cell_fleet([150, 200]), budget)
    expect encoded.lost == [] or lake_water(decode(encoded.file)) == 0
  }
}

test "a wooded bank doesn't take the river's detail" {
  // The river is the upper half. The bank below it is up to 20 m out of the water.
  var rng = random.new(1)
  survey = Grid.filled_by(32, 32, (_, y) => {
    Depth.of(if y < 16 { rng.between(280, 320) } else { -rng.between(100, 2000) })
  })

  river_alone = Grid.filled_by(32, 32, (x, y) => if y < 16 { survey.at(x, y) } else { none })
  channel = Channel { from: Cell { x: 0, y: 8 }, to: Cell { x: 31, y: 8 } }

  // This is room for the whole river, and a fifth as much again.
  budget = encode(river_alone, channel, one_cell_fleet([250]), plenty).file.size * 6 / 5
  chart = decode(encode(survey, channel, one_cell_fleet([250]), budget).file)
  var hidden = 0
  for y in 0..16 {
    for x in 0..32 {
      hidden += (survey.at(x, y) else 0) - max(chart.at(x, y) else 0, 0)
    }
  }

  expect hidden == 0
}

test "if only some boats can be served, the deepest that fits is" {
  // The shelf is one big square. Only a trench that winds across it takes more than 200.
  survey = Grid.filled_by(32, 32, (x, y) => {
    if y % 2 == 0 or x == (if y % 4 == 1 { 31 } else { 0 }) { 400 } else { 200 }
  })

  channel = Channel { from: Cell { x: 0, y: 0 }, to: Cell { x: 0, y: 30 } }
  encoded = encode(survey, channel, one_cell_fleet([400, 100, 201, 200, 401]), 20)
  expect encoded.lost == one_cell_fleet([400, 201]) and encoded.too_deep == one_cell_fleet([401])
}

test "a boat that the slopes let through isn't given a fairway" {
  // At these budgets the slopes show the banks, which are just deep enough for the first boat.
  survey = cut_and_lake()
  for budget in 15..29 {
    encoded = encode(survey, along_the_cut, one_cell_fleet([190, 200]), budget)
    expect encoded.lost == one_cell_fleet([200])
    expect encoded.file == encode(survey, along_the_cut, one_cell_fleet([200]), budget).file
  }
}

test "a lost boat only gives up bits to a fairway that opens another's passage" (river: River) {
  survey = river.survey()
  channel = river.channel()
  boats = one_cell_fleet(river.drafts())
  for budget in 8..100 {
    // If the deepest boat is lost even when it's alone, that file is all slopes.
    alone = encode(survey, channel, boats.last_items(1), budget)
    if alone.lost == [] { break }

    slopes = decode(alone.file)
    together = encode(survey, channel, boats, budget)
    lost_by_slopes = boats.count(boat => not can_pass(slopes, channel, boat.draft))
    expect together.file == alone.file or together.lost.size < lost_by_slopes
  }
}

test "a file is refused if any four bytes in a row are damaged, or it's cut short" (
  river: River,
  budget: Budget,
  damage: u32,
) {
  bytes = encode(river.survey(), river.channel(), one_cell_fleet(river.drafts()), budget).file
  for at in 1..bytes.size - 3 {
    var damaged = copy bytes
    for i, flips in max(damage, 1).le_bytes() { damaged[at + i] ^= flips }
    expect decode(damaged) fails :damaged
  }

  for size in 0..bytes.size { expect decode(bytes[..size]) fails :damaged }
}

test "a refusal says what to change" {
  expect "{EncodeError.budget_below(8)}"
    == "the budget is less than the 8 bytes that a blank chart takes"
  expect "{DecodeError.too_many_cells(9)}" == "the chart has 9 cells, which is more than max_cells"
}
