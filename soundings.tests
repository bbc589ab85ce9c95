// What `encode` and `decode` promise their callers. Each other rule has its own file in tests/.

import ./src/samples { River, Sample, SmallBeam, can_pass, corner_to_corner, drawn, is_within }
import ./tests/beds {
  along_the_trench, between, fleet, island, one_cell_fleet, past_the_island, trench,
}
import ./tests/traffic { Reach, Traffic }

type Budget = Int where 8 <= it <= 400
type SmallDraft = Int where 1 <= it <= 500
type Drafts = List<SmallDraft> where it.size <= 4
type Sizes = List<(SmallDraft, SmallBeam)> where it.size <= 5

const plenty = Int.max_value()

test "the file fits, errs shallow, and names just the boats that it stops" (
  sample: Sample,
  drafts: Drafts,
  budget: Budget,
) {
  survey = sample.survey()
  channel = sample.channel()
  boats = one_cell_fleet(drafts)
  encoded = encode(survey, channel, boats, budget)
  chart = decode(encoded.file)

  expect encoded.file.size <= budget
  expect is_within(chart, survey)
  expect encoded.too_deep == boats.filter(boat => not can_pass(survey, channel, boat.draft))
  expect encoded.lost == boats.filter(
    boat => can_pass(survey, channel, boat.draft) and not can_pass(chart, channel, boat.draft)
  )
}

test "boats with beams are each named in the right list, or in none" (
  sample: Sample,
  sizes: Sizes,
  budget: Budget,
) {
  survey = sample.survey()
  channel = sample.channel()
  boats = fleet(sizes.map(((draft, beam)) => (Int(draft), Int(beam))))
  encoded = encode(survey, channel, boats, budget)
  chart = decode(encoded.file)

  expect encoded.file.size <= budget
  expect is_within(chart, survey)
  expect encoded.too_deep == boats.filter(boat => not can_pass(survey, channel, boat.draft))
  expect encoded.too_wide == boats.filter(
    boat => can_pass(survey, channel, boat.draft)
      and not can_pass(survey, channel, boat.draft, boat.beam)
  )
  expect encoded.lost == boats.filter(
    boat => can_pass(survey, channel, boat.draft, boat.beam)
      and not can_pass(chart, channel, boat.draft, boat.beam)
  )
}

test "each boat that the trench stops is named for the right reason" {
  boats = fleet([(120, 31), (120, 32), (295, 1), (295, 2), (301, 50), (120, 1000)])
  (budget, lost) = each((100_000, fleet([])), (8, fleet([(120, 31), (295, 1)])))
  expect encode(trench(), along_the_trench, boats, 7) fails :budget_below(8)

  encoded = encode(trench(), along_the_trench, boats, budget)
  expect encoded.lost == lost
  expect encoded.too_deep == fleet([(301, 50)])
  expect encoded.too_wide == fleet([(120, 32), (295, 2), (120, 1000)])
}

test "at each budget the island loses just the boats that its chart stops" {
  boats = fleet([(350, 1), (150, 6)])
  expect encode(island(), past_the_island, boats, 8).lost == boats

  for budget in 8..=1000 {
    encoded = encode(island(), past_the_island, boats, budget)
    chart = decode(encoded.file)
    expect encoded.lost
      == boats.filter(boat => not can_pass(chart, past_the_island, boat.draft, boat.beam))
  }
}

test "with room to spare, the chart is the survey" (sample: Sample, drafts: Drafts) {
  encoded = encode(sample.survey(), sample.channel(), one_cell_fleet(drafts), plenty)
  expect decode(encoded.file) == sample.survey()
  expect encoded.lost == []
}

test "with room to spare, a fleet's chart is the survey" (sample: Sample) {
  Traffic { survey, channel, boats } = Reach.any_bed(sample).traffic()
  expect decode(encode(survey, channel, boats, 1 << 30).file) == survey
}

test "an exact file needs no more budget than its size" (sample: Sample, drafts: Drafts) {
  exact = encode(sample.survey(), sample.channel(), one_cell_fleet(drafts), plenty).file
  expect encode(sample.survey(), sample.channel(), one_cell_fleet(drafts), exact.size).file == exact
}

test "the budget is used up, unless the chart is exact" (
  sample: Sample,
  drafts: Drafts,
  budget: Budget,
) {
  encoded = encode(sample.survey(), sample.channel(), one_cell_fleet(drafts), budget)

  // No step takes more than 14 bytes.
  expect encoded.file.size >= budget - 14 or decode(encoded.file) == sample.survey()
}

test "a survey with no soundings is all unknown, and passes nobody" {
  survey = Grid.new(5, 3)
  encoded = encode(survey, corner_to_corner(survey), one_cell_fleet([1]), plenty)
  expect decode(encoded.file) == survey
  expect encoded.lost == [] and encoded.too_deep == one_cell_fleet([1])
}

test "the smallest budget gives a blank chart, and a smaller one is refused" {
  survey = drawn("555\n555")
  boats = one_cell_fleet([500, Int.max_value(), 100, 501, 100])
  expect encode(survey, corner_to_corner(survey), boats, each(-1, 0, 7)) fails :budget_below(8)

  encoded = encode(survey, corner_to_corner(survey), boats, 8)
  expect decode(encoded.file) == Grid.new(3, 2)
  expect encoded.lost == one_cell_fleet([500, 100, 100])
  expect encoded.too_deep == one_cell_fleet([Int.max_value(), 501])
}

test "the smallest budget is a blank chart's size, wherever a side's code gets longer" {
  sides = [1, 2, 64, 65, 192, 193, 448, 449, 960, 961]
  survey = Grid.new(each(sides), each(sides))
  channel = corner_to_corner(survey)
  blank = encode(survey, channel, [], plenty).file
  expect encode(survey, channel, [], blank.size).file == blank
  expect encode(survey, channel, [], blank.size - 1) fails EncodeError.budget_below(blank.size)
}

test "an end outside the grid is refused" {
  inside = Cell { x: 1, y: 0 }
  outside = each(Cell { x: 2, y: 0 }, Cell { x: 0, y: 1 }, Cell { x: -1, y: 0 })
  channel = each(Channel { from: inside, to: outside }, Channel { from: outside, to: inside })
  expect encode(drawn("55"), channel, [], 100) fails EncodeError.end_outside_grid(outside)
}

test "a file is refused if any four bytes in a row are damaged, or it's cut short" (
  river: River,
  budget: Budget,
  damage: u32,
) {
  bytes = encode(river.survey(), river.channel(), one_cell_fleet(river.drafts()), budget).file
  for at in 1..bytes.size - 3 {
    var damaged = copy bytes
    for i, flips in max(damage, 1).le_bytes() { damaged[at + i] ^= flips }
    expect decode(damaged) fails :damaged
  }

  for size in 0..bytes.size { expect decode(bytes[..size]) fails :damaged }
}

test "a refusal says what to change" {
  expect "{EncodeError.budget_below(8)}"
    == "the budget is less than the 8 bytes that a blank chart takes"
  expect "{DecodeError.too_many_cells(9)}" == "the chart has 9 cells, which is more than max_cells"
}

test "a refusal names the first end that's off the grid, and only then the budget" {
  (channel, message) = each(
    (between(3, 0, 0, -1), "the channel's end at 3, 0 is outside the grid"),
    (between(0, 0, 0, -1), "the channel's end at 0, -1 is outside the grid"),
    (between(0, 0, 0, 0), "the budget is less than the 8 bytes that a blank chart takes"),
  )

  var refusal = ""
  _ = encode(drawn("555"), channel, [], 0) catch e { refusal = "{e}" }
  expect refusal == message
}
