// `encode` panics rather than return a file that's too large or too deep, so its claims would hold
// if it never returned one. These show that it does, on larger grids than a Sample's.

import random
import soundings { Side }
import /src/samples { Bed, any_channel, can_pass, is_within }
import ./beds { one_cell_fleet }

type LargeSide = Int where 25 <= it <= 100

// Encodes a survey at a budget of each size, from a blank chart to an exact one.
fn expect_good_files(bed: Bed, width: Side, height: Side, seed: u32) {
  survey = bed.survey(width, height, seed)
  channel = any_channel(width, height, seed)
  deepest = soundings.controlling_depth(survey, channel)
  drafts = [deepest + 1, deepest, deepest / 2, 1].filter(draft => draft > 0)
  boats = one_cell_fleet(drafts)
  passing = boats.filter(boat => can_pass(survey, channel, boat.draft))
  expect passing == boats.filter(boat => boat.draft <= deepest)

  var rng = random.stream(seed, 0)
  for budget in [rng.between(12, 40), rng.between(40, 400), rng.between(400, 4000)] {
    encoded = soundings.encode(survey, channel, boats, budget)
    chart = soundings.decode(encoded.file)
    expect encoded.file.size <= budget
    expect encoded.file.size >= budget - 14 or chart == survey
    expect is_within(chart, survey)
    expect encoded.lost == passing.filter(boat => not can_pass(chart, channel, boat.draft))
  }

  expect soundings.decode(soundings.encode(survey, channel, boats, 1 << 30).file) == survey
}

test "a large survey of any shape gives a good file" (
  bed: Bed,
  width: LargeSide,
  height: LargeSide,
  seed: u32,
) {
  expect_good_files(bed, width, height, seed)
}

test "so does a side that's just over or under a power of two" {
  set_time_limit(120s)
  (long, short) =
    each((513, 255), (129, 127), (257, 33), (1023, 5), (1025, 9), (4097, 2), (8191, 1))
  (width, height) = each((long, short), (short, long))
  expect_good_files(each(Bed.all), width, height, u32(width))
}
