// The order of the boats, their repeats, and boats that the survey stops make no difference to the
// file.

import random
import soundings { controlling_depth, encode }
import /demo/river as demo_river
import /src/samples { River }
import ./beds { barges, fleet, island, one_cell_fleet, past_the_island }
import ./traffic { Reach, Traffic }

type Budget = Int where 8 <= it <= 400

test "the order of the boats, and any repeats, make no difference to the file" (river: River) {
  survey = river.survey()
  rising = one_cell_fleet(river.drafts())
  var mixed = rising + rising, rng = random.new(river.seed)
  rng.shuffle(edit mixed)

  for budget in [14, 20, 30, 200] {
    expected = encode(survey, river.channel(), rising, budget)
    for boats in [rising.reversed(), mixed] {
      encoded = encode(survey, river.channel(), boats, budget)
      expect encoded.file == expected.file
      expect encoded.lost == boats.filter(boat => expected.lost.has(boat))
    }
  }
}

test "a boat that's too deep for the survey gets none of the budget" (
  river: River,
  budget: Budget,
) {
  survey = river.survey()
  boats = one_cell_fleet(river.drafts())
  too_deep = one_cell_fleet([controlling_depth(survey, river.channel()) + 1, 32_768])
  expect encode(survey, river.channel(), too_deep + boats, budget).file
    == encode(survey, river.channel(), boats, budget).file
}

test "order, repeats and boats that can't get through make no difference" (
  river: River,
  budget: u8,
) {
  Traffic { survey, channel, boats } = Reach.river(river).traffic()
  stopped = fleet(boats.map(boat => (controlling_depth(survey, channel, boat.beam) + 1, boat.beam)))
  var mixed = boats + stopped + boats, rng = random.new(river.seed)
  rng.shuffle(edit mixed)
  expect encode(survey, channel, mixed, 8 + budget).file
    == encode(survey, channel, boats, 8 + budget).file
}

test "order, repeats and boats that the island stops make no difference to the file" {
  boats = fleet([(150, 7), (150, 6), (450, 1), (350, 1), (350, 2), (150, 6)])
  budget = each(300, 20, 60, 90)
  encoded = encode(island(), past_the_island, boats, budget)
  expect encoded.file == encode(island(), past_the_island, fleet([(350, 1), (150, 6)]), budget).file
  expect encoded.too_deep == fleet([(450, 1)])
  expect encoded.too_wide == fleet([(150, 7), (350, 2)])
}

test "the order on the demo's river leaves out repeats, and boats that can't get through" {
  survey = demo_river.survey(1024, 256)
  channel = demo_river.channel(1024, 256)
  boats = fleet(barges.reversed() + barges + [(400, 9), (120, 300)])
  encoded = encode(survey, channel, boats, 88)
  expect encoded.file == encode(survey, channel, fleet(barges), 88).file
  expect encoded.too_deep == fleet([(400, 9)]) and encoded.too_wide == fleet([(120, 300)])
}
