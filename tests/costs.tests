// How few bytes it takes to show a bed, or to keep a boat. demo/river.tests has more.

import random
import soundings {
  Cell, Channel, Depth, Grid, controlling_depth, controlling_width, decode, encode,
}
import /src/samples { corner_to_corner }
import ./beds {
  along_the_canals, along_the_cut, canals, cut_and_lake, fleet, island, one_cell_fleet,
  past_the_island,
}
import ./traffic { need_of }

test "an even slope takes one plane" {
  survey = Grid.filled_by(100, 60, (x, y) => 300 + 2 * x - 3 * y)
  expect decode(encode(survey, corner_to_corner(survey), [], 16).file) == survey

  // A flat plane would open the passage too, but would hide the rest.
  expect decode(encode(survey, corner_to_corner(survey), one_cell_fleet([100]), 16).file) == survey
}

test "a budget that's too tight for slopes keeps the passage as a flat fairway" {
  encoded = encode(cut_and_lake(), along_the_cut, one_cell_fleet([200, 205]), 32)
  expect encoded.lost == []
  expect controlling_depth(decode(encoded.file), along_the_cut) == 205
}

test "two boats get through on different sides of an island" {
  encoded = encode(island(), past_the_island, fleet([(350, 1), (150, 6)]), 300)
  expect encoded.lost == [] and encoded.too_deep == [] and encoded.too_wide == []

  chart = decode(encoded.file)
  expect controlling_depth(chart, past_the_island, 1) >= 350
  expect controlling_depth(chart, past_the_island, 6) >= 150
}

test "boats cost no more together than apart, and one that can follow another costs nothing" {
  survey = canals()
  boats = fleet([(400, 1), (300, 3), (200, 5)])
  together = need_of(survey, along_the_canals, boats)
  expect together < boats.sum(boat => need_of(survey, along_the_canals, [boat]))
  expect together == need_of(survey, along_the_canals, boats[..] + fleet([(250, 2), (100, 5)]))
}

test "on a reach with gaps, a wide boat costs about what a narrow one does" {
  var rng = random.new(1)
  survey = Grid.filled_by(1000, 120, (_, y) => {
    if rng.chance(0.01) { none } else { Depth.of(400 - (y - 60) * (y - 60) / 10 + rng.below(10)) }
  })

  channel = Channel { from: Cell { x: 0, y: 60 }, to: Cell { x: 999, y: 60 } }
  expect [1, 3, 5].all(beam => need_of(survey, channel, fleet([(280, beam)])) < 180)
  for budget in [340, 700, 1500] {
    chart = decode(encode(survey, channel, fleet([(280, 3)]), budget).file)
    expect controlling_width(chart, channel, 280) >= 3
  }
}
