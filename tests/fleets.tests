// How the budget is shared among boats of several beams.

import random
import soundings { Boat, Cell, Channel, Depth, Grid, controlling_width, decode, encode }
import /src/samples { Sample }
import ./beds { along_the_canals, canals, fleet }
import ./traffic { Reach, Traffic, need_of }

test "with room to spare, a fleet's chart is the survey" (sample: Sample) {
  Traffic { survey, channel, boats } = Reach.any_bed(sample).traffic()
  expect decode(encode(survey, channel, boats, 1 << 30).file) == survey
}

test "the narrowest boat is served first, then the shallowest of a beam, and the lake last" {
  survey = canals()
  boats = fleet([(300, 1), (400, 1), (200, 5)])
  var reports = List<List<Boat>>()
  for budget in 8..200 {
    encoded = encode(survey, along_the_canals, boats, budget)
    reports.push_unique(encoded.lost)
    chart = decode(encoded.file)
    is_lake_shown = any y in 33..64 {
      any x in 0..64 { chart.at(x, y) is not none }
    }

    expect encoded.lost == [] or not is_lake_shown
    expect budget < 199 or is_lake_shown
  }

  expect reports == [copy boats[..], copy boats[1..], copy boats[2..], []]
}

test "boats cost no more together than apart, and one that can follow another costs nothing" {
  survey = canals()
  boats = fleet([(400, 1), (300, 3), (200, 5)])
  together = need_of(survey, along_the_canals, boats)
  expect together < boats.sum(boat => need_of(survey, along_the_canals, [boat]))
  expect together == need_of(survey, along_the_canals, boats[..] + fleet([(250, 2), (100, 5)]))
}

test "on a reach with gaps, a wide boat costs about what a narrow one does" {
  var rng = random.new(1)
  survey = Grid.filled_by(1000, 120, (_, y) => {
    if rng.chance(0.01) { none } else { Depth.of(400 - (y - 60) * (y - 60) / 10 + rng.below(10)) }
  })

  channel = Channel { from: Cell { x: 0, y: 60 }, to: Cell { x: 999, y: 60 } }
  expect [1, 3, 5].all(beam => need_of(survey, channel, fleet([(280, beam)])) < 180)
  for budget in [340, 700, 1500] {
    chart = decode(encode(survey, channel, fleet([(280, 3)]), budget).file)
    expect controlling_width(chart, channel, 280) >= 3
  }
}
