// The decoder agrees with a plain one, and a decoder from before beams never misreads a file.

import soundings { controlling_depth, decode, encode }
import /src/samples { Bed, River, Sample, any_channel }
import ./beds { along_the_canals, canals, fleet, one_cell_fleet }
import ./plain_decoder { decode_before_beams, plain_decode }
import ./traffic { Reach, Traffic, need_of }

type Budget = Int where 8 <= it <= 300

test "the decoder agrees with a plain one" (sample: Sample, budget: Budget) {
  draft = max(controlling_depth(sample.survey(), sample.channel()), 1)
  boats = one_cell_fleet([draft])

  // The second budget is tight enough that it often takes a fairway.
  for size in [budget, 8 + budget % 16] {
    bytes = encode(sample.survey(), sample.channel(), boats, size).file
    expect decode(bytes) == plain_decode(bytes).chart
  }
}

test "the decoder agrees with a plain one on a large chart" {
  (width, height) = each((129, 65), (3, 1025), (2049, 2))
  survey = each(Bed.all).survey(width, height, 1)
  channel = any_channel(width, height, 1)
  boats = one_cell_fleet([max(controlling_depth(survey, channel), 1)])
  bytes = encode(survey, channel, boats, each(30, 1000)).file
  expect decode(bytes) == plain_decode(bytes).chart
}

test "a decoder from before beams reads every file for boats of one cell" (
  reach: Reach,
  spare: u8,
) {
  Traffic { survey, channel, boats } = reach.traffic([1])
  for budget in 8 + spare % 8..80 by 8 {
    bytes = encode(survey, channel, boats, budget).file
    expect decode_before_beams(bytes) == decode(bytes)
  }
}

test "a decoder from before beams reads a fleet's file rightly, or refuses it" (
  river: River,
  spare: u8,
) {
  Traffic { survey, channel, boats } = Reach.river(river).traffic()
  for budget in 8 + spare % 16..200 by 16 {
    bytes = encode(survey, channel, boats, budget).file
    if decode_before_beams(bytes) is some(chart) {
      expect chart == decode(bytes)
    } else {
      expect boats.any(boat => boat.beam > 1)
    }
  }
}

test "a decoder from before beams refuses a file with a fairway for each canal" {
  boats = fleet([(400, 1), (300, 3), (200, 5)])
  bytes = encode(canals(), along_the_canals, boats, need_of(canals(), along_the_canals, boats)).file
  expect plain_decode(bytes).fairway_depths.size == 3
  expect decode_before_beams(bytes) is none
}
