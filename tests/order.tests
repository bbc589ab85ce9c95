// Who is kept when the budget can't keep every boat.

import soundings { Boat, Channel, Depth, Grid, controlling_depth, decode, encode }
import ./beams { between, fleet }
import ./plain_decoder { decode_before_beams }

// An even slope, with a deep gully from `first_deep_row` on.
fn shelf(length: Int, first_deep_row: Int) -> Grid {
  Grid.filled_by(
    length,
    64,
    (_, y) => Depth.of(if y >= first_deep_row { 800 } else { 100 + 4 * y }),
  )
}

fn along_the_last_row(survey: Grid) -> Channel { between(0, 63, survey.width - 1, 63) }

test "a deep boat doesn't shut a shallow one out of the shelf" {
  set_time_limit(120s)
  survey = shelf(16_000, 62)
  channel = along_the_last_row(survey)
  boats = fleet([(each(300, 340), 1), (750, 1)])
  for (budget, kept) in [(14, 1), (1447, 1), (5948, 2)] {
    encoded = encode(survey, channel, boats, budget)
    chart = decode(encoded.file)
    expect encoded.lost == boats[kept..]
    expect controlling_depth(chart, channel) >= boats[kept - 1].draft
    expect decode_before_beams(encoded.file) == chart
  }
}
