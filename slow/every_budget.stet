// Encodes some fleets at every budget from 13 to 750 bytes. The gate doesn't run it.

import soundings { Channel, Grid }
import /demo/river
import /tests/beds { along_the_last_row, barges, fleet, gapped_reach, short_shelf }

fn main() {
  gapped = gapped_reach()
  run("gapped reach", gapped, along_the_last_row(gapped), [(352, 1), (200, 33)])
  run("river", river.survey(1024, 256), river.channel(1024, 256), barges)

  shelf = short_shelf()
  for sizes in [[(300, 3), (750, 3)], [(300, 1), (750, 3)], [(300, 3), (750, 1)]] {
    run("short shelf", shelf, along_the_last_row(shelf), sizes)
  }
}

// Each size is a draft and a beam.
fn run(name: Str, survey: Grid, channel: Channel, sizes: [(Int, Int)]) {
  boats = fleet(sizes)
  var lost = boats
  for budget in 13..=750 {
    encoded = soundings.encode(survey, channel, boats, budget)
    chart = soundings.decode(encoded.file)
    stopped =
      boats.filter(boat => soundings.controlling_depth(chart, channel, boat.beam) < boat.draft)
    if encoded.lost != stopped { panic("{name} names the wrong boats at {budget} bytes") }
    if stopped.any(boat => not lost.has(boat)) {
      panic("{name} loses a boat again at {budget} bytes")
    }

    lost = stopped
  }

  if lost != [] { panic("{name} never keeps the whole fleet") }
}
