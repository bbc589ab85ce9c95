// Encodes some fleets at every budget from 13 to 750 bytes. The gate doesn't run it.

import soundings { Boat, Cell, Channel, Depth, Grid }
import /demo/river

fn main() {
  along_the_last_row = Channel { from: Cell { x: 0, y: 63 }, to: Cell { x: 1023, y: 63 } }
  gapped = Grid.filled_by(1024, 64, (x, y) => {
    if y == 30 and x % 16 == 0 { none } else { Depth.of(100 + 4 * y) }
  })

  run("gapped reach", gapped, along_the_last_row, [(352, 1), (200, 33)])

  barges = [(120, 9), (130, 9), (140, 9), (285, 9)]
  run("river", river.survey(1024, 256), river.channel(1024, 256), barges)

  shelf = Grid.filled_by(1024, 64, (_, y) => Depth.of(if y >= 61 { 800 } else { 100 + 4 * y }))
  for sizes in [[(300, 3), (750, 3)], [(300, 1), (750, 3)], [(300, 3), (750, 1)]] {
    run("short shelf", shelf, along_the_last_row, sizes)
  }
}

// Each size is a draft and a beam.
fn run(name: Str, survey: Grid, channel: Channel, sizes: [(Int, Int)]) {
  boats = sizes.map(((draft, beam)) => Boat { name: "{draft} by {beam}", draft, beam })
  var lost = boats
  for budget in 13..=750 {
    encoded = soundings.encode(survey, channel, boats, budget)
    chart = soundings.decode(encoded.file)
    stopped =
      boats.filter(boat => soundings.controlling_depth(chart, channel, boat.beam) < boat.draft)
    if encoded.lost != stopped { panic("{name} names the wrong boats at {budget} bytes") }
    if stopped.any(boat => not lost.has(boat)) {
      panic("{name} loses a boat again at {budget} bytes")
    }

    lost = stopped
  }

  if lost != [] { panic("{name} never keeps the whole fleet") }
}
