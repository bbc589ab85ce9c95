// Encodes surveys of 16 million cells for long lists of boats, at budgets that can't keep them all,
// and prints how long each took.

import random
import soundings { Boat, Cell, Channel, Depth, Grid }
import /demo/river
import /tests/beds { fleet }

// The gate builds this unoptimized, and a search for each boat would take it many minutes.
const time_limit = 120s

fn main() {
  winding = river.survey(8192, 2048)
  downstream = river.channel(8192, 2048)
  run("river, beam 1", winding, downstream, long_list(280, 280, [1]), 60, most_lost: 83)
  run("river, beam 9", winding, downstream, long_list(280, 280, [9]), 60, most_lost: 130)
  run(
    "river, 5 beams",
    winding,
    downstream,
    long_list(500, 280, [1, 3, 9, 20, 50]),
    100,
    most_lost: 234,
  )

  // Most boats are cheap here, and the deepest cost far more than all of those together.
  var noise = random.new(1)
  shelf = Grid.filled_by(16_000, 1000, (_, y) => {
    Depth.of(if y >= 997 { 8000 } else { 100 + 4 * y + noise.below(5) })
  })

  along = Channel { from: Cell { x: 0, y: 999 }, to: Cell { x: 15_999, y: 999 } }
  run("shelf, beam 3", shelf, along, long_list(5000, 7500, [3]), 5000, most_lost: 2275)
  run("shelf, 2 beams", shelf, along, long_list(5000, 7500, [1, 3]), 9000, most_lost: 1138)
}

// The drafts rise evenly, and the beams come round in turn.
fn long_list(count: Int, deepest: Int, beams: [Int]) -> List<Boat> {
  fleet(List.filled_by(count, i => ((deepest * (i + 1)).ceil_div(count), beams[i % beams.size])))
}

fn run(name: Str, survey: Grid, channel: Channel, boats: [Boat], budget: Int, most_lost: Int) {
  started = Clock.monotonic()
  encoded = soundings.encode(survey, channel, boats, budget)
  took = Clock.monotonic() - started

  if not 0 < encoded.lost.size <= most_lost { panic("{name} loses {encoded.lost.size} boats") }
  if took > time_limit { panic("{name} took {took}") }
  Console.print("{name}: {encoded.lost.size} of {boats.size} boats lost, encode {took.ms()} ms")
}
