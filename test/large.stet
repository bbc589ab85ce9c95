// Encodes surveys of 16 million cells, checks what comes back, and prints how long each took.

import random
import soundings { Boat, Cell, Channel, Grid }
import /demo/river

const longest_side = 1 << 24

fn main() {
  winding = river.survey(8192, 2048)
  for (budget, most_hidden) in [(1000, 75.0), (100_000, 3.4), (1_000_000, 2.5)] {
    run("river", winding, river.channel(8192, 2048), budget, lost: 0, most_hidden: most_hidden)
  }

  run("river", winding, river.channel(8192, 2048), 30, lost: 2, most_hidden: 325.0)

  // Pure noise is the slowest bed, since a route has to be picked through it cell by cell.
  var noise = random.new(1)
  rough = Grid.filled_by(4096, 4096, (x, y) => if 20 < x + y < 8170 {
    noise.between(100, 700)
  } else {
    600
  })

  run("noise", rough, corner_to_corner(rough), 100_000, lost: 0, most_hidden: 305.0)

  row = Grid.filled_by(longest_side, 1, (x, _) => 300 + x / 50_000 + x % 7)
  run("one row", row, corner_to_corner(row), 10_000, lost: 0, most_hidden: 3.1)
  column = Grid.filled_by(1, longest_side, (_, y) => 300 + y / 50_000 + y % 7)
  run("one column", column, corner_to_corner(column), 10_000, lost: 0, most_hidden: 3.1)
}

fn corner_to_corner(grid: Grid) -> Channel {
  Channel { from: Cell { x: 0, y: 0 }, to: Cell { x: grid.width - 1, y: grid.height - 1 } }
}

// A blank chart is cautious and fits too, so `most_hidden` limits the mean depth that it may hide.
fn run(name: Str, survey: Grid, channel: Channel, budget: Int, lost: Int, most_hidden: F64) {
  boats = [Boat { name: "Wren", draft: 120 }, Boat { name: "Ox", draft: 280 }]
  started = Clock.monotonic()
  encoded = soundings.encode(survey, channel, boats, budget)
  sent = Clock.monotonic()
  chart = soundings.decode(encoded.file)
  received = Clock.monotonic()

  if encoded.file.size > budget { panic("{name} is over its budget") }
  if encoded.lost.size != lost or encoded.too_deep != [] { panic("{name} stops the wrong boats") }

  var sounded = 0, hidden = 0
  for y in 0..survey.height {
    for x in 0..survey.width {
      shown = chart.at(x, y)
      depth = survey.at(x, y) else {
        if shown is not none { panic("{name} has a depth at the unsurveyed {x}, {y}") }
        continue
      }

      if shown is some(too_deep) and too_deep > depth { panic("{name} is too deep at {x}, {y}") }
      sounded += 1
      hidden += depth - max(shown else 0, 0)
    }
  }

  if F64(hidden) > most_hidden * F64(sounded) { panic("{name} hides too much at {budget} bytes") }

  mean = (F64(hidden) / F64(sounded)).to_fixed(1)
  times = "encode {(sent - started).ms()} ms, decode {(received - sent).ms()} ms"
  Console.print("{name}: {encoded.file.size} bytes, {mean} cm hidden on average, {times}")
}
