// Encodes surveys of 16 million cells for wide boats, and prints how long each took.

import random
import soundings { Boat, Cell, Channel, Grid }
import /demo/river

fn main() {
  wren = Boat { name: "Wren", draft: 120, beam: 50 }
  ox = Boat { name: "Ox", draft: 280, beam: 50 }
  mixed = [wren, Boat { name: "Heron", draft: 220, beam: 9 }, Boat { name: "Eel", draft: 280 }]

  winding = river.survey(8192, 2048)
  downstream = river.channel(8192, 2048)
  run("river", winding, downstream, [wren, ox], 1000, lost: 0)
  run("river", winding, downstream, [wren, ox], 100_000, lost: 0)
  run("river, three beams", winding, downstream, mixed, 1000, lost: 0)
  run("river, three beams", winding, downstream, mixed, 20, lost: 3)

  // A boat has to search all of an open lake, and thread its way between the gaps.
  var noise = random.new(1)
  lake = Grid.filled_by(4096, 4096, (x, y) => {
    if 200 < x + y < 8000 and noise.chance(0.0002) { none } else { noise.between(280, 700) }
  })

  across = Channel { from: Cell { x: 0, y: 0 }, to: Cell { x: 4095, y: 4095 } }
  run("lake", lake, across, [ox], 1000, lost: 0)
}

pub fn run(name: Str, survey: Grid, channel: Channel, boats: [Boat], budget: Int, lost: Int) {
  started = Clock.monotonic()
  encoded = soundings.encode(survey, channel, boats, budget)
  sent = Clock.monotonic()
  chart = soundings.decode(encoded.file)
  width = soundings.controlling_width(chart, channel, boats[0].draft)
  measured = Clock.monotonic()

  if encoded.file.size > budget { panic("{name} is over its budget") }
  if encoded.lost.size != lost or encoded.too_deep != [] or encoded.too_wide != [] {
    panic("{name} stops the wrong boats at {budget} bytes")
  }

  if (width < boats[0].beam) != encoded.lost.has(boats[0]) {
    panic("{name} has a width of {width}, which doesn't match its report")
  }

  times = "encode {(sent - started).ms()} ms, decode and width {(measured - sent).ms()} ms"
  Console.print("{name}: {encoded.file.size} bytes, {width} cells wide, {times}")
}
