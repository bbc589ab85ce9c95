// Dry land gets no detail until all of the water is shown.

import random
import soundings { Cell, Channel, Depth, Grid, controlling_depth, decode, encode }
import /src/samples { Sample }
import ./beds { one_cell_fleet }
import ./plain_decoder { plain_decode }

type Percent = Int where 0 <= it <= 100

// A cell that's dry or unknown has no water, however high it is.
fn water(depth: Int?) -> Int { max(depth else 0, 0) }

test "nothing is spent on dry land while any water is hidden" (
  sample: Sample,
  dried: Percent,
  spent: Percent,
) {
  // The river falls until about `dried` percent of its range of depths is out of the water.
  bed = sample.survey()
  cells = List.filled_by(bed.width * bed.height, i => (i % bed.width, i / bed.width))
  fall = (cells.map(((x, y)) => water(bed.at(x, y))).max() else 0) * dried / 100
  survey = Grid.filled_by(bed.width, bed.height, (x, y) => Depth.of((try bed.at(x, y)) - fall))

  channel = sample.channel()
  boats = one_cell_fleet([max(controlling_depth(survey, channel), 1)])
  exact = encode(survey, channel, boats, 1 << 30).file
  contents = plain_decode(encode(survey, channel, boats, max(exact.size * spent / 100, 8)).file)

  if cells.all(((x, y)) => water(contents.chart.at(x, y)) == water(survey.at(x, y))) { return }
  for step in contents.steps {
    // A patch with gaps shows nothing until it's split.
    expect step.shown.any(
      ((x, y), depth) => water(survey.at(x, y)) > if step.is_surveyed { water(depth) } else { 0 }
    )
  }
}

test "a wooded bank doesn't take the river's detail" {
  // The river is the upper half. The bank below it is up to 20 m out of the water.
  var rng = random.new(1)
  survey = Grid.filled_by(32, 32, (_, y) => {
    Depth.of(if y < 16 { rng.between(280, 320) } else { -rng.between(100, 2000) })
  })

  river_alone = Grid.filled_by(32, 32, (x, y) => if y < 16 { survey.at(x, y) } else { none })
  channel = Channel { from: Cell { x: 0, y: 8 }, to: Cell { x: 31, y: 8 } }

  // This is room for the whole river, and a fifth as much again.
  budget = encode(river_alone, channel, one_cell_fleet([250]), Int.max_value()).file.size * 6 / 5
  chart = decode(encode(survey, channel, one_cell_fleet([250]), budget).file)
  var hidden = 0
  for y in 0..16 {
    for x in 0..32 {
      hidden += (survey.at(x, y) else 0) - max(chart.at(x, y) else 0, 0)
    }
  }

  expect hidden == 0
}
