// Where the budget goes, judged by what the plain decoder finds in the files that `encode` returns.

import soundings { Depth, Grid }
import /src/samples { Sample }
import ./beds { one_cell_fleet }
import ./plain_decoder { plain_decode }

type Percent = Int where 0 <= it <= 100

// A cell that's dry or unknown has no water, however high it is.
fn water(depth: Int?) -> Int { max(depth else 0, 0) }

test "nothing is spent on dry land while any water is hidden" (
  sample: Sample,
  dried: Percent,
  spent: Percent,
) {
  // The river falls until about `dried` percent of its range of depths is out of the water.
  bed = sample.survey()
  cells = List.filled_by(bed.width * bed.height, i => (i % bed.width, i / bed.width))
  fall = (cells.map(((x, y)) => water(bed.at(x, y))).max() else 0) * dried / 100
  survey = Grid.filled_by(bed.width, bed.height, (x, y) => Depth.of((try bed.at(x, y)) - fall))

  channel = sample.channel()
  boats = one_cell_fleet([max(soundings.controlling_depth(survey, channel), 1)])
  exact = soundings.encode(survey, channel, boats, 1 << 30).file
  contents =
    plain_decode(soundings.encode(survey, channel, boats, max(exact.size * spent / 100, 8)).file)

  if cells.all(((x, y)) => water(contents.chart.at(x, y)) == water(survey.at(x, y))) { return }
  for step in contents.steps {
    // A patch with gaps shows nothing until it's split.
    expect step.shown.any(
      ((x, y), depth) => water(survey.at(x, y)) > if step.is_surveyed { water(depth) } else { 0 }
    )
  }
}
