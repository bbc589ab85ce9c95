// Coarser grids, worked out by hand and by a plain model.

import soundings { Channel, Depth, Grid, coarsen, controlling_depth, decode, encode }
import /src/samples { Sample, can_pass, drawn }
import ./beds { between, fleet, trench }

type Budget = Int where 8 <= it <= 200

fn of_rows(rows: [List<Int>]) -> Grid {
  Grid.filled_by(rows[0].size, rows.size, (x, y) => rows[y][x])
}

test "each square keeps its shallowest depth, and dry land counts" {
  survey =
    of_rows([[300, 310, 200, 210], [320, 305, 190, 220], [100, -5, 400, 402], [90, 80, 403, 401]])
  expect coarsen(survey, 2) == of_rows([[300, 190], [-5, 400]])
}

fn slope() -> Grid { Grid.filled_by(5, 3, (x, y) => 500 - 10 * x - y) }

test "a square at the edge stands just for the cells that it has" {
  expect coarsen(slope(), 2) == of_rows([[489, 469, 459], [488, 468, 458]])
  expect coarsen(slope(), 3) == of_rows([[478, 458]])
}

test "a factor of 1 gives an equal grid, and one beyond both sides gives one cell" {
  expect coarsen(slope(), 1) == slope()
  expect coarsen(slope(), each(5, 1_000_000_000_000, Int.max_value())) == of_rows([[458]])
}

test "a shoal of one cell still controls the channel" {
  survey = Grid.filled_by(40, 10, (x, y) => if (x, y) == (17, 3) { 90 } else { 300 })
  expect coarsen(survey, 10) == of_rows([[300, 90, 300, 300]])
  expect controlling_depth(coarsen(survey, 10), between(0, 0, 3, 0)) == 90
}

const along_the_coarser_trench = between(0, 10, 99, 10)

test "the coarser trench has its own depths" {
  coarser = coarsen(trench(), 2)
  expect coarser.width == 100 and coarser.height == 20
  for x in 0..100 {
    expect coarser.at(x, 0) is none
    expect [1, 10, 11, 19].map(y => coarser.at(x, y)) == [72, 288, 276, 84]
  }

  expect controlling_depth(coarser, along_the_coarser_trench, 1) == 288
  expect controlling_depth(coarser, along_the_coarser_trench, 2) == 276
  expect soundings.controlling_width(coarser, along_the_coarser_trench, 276) == 2
}

test "the coarser trench is encoded like any other survey" {
  coarser = coarsen(trench(), 2)
  boats = fleet([(276, 2), (288, 2), (295, 1)])
  encoded = encode(coarser, along_the_coarser_trench, boats, 100_000)
  expect encoded.lost == []
  expect encoded.too_wide == fleet([(288, 2)])
  expect encoded.too_deep == fleet([(295, 1)])
  expect decode(encoded.file) == coarser
}

test "the deepest and the driest cells are kept, and an unsurveyed grid stays so" {
  expect coarsen(of_rows([[32_767, 32_767, 32_767, -32_767]]), 2) == of_rows([[32_767, -32_767]])
  expect coarsen(Grid.new(3, 3), 2) == Grid.new(2, 2)
}

test "a square with a gap is unknown, wherever the gap is and whatever is beside it" {
  depth: Depth = each(300, -5, -32_767)
  var survey = Grid.filled_by(3, 2, (_, _) => depth)
  survey.set(each(0, 1), each(0, 1), none)
  expect coarsen(survey, 2) == Grid.filled_by(2, 1, (x, _) => if x == 0 { none } else { depth })
}

test "a line of gaps still closes the channel" {
  expect controlling_depth(coarsen(drawn("333.33\n333.33"), 2), between(0, 0, 2, 0)) == 0
}

// The model, which deals each cell out to its square.
fn plainly_coarsened(grid: Grid, factor: Int) -> Grid {
  var squares = Map<(Int, Int), List<Depth?>>()
  for y in 0..grid.height {
    for x in 0..grid.width {
      squares.get_or_insert((x / factor, y / factor), []).push(grid.at(x, y))
    }
  }

  Grid.filled_by((grid.width - 1) / factor + 1, (grid.height - 1) / factor + 1, (x, y) => {
    square = squares[(x, y)]
    if square.any(depth => depth is none) { none } else { square.filter_map(depth => depth).min() }
  })
}

test "it agrees with a plain model, and leaves the survey as it was" (sample: Sample) {
  survey = sample.survey()
  for factor in 1..=25 {
    expect coarsen(survey, factor) == plainly_coarsened(survey, factor)
  }

  expect survey == sample.survey()
}

test "a coarser chart shows no water that the survey lacks" (sample: Sample, budget: Budget) {
  // A chart may leave a sounded shoal unknown, beside deep water that it shows.
  survey = sample.survey()
  chart = decode(encode(survey, sample.channel(), fleet([(100, 1)]), budget).file)
  for factor in 2..=5 {
    coarser = coarsen(chart, factor)
    for y in 0..survey.height {
      for x in 0..survey.width {
        shown = coarser.at(x / factor, y / factor) else continue
        expect survey.at(x, y) is some(sounding) and shown <= sounding
      }
    }
  }
}

test "a coarser grid opens no passage that the survey closes" (sample: Sample) {
  survey = sample.survey()
  Channel { from, to } = sample.channel()
  for factor in 2..=5 {
    ends = between(from.x / factor, from.y / factor, to.x / factor, to.y / factor)
    draft = controlling_depth(coarsen(survey, factor), ends)
    expect draft == 0 or can_pass(survey, sample.channel(), draft)
  }
}
