// Shrinks grids of 16 million cells, checks every cell, and prints the slowest factor for each.

import soundings { Grid }

const longest_side = 1 << 24
const factors = [1, 2, 3, 7, 10, 33, 100, 999, 4096, 100_000, longest_side, Int.max_value()]

fn main() {
  for (width, height) in [(16_000, 1000), (4096, 4096), (longest_side, 1), (1, longest_side)] {
    survey = Grid.filled_by(width, height, depth_at)
    var slowest = (0s, 1)
    for factor in factors {
      started = Clock.monotonic()
      coarser = soundings.coarsen(survey, factor)
      slowest = max(slowest, (Clock.monotonic() - started, factor))
      check(coarser, survey, factor)
    }

    (time, factor) = slowest
    Console.print("{width} by {height}: at most {time.ms()} ms, at a factor of {factor}")
    if time >= 1s { panic("it should take under a second") }
  }
}

// The bed rises to the right and downward, so a square's last cell is its shallowest.
fn depth_at(x: Int, y: Int) -> soundings.Depth { 30_000 - x / 300 - y / 300 }

fn check(coarser: Grid, survey: Grid, factor: Int) {
  if coarser.width != (survey.width - 1) / factor + 1
      or coarser.height != (survey.height - 1) / factor + 1 {
    panic("a factor of {factor} gives the wrong size")
  }

  for y in 0..coarser.height {
    for x in 0..coarser.width {
      last =
        depth_at(min((x + 1) * factor, survey.width) - 1, min((y + 1) * factor, survey.height) - 1)
      if coarser.at(x, y) != last { panic("a factor of {factor} is wrong at {x}, {y}") }
    }
  }
}
