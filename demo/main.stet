// Sends one survey at several budgets, and draws the chart that arrives.

import soundings { Boat, Grid }
import ./river

const width = 288
const height = 96

fn main() {
  survey = river.survey(width, height)
  channel = river.channel(width, height)
  boats = [
    Boat { name: "Wren", draft: 120 },
    Boat { name: "Heron", draft: 220 },
    Boat { name: "Ox", draft: 280 },
    Boat { name: "Titan", draft: 350 },
  ]

  Console.print("Depths: . under 1.2 m   - 1.2 m   + 2.2 m   # 2.8 m or more   blank if unknown")
  Console.print("\nThe survey takes {2 * width * height} bytes.")
  draw(survey)

  for budget in [2000, 500, 80, 48] {
    encoded = soundings.encode(survey, channel, boats, budget)
    Console.print("\nA budget of {budget} bytes gives a file of {encoded.file.size}.")
    Console.print(
      "Lost to compression: {names(encoded.lost)}. Too deep for the river: {names(encoded.too_deep)}."
    )
    draw(soundings.decode(encoded.file))
  }
}

fn names(boats: [Boat]) -> Text {
  if boats.is_empty() { "nobody" } else { boats.map(boat => boat.name).join(", ") }
}

// Each character stands for the deepest of 3 by 6 cells, so that a narrow cut shows.
fn draw(chart: Grid) {
  for top in 0..height by 6 {
    var line = ""
    for left in 0..width by 3 {
      depths = List.filled_by(18, i => chart.at(left + i % 3, top + i / 3))
      line.add(
        if depths.filter_map(depth => depth).max() is some(depth) { symbol(depth) } else { " " }
      )
    }

    Console.print(line.trim_end())
  }
}

fn symbol(depth: Int) -> Str {
  if depth >= 280 { "#" } else if depth >= 220 { "+" } else if depth >= 120 { "-" } else { "." }
}
