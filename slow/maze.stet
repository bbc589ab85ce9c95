// The slowest survey that's known for a beam of 50. The gate doesn't run it.

import soundings { Boat, Cell, Channel, Grid }
import /test/large_beams { run }

fn main() {
  ox = Boat { name: "Ox", draft: 280, beam: 50 }

  // There's one way through this maze, it's just wide enough, and it covers nearly every cell.
  maze = Grid.filled_by(4096, 4080, (x, y) => {
    is_gate = if y / 51 % 2 == 0 { x >= 4046 } else { x < 50 }
    if y % 51 == 50 and not is_gate { 0 } else { 300 }
  })

  through = Channel { from: Cell { x: 0, y: 0 }, to: Cell { x: 0, y: 4078 } }
  run("maze", maze, through, [ox], 10_000, lost: 1)
  run("maze", maze, through, [ox], 300_000, lost: 0)
}
