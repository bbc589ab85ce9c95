// Controlling depths and widths that were worked out by hand. src/passage.tests has generated ones.

import soundings { Depth, Grid, controlling_depth, controlling_width }
import ./beds { along_the_trench, between, trench }

test "a wider boat has less depth in the trench" {
  depths = [1, 2, 3, 4, 38, 39, 41, Int.max_value()].map(
    beam => controlling_depth(trench(), along_the_trench, beam)
  )
  expect depths == [300, 288, 288, 276, 72, 0, 0, 0]
  expect controlling_depth(trench(), along_the_trench) == 300
}

test "a deeper boat has less width in the trench" {
  widths = [72, 120, 288, 295, 301, Int.max_value()].map(
    draft => controlling_width(trench(), along_the_trench, draft)
  )
  expect widths == [38, 31, 3, 1, 0, 0]
}

fn depths_past(snag: Depth?, beams: [Int]) -> List<Int> {
  survey = Grid.filled_by(20, 5, (x, y) => if (x, y) == (10, 2) { snag } else { 300 })
  beams.map(beam => controlling_depth(survey, between(0, 2, 19, 2), beam))
}

test "one cell in midstream stops a boat that can't go round it" {
  expect depths_past(none, [1, 2, 3]) == [300, 300, 0]
  expect depths_past(150, [2, 3, 5, 6]) == [300, 150, 150, 0]
}

test "a boat can't move diagonally, but needn't move if it covers both ends" {
  survey =
    Grid.filled_by(4, 4, (x, y) => if (x, y) == (3, 0) or (x, y) == (0, 3) { none } else { 200 })
  expect controlling_width(survey, between(0, 0, 3, 3), 200) == 2
  expect controlling_width(survey, between(1, 1, 3, 3), 200) == 3
}

test "nothing gets to an end that's off the grid" {
  (x, y) = each((-1, 21), (200, 21), (0, 40), (Int.max_value(), Int.min_value()))
  channel = each(between(0, 21, x, y), between(x, y, 0, 21))
  expect controlling_depth(trench(), channel, each(1, 3)) == 0
  expect controlling_width(trench(), channel, 1) == 0
}
