import ./samples { drawn }

test "a cell holds any depth, or none" (depth: Depth?) {
  var grid = Grid.new(3, 2)
  grid.set(2, 0, depth)
  expect grid.at(2, 0) == depth
  expect grid.at(0, 1) is none
}

test "a place outside the grid is unknown, and doesn't wrap to another row" {
  grid = drawn("12\n34")
  expect grid.at(0, 1) == 300
  expect [(2, 0), (-1, 1), (0, 2), (0, -1)].all(((x, y)) => grid.at(x, y) is none)
}

test "a chart may lose water, but not gain any" {
  survey = drawn("50.")
  expect drawn(each("50.", "40.", "...")).errs_shallow_of(survey)
  expect not drawn(each("60.", "51.", "500", "50", "5\n0\n.")).errs_shallow_of(survey)
}
