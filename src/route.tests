import ./grid { Grid }
import ./passage { controlling_depth }
import ./samples { Sample }

test "a route is a line of deep cells, inside deep squares, from end to end" (sample: Sample) {
  survey = sample.survey()
  channel = sample.channel()
  pyramid = Pyramid.new(survey)
  draft = controlling_depth(survey, channel)
  if draft < 32_767 { expect find_route(pyramid, channel, i16(draft + 1)) is none }
  if draft == 0 { return }

  route = find_route(pyramid, channel, i16(draft)) else panic("no route")
  expect route.cells.first() == channel.to and route.cells.last() == channel.from
  expect route.squares.all(square => pyramid.floor_of(square) >= draft)
  for i, cell in route.cells {
    expect survey.at(cell.x, cell.y) is some(depth) and depth >= draft
    expect route.squares.count(square => square.has(cell)) == 1
    if i > 0 {
      expect (cell.x - route.cells[i - 1].x).abs() + (cell.y - route.cells[i - 1].y).abs() == 1
    }
  }
}

test "a wide detour is preferred to a narrow cut" {
  // The cut runs along the top row, and the detour along the bottom eight.
  survey = Grid.filled_by(32, 16, (x, y) => if 8 <= x < 24 and 1 <= y < 8 { 0 } else { 500 })
  channel = Channel { from: Cell { x: 0, y: 0 }, to: Cell { x: 31, y: 0 } }
  route = find_route(Pyramid.new(survey), channel, 500) else panic("no route")
  expect route.squares.map(square => square.width) == [8, 8, 8, 8, 8, 8]
}
