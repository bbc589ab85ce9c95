// Finds a way through the survey for one draft that's cheap to describe: a chain of the fewest
// squares that are deep enough all over.

import ./grid { Cell, Grid }
import ./passage { Channel }
import ./patch { Patch }
import ./pyramid { Pyramid }

pub data Route {
  // Each of these is a patch that shares part of a side with the next.
  squares: List<Patch>,
  // A line of cells from one end of the channel to the other, through the squares' middles.
  cells: List<Cell>,
}

// A square that the search has reached, by stepping from the cell `left` to the cell `entered`.
data Visit { square: Patch, previous: Int, left: Cell, entered: Cell }

type Search {
  draft: i16,
  visits: List<Visit>,
  // Whether the square with its top left corner at each cell has been reached.
  is_reached: List<Bool>,
}

spec fn Search.is_deep(self, survey: Grid) -> Bool {
  every visit in @visits { visit.square.is_deep(survey, @draft) }
}

// Returns none if the draft can't get through.
pub fn find_route(pyramid: Pyramid, channel: Channel, draft: i16) -> Route? {
  require pyramid.survey.has(channel.from.x, channel.from.y)
  claim if result is some(route) {
    every square in route.squares { square.is_deep(pyramid.survey, draft) }
  }

  var search = Search {
    draft,
    visits: [],
    is_reached: List.filled(pyramid.survey.cells.size, false),
  }

  _ = search.step(pyramid, 0, channel.from, channel.from)

  var next = 0
  while next < search.visits.size {
    invariant search.draft == draft and search.is_deep(pyramid.survey)

    square = search.visits[next].square
    if square.has(channel.to) { return search.trace_back(next, channel.to) }
    search.step_around(pyramid, next)
    next += 1
  }

  none
}

// Reaches each square that touches a side of one that was visited.
fn Search.step_around(edit self, pyramid: Pyramid, from: Int) {
  claim if (old self).is_deep(pyramid.survey) { @is_deep(pyramid.survey) }

  Patch { x: left, y: top, width, height } = @visits[from].square
  right = left + width - 1
  bottom = top + height - 1
  for (y, beyond) in [(top, top - 1), (bottom, bottom + 1)] {
    var x = Int(left)
    while x <= right {
      x = @step(pyramid, from, Cell { x, y }, Cell { x, y: beyond }).x
    }
  }

  for (x, beyond) in [(left, left - 1), (right, right + 1)] {
    var y = Int(top)
    while y <= bottom {
      y = @step(pyramid, from, Cell { x, y }, Cell { x: beyond, y }).y
    }
  }
}

// Reaches the square at `entered`, if there's one. Returns the cell past its bottom right corner,
// where a walk along a side can carry on.
fn Search.step(edit self, pyramid: Pyramid, previous: Int, left: Cell, entered: Cell) -> Cell {
  claim if (old self).is_deep(pyramid.survey) { @is_deep(pyramid.survey) }

  square = deep_square(pyramid, entered, @draft)
    else return Cell { x: entered.x + 1, y: entered.y + 1 }
  corner = square.y * pyramid.survey.width + square.x
  if not @is_reached[corner] {
    @is_reached[corner] = true
    @visits.push(Visit { square, previous, left, entered })
  }

  Cell { x: square.x + square.width, y: square.y + square.height }
}

// Returns the largest patch around a cell that's deep enough all over.
fn deep_square(pyramid: Pyramid, cell: Cell, draft: i16) -> Patch? {
  claim if result is some(square) { square.is_deep(pyramid.survey, draft) }

  survey = pyramid.survey
  if not survey.has(cell.x, cell.y) or pyramid.floor(0, cell.x, cell.y) < draft { return none }

  largest = Patch.whole(survey).scale()
  var scale = 0
  while scale < largest and pyramid.floor(scale + 1, cell.x, cell.y) >= draft { scale += 1 }
  x = (cell.x >> scale) << scale
  y = (cell.y >> scale) << scale
  Patch {
    x: i32(x),
    y: i32(y),
    width: i32(min(1 << scale, survey.width - x)),
    height: i32(min(1 << scale, survey.height - y)),
  }
}

fn Search.trace_back(self, last: Int, end: Cell) -> Route {
  claim every square in result.squares {
    any visit in @visits { visit.square == square }
  }

  var route = Route { squares: [], cells: [] }
  var at = last, exit = end
  loop {
    Visit { square, previous, left, entered } = @visits[at]
    route.squares.push(square)

    // The water by a square's edge may be barely deep enough, and so be costly to show.
    middle = Cell { x: square.x + square.width / 2, y: square.y + square.height / 2 }
    route.cells.push(exit)
    walk(edit route.cells, exit, middle)
    walk(edit route.cells, middle, entered)
    if at == 0 { return route }
    (at, exit) = (previous, left)
  }
}

// Adds the cells after `from`, up to and including `to`.
fn walk(edit cells: List<Cell>, from: Cell, to: Cell) {
  var at = from
  while at != to {
    if (to.x - at.x).abs() > (to.y - at.y).abs() {
      at.x += (to.x - at.x).sign()
    } else {
      at.y += (to.y - at.y).sign()
    }

    cells.push(at)
  }
}

// Returns the largest patches that are deep enough all over and hold some of these cells.
pub fn squares_over(pyramid: Pyramid, cells: [Cell], draft: i16) -> List<Patch> {
  claim every square in result { square.is_deep(pyramid.survey, draft) }

  var squares = List<Patch>(), seen = Set<Patch>(), last: Patch? = none
  for cell in cells {
    if last is some(square) and square.has(cell) { continue }
    square = deep_square(pyramid, cell, draft) else panic("a track crosses a shallow cell")
    if not seen.has(square) { squares.push(square) }
    seen.add(square)
    last = square
  }

  squares
}
