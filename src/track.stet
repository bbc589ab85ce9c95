// Finds a way through the survey for one hull that's cheap to describe. There are two searches.
//
// A boat of one cell fits any square, so it searches square by square for the shortest chain of
// deep ones (route.stet).
//
// A wide boat searches position by position, which is much slower but counts bits more closely. A
// file pays for each patch that it splits, and to show a boat's way it has to split those that the
// boat touches and that aren't deep enough all over. So the boat pays a toll for each one that it
// enters, and takes the way with the least to pay.

import ./clearance { berth, clearances }
import ./grid { Cell }
import ./passage { Channel, Hull }
import ./pyramid { Pyramid }
import ./route { find_route }

// `corners` is the line of cells that the boat's top left corner follows.
pub data Track { hull: Hull, corners: List<Cell> }

// Returns the cells that the boat passes over.
pub fn Track.strip(self) -> List<Cell> {
  beam = @hull.beam
  var cells = List<Cell>()
  for i, corner in @corners {
    var xs = (corner.x, corner.x + beam), ys = (corner.y, corner.y + beam)
    if i > 0 {
      xs = newly_covered(@corners[i - 1].x, corner.x, beam)
      ys = newly_covered(@corners[i - 1].y, corner.y, beam)
    }

    for y in ys.0..ys.1 {
      for x in xs.0..xs.1 { cells.push(Cell { x, y }) }
    }
  }

  cells
}

// Returns the range that a step's leading edge takes up along one axis.
fn newly_covered(from: Int, to: Int, beam: Int) -> (Int, Int) {
  (if to > from { from + beam } else { to }, if to < from { from } else { to + beam })
}

// The hull has to be one that can get through.
pub fn find_track(pyramid: Pyramid, channel: Channel, hull: Hull) -> Track {
  corners = if hull.beam == 1 {
    find_route(pyramid, channel, hull.draft).map(route => route.cells)
  } else {
    cheapest_line(pyramid, channel, hull)
  }

  Track { hull, corners: corners else panic("a boat that can get through has no track") }
}

table Heading | dx: Int | dy: Int {
  east        | 1       | 0
  west        | -1      | 0
  south       | 0       | 1
  north       | 0       | -1
}

// What the search knows of a position.
type Mark = aground | afloat | start | reached(Heading)

data Arrival { x: u32, y: u32, mark: Mark }

fn cheapest_line(pyramid: Pyramid, channel: Channel, hull: Hull) -> List<Cell>? {
  start = berth(pyramid.survey, channel.from, hull.beam)
  finish = berth(pyramid.survey, channel.to, hull.beam)
  least = clearances(pyramid.survey, hull.beam)
  width = least.width
  var marks = least.cells.map(depth => if depth >= hull.draft { Mark.afloat } else { Mark.aground })

  // Each arrival waits under what it has paid beyond the cheapest. Among equals the oldest comes
  // first, which keeps the line short where the water is free.
  var waiting = Deque.of([Deque<Arrival>()])
  for y in start.top..start.bottom {
    for x in start.left..start.right {
      waiting[0].push_back(Arrival { x: u32(x), y: u32(y), mark: :start })
    }
  }

  while not waiting.is_empty() {
    arrival = waiting[0].pop_front() else {
      waiting.pop_front()
      continue
    }

    corner = Cell { x: arrival.x, y: arrival.y }
    if marks[corner.y * width + corner.x] is not :afloat { continue }
    marks[corner.y * width + corner.x] = arrival.mark
    if finish.has(corner.x, corner.y) { return trace_back(marks, width, corner) }

    for heading in Heading.all {
      next = Cell { x: corner.x + heading.dx, y: corner.y + heading.dy }
      if not least.has(next.x, next.y) or marks[next.y * width + next.x] is not :afloat { continue }
      paid = toll(pyramid, hull, next, heading)
      while waiting.size <= paid { waiting.push_back(Deque()) }
      waiting[paid].push_back(Arrival { x: u32(next.x), y: u32(next.y), mark: :reached(heading) })
    }
  }

  none
}

// Counts the patches that a boat enters as it steps to `corner`, and that aren't deep all over.
fn toll(pyramid: Pyramid, hull: Hull, corner: Cell, heading: Heading) -> Int {
  is_along_row = heading.dy == 0
  (rear, side) = if is_along_row { (corner.x, corner.y) } else { (corner.y, corner.x) }

  // The bow crosses the line before the row or column `crossed`. That's the edge of the patches at
  // each scale up to `largest`.
  is_forward = heading.dx + heading.dy > 0
  bow = if is_forward { rear + hull.beam - 1 } else { rear }
  crossed = if is_forward { bow } else { bow + 1 }
  largest = u32(crossed).trailing_zeros()
  if largest == 0 { return 0 }

  // If the large patches under the bow are deep, so are all their parts.
  var count = 0
  for scale in reverse 1..=max(largest, u64(hull.beam).bit_width() - 1) {
    var shallow = 0
    for along in (side >> scale) << scale..side + hull.beam by 1 << scale {
      (x, y) = if is_along_row { (bow, along) } else { (along, bow) }
      shallow += Int(pyramid.floor(scale, x, y) < hull.draft)
    }

    if shallow == 0 { break }
    if scale <= largest { count += shallow }
  }

  count
}

fn trace_back(marks: [Mark], width: Int, last: Cell) -> List<Cell> {
  var at = last, corners: List<Cell> = [last]
  while marks[at.y * width + at.x] is :reached(heading) {
    at = Cell { x: at.x - heading.dx, y: at.y - heading.dy }
    corners.push(at)
  }

  corners
}
