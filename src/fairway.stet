// A chain of flat patches that all show the same depth. It says far less about a route than sloping
// patches do, in far fewer bits, so it can keep a passage open when they can't.
//
// It's written as its depth, in a code of order 8, and then a tree of its own. Each patch is:
//
//   1 bit     whether any of it is in the fairway
//   1 bit     if so, whether all of it is. It's left out for a patch of one cell
//   the rest  if only part of it is, its quarters

import cursor/low_bits { Reader, Writer }
import ./codes { BadNumber, put_flag, put_unsigned, read_flag, read_unsigned, unsigned_size }
import ./grid { Grid }
import ./patch { Patch }
import ./plane { Plane }

const depth_order = 8
const large_area = 1024

// The squares are patches of the grid, and don't overlap.
pub data Fairway { depth: i16 where it > 0, squares: List<Patch> }

pub spec fn Fairway.is_deep(self, survey: Grid) -> Bool {
  every square in @squares { square.is_deep(survey, @depth) }
}

pub fn Fairway.write(self, edit out: Writer, whole: Patch) {
  put_unsigned(edit out, @depth, depth_order)
  write_patch(edit out, whole, @squares)
}

fn write_patch(edit out: Writer, patch: Patch, squares_inside: [Patch]) {
  put_flag(edit out, not squares_inside.is_empty())
  if squares_inside.is_empty() or patch.is_one_cell() { return }
  put_flag(edit out, squares_inside[0] == patch)
  if squares_inside[0] == patch { return }

  for number in 0..4 {
    quarter = patch.quarter(number) else continue

    // allow(may-not-terminate): each level halves the patch, so there are at most 25.
    write_patch(edit out, quarter, squares_inside.filter(square => square.is_part_of(quarter)))
  }
}

// Returns how many bits `write` takes.
pub fn Fairway.bit_count(self, whole: Patch) -> Int {
  var out = Writer.new()
  @write(edit out, whole)
  8 * out.out.size + out.pending
}

// Returns how many of the squares, from the first on, can be written in `bits`.
pub fn Fairway.fitting_count(self, whole: Patch, bits: Int) -> Int {
  claim 0 <= result <= @squares.size

  var used = unsigned_size(@depth, depth_order) + 1, split = Set<Patch>()
  for count, square in @squares {
    // Each patch above a square is split, which takes a bit of its own and one for each quarter.
    used += Int(not square.is_one_cell())
    var patch = square
    while patch.parent(whole) is some(parent) and not split.has(parent) {
      split.add(parent)
      used += 1 + [0, 1, 2, 3].count(number => parent.quarter(number) is not none)
      patch = parent
    }

    if used > bits { return count }
  }

  @squares.size
}

// Reads a fairway and any that follow it, and deepens the chart to them. The last is followed by
// padding or by nothing, so no bit is spent to say that it's the last.
pub fn paint(edit input: Reader, edit chart: Grid) {
  var large = Map<Patch, i16>()
  loop {
    invariant every square, _ in large { square.is_in(chart) }
    decreases input.remaining()

    paint_one(edit input, edit chart, edit large)
    if input.remaining() == 0 or (input.peek() & 1) == 0 { break }
    _ = read_flag(edit input)
  }

  for square, depth in large { Plane { level: depth }.paint(edit chart, square) }
}

// A large square is only noted, with the most that any fairway shows there. Otherwise a hostile
// file could have the whole chart painted again for each 12 bits.
fn paint_one(edit input: Reader, edit chart: Grid, edit large: Map<Patch, i16>) {
  depth = i16.of(read_unsigned(edit input, depth_order)) else fail BadNumber {}
  var unread: List<Patch> = [Patch.whole(chart)]
  while unread.pop() is some(patch) {
    invariant every waiting in unread { waiting.is_in(chart) }
    decreases input.remaining()

    if not read_flag(edit input) { continue }
    if not patch.is_one_cell() and not read_flag(edit input) {
      for number in reverse 0..4 { unread.push(patch.quarter(number) else continue) }
    } else if Int(patch.width) * patch.height < large_area {
      Plane { level: depth }.paint(edit chart, patch)
    } else {
      large[patch] = max(large.get(patch) else depth, depth)
    }
  }
}
