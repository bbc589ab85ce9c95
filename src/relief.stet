// The tree of sloping patches, and how it's written.
//
// Each patch is written before its quarters, as:
//
//   1 bit     whether all its cells were surveyed. It's left out if its parent's were
//   1 bit     whether it has a plane
//   3 codes   the plane's level and two falls, as differences from the nearest plane above it in
//             the tree, or from 0. There's no fall along a side of one cell
//   1 bit     whether it's split. It's left out for a patch of one cell
//
// A cell gets the deepest of the planes over it, unless its smallest patch isn't all surveyed.
// Then it's unknown.

import cursor/low_bits { Reader, Writer }
import ./codes { BadNumber, put_flag, put_signed, read_flag, read_signed, signed_size }
import ./grid { Grid, unknown }
import ./patch { Patch, edit_rows }
import ./plane { Fall, Level, Plane, Slope }

const order = 2

// A tree is a list of nodes that starts with the root. A node's quarters are next to each other,
// and `first_quarter` is 0 if it has none.
pub data Node { is_surveyed: Bool, plane: Plane? = none, first_quarter: u32 = 0 }

// What's known of a patch before it's read.
data Context { patch: Patch, guess: Plane = Plane {}, is_parent_surveyed: Bool = false }

fn Context.quarter(self, number: Int, node: Node) -> Context? {
  require 0 <= number < 4, not @patch.is_one_cell()

  patch = try @patch.quarter(number)
  guess = (node.plane else @guess).within(@patch, patch)
  Context { patch, guess, is_parent_surveyed: node.is_surveyed }
}

// Returns how many bits a patch takes, apart from its plane and its quarters.
pub fn flags_size(patch: Patch, is_parent_surveyed: Bool) -> Int {
  Int(not is_parent_surveyed) + 1 + Int(not patch.is_one_cell())
}

pub fn plane_size(plane: Plane, guess: Plane, patch: Patch) -> Int {
  var size = 0
  each_difference(plane, guess, patch, difference => size += signed_size(difference, order))
  size
}

inline fn each_difference(plane: Plane, guess: Plane, patch: Patch, visit: fn(i32)) {
  visit(plane.level - guess.level)
  if patch.width > 1 { visit(plane.slope.across - guess.slope.across) }
  if patch.height > 1 { visit(plane.slope.down - guess.slope.down) }
}

pub fn write(edit out: Writer, nodes: [Node], whole: Patch) {
  write_node(edit out, nodes, 0, Context { patch: whole })
}

fn write_node(edit out: Writer, nodes: [Node], index: Int, context: Context) {
  node = nodes[index]
  if not context.is_parent_surveyed { put_flag(edit out, node.is_surveyed) }
  put_flag(edit out, node.plane is not none)
  if node.plane is some(own) {
    each_difference(
      own,
      context.guess,
      context.patch,
      difference => put_signed(edit out, difference, order),
    )
  }

  if context.patch.is_one_cell() { return }
  put_flag(edit out, node.first_quarter != 0)
  if node.first_quarter == 0 { return }

  var next = Int(node.first_quarter)
  for number in 0..4 {
    // allow(may-not-terminate): each level halves the patch, so there are at most 25.
    write_node(edit out, nodes, next, context.quarter(number, node) else continue)
    next += 1
  }
}

// Paints a tree onto a chart that's all unknown.
pub fn paint(edit input: Reader, edit chart: Grid) {
  var unread: List<Context> = [Context { patch: Patch.whole(chart) }]
  while unread.pop() is some(context) {
    invariant every waiting in unread { waiting.patch.is_in(chart) }
    decreases input.remaining()

    patch = context.patch
    is_surveyed = context.is_parent_surveyed or read_flag(edit input)
    plane = if read_flag(edit input) { read_plane(edit input, context) } else { none }
    if plane is some(own) { own.paint(edit chart, patch) }

    if not patch.is_one_cell() and read_flag(edit input) {
      for number in reverse 0..4 {
        unread.push(context.quarter(number, Node { is_surveyed, plane }) else continue)
      }
    } else if not is_surveyed {
      edit_rows(edit chart, patch, (_, edit row) => row.fill(unknown))
    }
  }
}

fn read_plane(edit input: Reader, context: Context) -> Plane {
  Context { patch, guess, .. } = context
  level = Level.of(guess.level + read_signed(edit input, order)) else fail BadNumber {}
  across = if patch.width > 1 { read_fall(edit input, guess.slope.across) } else { 0 }
  down = if patch.height > 1 { read_fall(edit input, guess.slope.down) } else { 0 }
  Plane { level, slope: Slope { across, down } }
}

fn read_fall(edit input: Reader, guess: Fall) -> Fall {
  Fall.of(guess + read_signed(edit input, order)) else fail BadNumber {}
}
