// Grows the tree of patches, one step at a time, until its bits run out. A step either gives a
// patch a plane or splits it.

import ./agenda { Agenda }
import ./fit { fit }
import ./grid { Grid, unknown }
import ./patch { Patch }
import ./plane { Plane }
import ./pyramid { Pyramid }
import ./relief { Node, flags_size, plane_size }
import ./worth { Scale }

// Splitting a patch is expected to uncover its hidden water at about this many bits for the lot.
const bits_to_uncover = 128

// A patch that hasn't been split. Its guess is the nearest plane at or above it in the tree.
data Leaf { node: u32, patch: Patch, guess: Plane }

// What to do to a leaf next. After a plane, splitting it has the priority that's given.
type Step = add_plane(Plane, Int) | split

data Job { leaf: Leaf, step: Step }

type Tree {
  nodes: List<Node>,
  // The deepest plane over each cell, even where a gap in the patch will keep it from being shown.
  chart: Grid,
  bits_left: Int,
}

// Returns a tree that takes no more than `bits`. It stops at the first step that doesn't fit, so a
// larger budget only ever adds to the same tree.
pub fn refine(pyramid: Pyramid, scale: Scale, bits: Int) -> List<Node> {
  require bits >= flags_size(Patch.whole(pyramid.survey), false)

  whole = Patch.whole(pyramid.survey)
  var tree = Tree {
    nodes: [Node { is_surveyed: pyramid.floor_of(whole) != unknown }],
    chart: Grid.new(whole.width, whole.height),
    bits_left: bits - flags_size(whole, false),
  }

  tree.polish(pyramid, scale, [Leaf { node: 0, patch: whole, guess: Plane {} }])
  take tree.nodes
}

// Takes the steps that uncover the most water for each bit.
fn Tree.polish(edit self, pyramid: Pyramid, scale: Scale, leaves: [Leaf]) {
  var agenda = Agenda<Job>.new(), quarters = List<Leaf>()
  for leaf in leaves { @plan(pyramid, scale, leaf, edit agenda) }
  while agenda.pop() is some(job) {
    match job.step {
      :add_plane(plane, priority) => {
        leaf = @add_plane(job.leaf, plane) else return
        if priority > 0 { agenda.push(Job { leaf, step: :split }, priority) }
      }
      :split => {
        if not @split(pyramid, job.leaf, edit quarters) { return }
        for leaf in quarters { @plan(pyramid, scale, leaf, edit agenda) }
      }
    }
  }
}

// Queues the better step for a leaf, unless it hides nothing.
fn Tree.plan(self, pyramid: Pyramid, scale: Scale, leaf: Leaf, edit agenda: Agenda<Job>) {
  Leaf { patch, guess, .. } = leaf
  node = @nodes[leaf.node]
  plane = node.plane else (fit(pyramid, patch, guess.slope) else return)
  hidden = scale.measure(pyramid.survey, @chart, patch, plane)
  by_plane = per_bit(hidden.now - hidden.with_plane, plane_size(plane, guess, patch))
  by_split = per_bit(hidden.now, bits_to_uncover)
  is_plane_better = by_plane > 0 and (by_plane >= by_split or patch.is_one_cell())

  if not node.is_surveyed {
    // Nothing shows here until the gaps are split off, but a plane will serve all the parts.
    priority = per_bit(hidden.if_blank, bits_to_uncover)
    agenda.push(
      Job { leaf, step: if is_plane_better { :add_plane(plane, priority) } else { :split } },
      priority,
    )
  } else if is_plane_better {
    agenda.push(
      Job { leaf, step: :add_plane(plane, per_bit(hidden.with_plane, bits_to_uncover)) },
      by_plane,
    )
  } else if by_split > 0 {
    agenda.push(Job { leaf, step: :split }, by_split)
  }
}

// Rounds up, so that only no worth at all gives 0.
fn per_bit(worth: Int, bits: Int) -> Int { (worth * 64).ceil_div(bits) }

// Returns the leaf with its plane, or none if that doesn't fit.
fn Tree.add_plane(edit self, leaf: Leaf, plane: Plane) -> Leaf? {
  if not @spend(plane_size(plane, leaf.guess, leaf.patch)) { return none }
  @nodes[leaf.node].plane = plane
  plane.paint(edit @chart, leaf.patch)
  Leaf { ..leaf, guess: plane }
}

// Sets `quarters` to the new leaves, or returns false if they don't fit.
fn Tree.split(edit self, pyramid: Pyramid, leaf: Leaf, edit quarters: List<Leaf>) -> Bool {
  quarters.clear()
  for number in 0..4 {
    patch = leaf.patch.quarter(number) else continue
    guess = leaf.guess.within(leaf.patch, patch)
    quarters.push(Leaf { node: u32(@nodes.size + quarters.size), patch, guess })
  }

  is_surveyed = @nodes[leaf.node].is_surveyed
  if not @spend(quarters.sum(quarter => flags_size(quarter.patch, is_surveyed))) { return false }
  @nodes[leaf.node].first_quarter = u32(@nodes.size)
  for quarter in quarters {
    @nodes.push(Node { is_surveyed: pyramid.floor_of(quarter.patch) != unknown })
  }

  true
}

fn Tree.spend(edit self, bits: Int) -> Bool {
  if bits > @bits_left { return false }
  @bits_left -= bits
  true
}
