// Grows the tree of patches, one step at a time, until its bits run out. A step either gives a
// patch a plane or splits it. It stops at the first step that doesn't fit, so more bits only ever
// add to the same tree.

import ./agenda { Agenda }
import ./fit { fit }
import ./grid { Cell, Grid, unknown }
import ./patch { Patch }
import ./plane { Plane }
import ./pyramid { Pyramid }
import ./relief { Node, flags_size, plane_size }
import ./track { Track }
import ./worth { Hidden, Weights, flooded }

// Splitting a patch is expected to uncover its hidden water at about this many bits for the lot.
const bits_to_uncover = 96

// A patch that hasn't been split. Its guess is the nearest plane at or above it in the tree.
data Leaf { node: u32, patch: Patch, guess: Plane }

fn root(pyramid: Pyramid) -> Leaf {
  Leaf { node: 0, patch: Patch.whole(pyramid.survey), guess: Plane {} }
}

// Sets `quarters` to the patch's quarters, whose nodes start at `first`.
fn Leaf.list_quarters(self, first: Int, edit quarters: List<Leaf>) {
  quarters.clear()
  for number in 0..4 {
    patch = @patch.quarter(number) else continue
    guess = @guess.within(@patch, patch)
    quarters.push(Leaf { node: u32(first + quarters.size), patch, guess })
  }
}

// What to do to a leaf next. After a plane, splitting it has the priority that's given.
type Step = add_plane(Plane, Int) | split

data Job { leaf: Leaf, step: Step }

// The steps that are waiting, and the leaves that have no more water to show but do have dry land.
type Work { agenda: Agenda<Job>, dry: List<Leaf> = [] }

pub type Tree {
  pub readonly nodes: List<Node>,
  // The deepest plane over each cell, even where a gap in the patch will keep it from being shown.
  // It has just one cell until the tree first grows, so a blank tree is cheap to make and to copy.
  chart: Grid,
  pub readonly bit_count: Int,
  // No step may take `bit_count` past this.
  bit_limit: Int = 0,
}

// Returns a tree that shows nothing.
pub fn Tree.new(pyramid: Pyramid) -> Tree {
  whole = Patch.whole(pyramid.survey)
  Tree {
    nodes: [Node { is_surveyed: pyramid.floor_of(whole) != unknown }],
    chart: Grid.new(1, 1),
    bit_count: flags_size(whole, false),
  }
}

// Refines each patch that hides part of a track's strip, largest first, to no more than `bits` in
// all. Returns whether the track is open.
pub fn Tree.show_track(edit self, pyramid: Pyramid, track: Track, bits: Int) -> Bool {
  @begin_stage(pyramid.survey, bits)
  draft = track.hull.draft
  var quarters = List<Leaf>(), to_check = Deque<(Leaf, List<Cell>)>()
  to_check.push_back((root(pyramid), track.strip()))
  while to_check.pop_front() is some((reached, cells)) {
    node = @nodes[reached.node]
    shallows = cells.filter(cell => @chart.stored_at(cell.x, cell.y) < draft)
    if cells.is_empty() or (node.is_surveyed and shallows.is_empty()) { continue }

    // An earlier track may have given the patch a plane, or split it.
    leaf = Leaf { ..reached, guess: node.plane else reached.guess }
    if node.first_quarter == 0
        and node.plane is none
        and @plane_to_unblock(pyramid, leaf, shallows, draft) is some(plane) {
      to_check.push_front((@add_plane(leaf, plane) else return false, cells))
    } else {
      if not @split(pyramid, leaf, edit quarters) { return false }
      for quarter in quarters {
        to_check.push_back((quarter, cells.filter(cell => quarter.patch.has(cell))))
      }
    }
  }

  true
}

// Grows the tree by cosmetic detail, to no more than `bits` in all. Dry land comes last.
pub fn Tree.show_detail(edit self, pyramid: Pyramid, weights: Weights, bits: Int) {
  @begin_stage(pyramid.survey, bits)
  if @polish(pyramid, weights, @leaves(pyramid)) is some(dry) { _ = @polish(pyramid, flooded, dry) }
}

fn Tree.begin_stage(edit self, survey: Grid, bits: Int) {
  @bit_limit = bits
  if @chart.cells.size < survey.cells.size { @chart = Grid.new(survey.width, survey.height) }
}

// Returns the patches that haven't been split, largest first. That order breaks ties in `polish`.
fn Tree.leaves(self, pyramid: Pyramid) -> List<Leaf> {
  var leaves = List<Leaf>(), quarters = List<Leaf>(), to_visit = Deque.of([root(pyramid)])
  while to_visit.pop_front() is some(reached) {
    node = @nodes[reached.node]
    leaf = Leaf { ..reached, guess: node.plane else reached.guess }
    if node.first_quarter == 0 {
      leaves.push(leaf)
    } else {
      leaf.list_quarters(node.first_quarter, edit quarters)
      for quarter in quarters { to_visit.push_back(quarter) }
    }
  }

  leaves
}

// Returns a plane for a patch that blocks a track, or none if it's better just to split it. Only
// the strip's cells count, or a plane that did nothing for them would be cosmetic detail.
fn Tree.plane_to_unblock(
  self,
  pyramid: Pyramid,
  leaf: Leaf,
  shallows: [Cell],
  draft: i16,
) -> Plane? {
  if shallows.is_empty() { return none }
  Leaf { patch, guess, .. } = leaf
  plane = try fit(pyramid, patch, guess.slope)

  // How much water the strip lacks, now and with the plane.
  var lack = 0, lack_with_plane = 0
  for cell in shallows {
    shown = Int(max(@chart.stored_at(cell.x, cell.y), 0))
    lack += draft - shown
    lack_with_plane += draft
      - Int(plane.depth_at(patch, cell.x - patch.x, cell.y - patch.y)).clamp(shown, draft)
  }

  // The plane that's deepest on average can be too shallow at one end, where a flat one isn't.
  floor = pyramid.floor_of(patch)
  if lack_with_plane > 0 and floor >= draft { return Plane { level: floor } }
  if 2 * lack_with_plane <= lack { plane } else { none }
}

// Takes the steps that uncover the most water for each bit. Returns the leaves with dry land once
// no water is hidden, or none if the bits ran out before that.
fn Tree.polish(edit self, pyramid: Pyramid, weights: Weights, leaves: [Leaf]) -> List<Leaf>? {
  var work = Work { agenda: Agenda<Job>.new() }, quarters = List<Leaf>()
  for leaf in leaves { @plan(pyramid, weights, leaf, edit work) }
  while work.agenda.pop() is some(job) {
    match job.step {
      :add_plane(plane, priority) => {
        leaf = try @add_plane(job.leaf, plane)
        work.queue(pyramid, weights, Job { leaf, step: :split }, priority)
      }
      :split => {
        if not @split(pyramid, job.leaf, edit quarters) { return none }
        for leaf in quarters { @plan(pyramid, weights, leaf, edit work) }
      }
    }
  }

  take work.dry
}

// A priority of 0 means that the leaf hides no water.
fn Work.queue(edit self, pyramid: Pyramid, weights: Weights, job: Job, priority: Int) {
  if priority > 0 {
    @agenda.push(job, priority)
  } else if pyramid.shoal_of(job.leaf.patch) <= weights.surface {
    @dry.push(job.leaf)
  }
}

// Queues the better step for a leaf.
fn Tree.plan(self, pyramid: Pyramid, weights: Weights, leaf: Leaf, edit work: Work) {
  node = @nodes[leaf.node]
  plane = node.plane else (fit(pyramid, leaf.patch, leaf.guess.slope) else return)
  hidden = weights.measure(pyramid.survey, @chart, leaf.patch, plane)
  by_plane = plane_priority(leaf, plane, hidden)

  (step, priority): (Step, Int) = if not node.is_surveyed {
    // Nothing shows here until the gaps are split off, but a plane will serve all the parts.
    by_split = split_priority(hidden.if_blank)
    (if by_plane is none { :split } else { :add_plane(plane, by_split) }, by_split)
  } else if by_plane is some(gain) {
    (:add_plane(plane, split_priority(hidden.with_plane)), gain)
  } else {
    (:split, split_priority(hidden.now))
  }

  work.queue(pyramid, weights, Job { leaf, step }, priority)
}

// Returns the water that a plane uncovers for each bit, or none if a split should do better.
fn plane_priority(leaf: Leaf, plane: Plane, hidden: Hidden) -> Int? {
  priority = per_bit(hidden.now - hidden.with_plane, plane_size(plane, leaf.guess, leaf.patch))
  is_better = priority >= split_priority(hidden.now) or leaf.patch.is_one_cell()
  if priority > 0 and is_better { priority } else { none }
}

fn split_priority(worth: Int) -> Int { per_bit(worth, bits_to_uncover) }

// Rounds up, so that only no worth at all gives 0.
fn per_bit(worth: Int, bits: Int) -> Int { (worth * 64).ceil_div(bits) }

// Returns the leaf with its plane, or none if that doesn't fit.
fn Tree.add_plane(edit self, leaf: Leaf, plane: Plane) -> Leaf? {
  if not @spend(plane_size(plane, leaf.guess, leaf.patch)) { return none }
  @nodes[leaf.node].plane = plane
  plane.paint(edit @chart, leaf.patch)
  Leaf { ..leaf, guess: plane }
}

// Sets `quarters` to the patch's quarters, or returns false if they're new and don't fit.
fn Tree.split(edit self, pyramid: Pyramid, leaf: Leaf, edit quarters: List<Leaf>) -> Bool {
  earlier = @nodes[leaf.node].first_quarter
  leaf.list_quarters(if earlier == 0 { @nodes.size } else { Int(earlier) }, edit quarters)
  if earlier != 0 { return true }

  is_surveyed = @nodes[leaf.node].is_surveyed
  if not @spend(quarters.sum(quarter => flags_size(quarter.patch, is_surveyed))) { return false }
  @nodes[leaf.node].first_quarter = u32(@nodes.size)
  for quarter in quarters {
    @nodes.push(Node { is_surveyed: pyramid.floor_of(quarter.patch) != unknown })
  }

  true
}

fn Tree.spend(edit self, bits: Int) -> Bool {
  if bits > @bit_limit - @bit_count { return false }
  @bit_count += bits
  true
}
