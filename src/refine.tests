import ./file
import ./passage { Hull, controlling_depth }
import ./route { find_route }
import ./samples { Sample, SmallBeam, can_pass }
import ./track { find_track }

type Bits = Int where 3 <= it <= 2000

// Returns a tree that opens the tracks and then adds detail, and whether it opened them all.
fn grown(pyramid: Pyramid, weights: Weights, tracks: [Track], bits: Int) -> (List<Node>, Bool) {
  var tree = Tree.new(pyramid)
  is_open = tracks.all(track => tree.show_track(pyramid, track, bits))
  if is_open { tree.show_detail(pyramid, weights, bits) }
  (tree.nodes, is_open)
}

// Returns the tree for the deepest boat that can get through, its track, and the chart it shows.
fn refined(sample: Sample, bits: Int) -> (List<Node>, Track?, Grid) {
  survey = sample.survey()
  pyramid = Pyramid.new(survey)
  draft = i16(max(controlling_depth(survey, sample.channel()), 1))
  way = find_route(pyramid, sample.channel(), draft)
  weights = Weights { shallowest_draft: draft, deepest_draft: draft }
  tracks: List<Track> = if way is some(route) {
    [Track { hull: Hull { beam: 1, draft }, corners: route.cells }]
  } else {
    []
  }

  (nodes, _) = grown(pyramid, weights, tracks, bits)
  bytes = file.write(Patch.whole(survey), nodes)
  (nodes, tracks.first(), file.read(bytes, survey.cells.size) catch e { panic("{e}") })
}

fn refined_patches(nodes: [Node], index: Int, patch: Patch) -> List<Patch> {
  node = nodes[index]
  if node.first_quarter == 0 {
    return if node.plane is none { [] } else { [patch] }
  }

  var found: List<Patch> = [patch]
  for i, quarter in [0, 1, 2, 3].filter_map(number => patch.quarter(number)) {
    found.append(refined_patches(nodes, node.first_quarter + i, quarter))
  }

  found
}

test "while the passage is closed, only patches on its route are refined" (
  sample: Sample,
  bits: Bits,
) {
  (nodes, track, chart) = refined(sample, bits)
  if track is some(blocked) and not can_pass(chart, sample.channel(), blocked.hull.draft) {
    for patch in refined_patches(nodes, 0, Patch.whole(chart)) {
      expect blocked.corners.any(cell => patch.has(cell))
    }
  }
}

test "more bits never take water away, so detail can't close a passage" (
  sample: Sample,
  bits: Bits,
  more: Bits,
) {
  expect refined(sample, bits).2.errs_shallow_of(refined(sample, bits + more).2)
}

test "a tree that isn't blocked opens every track, and takes no more than its bits" (
  sample: Sample,
  beams: (SmallBeam, SmallBeam),
  bits: Bits,
) {
  survey = sample.survey()
  channel = sample.channel()
  pyramid = Pyramid.new(survey)
  hulls = [1, beams.0, beams.1]
    .map(beam => Hull { beam, draft: i16(controlling_depth(survey, channel, beam)) })
    .filter(hull => hull.draft > 0)
  (nodes, is_open) =
    grown(pyramid, Weights {}, hulls.map(hull => find_track(pyramid, channel, hull)), bits)
  bytes = file.write(Patch.whole(survey), nodes)
  chart = file.read(bytes, survey.cells.size)

  expect bytes.size <= (file.frame_size(Patch.whole(survey)) + bits).ceil_div(8)
  expect chart.errs_shallow_of(survey)
  expect not is_open or hulls.all(hull => can_pass(chart, channel, hull.draft, hull.beam))
}

test "a tree that's grown in stages only gains water, and counts its bits rightly" (
  sample: Sample,
  beam: SmallBeam,
  stages: (Bits, Bits, Bits),
) {
  survey = sample.survey()
  channel = sample.channel()
  whole = Patch.whole(survey)
  pyramid = Pyramid.new(survey)
  var tree = Tree.new(pyramid), last = Grid.new(survey.width, survey.height)
  for (more, width) in [(stages.0, 1), (stages.1, beam)] {
    hull = Hull { beam: width, draft: i16(controlling_depth(survey, channel, width)) }
    if hull.draft == 0 { continue }
    limit = tree.bit_count + more / 8
    is_open = tree.show_track(pyramid, find_track(pyramid, channel, hull), limit)
    chart = file.read(file.write(whole, tree.nodes), survey.cells.size)
    expect tree.bit_count <= limit and last.errs_shallow_of(chart)
    expect not is_open or can_pass(chart, channel, hull.draft, width)
    last = chart
  }

  tree.show_detail(pyramid, Weights {}, tree.bit_count + stages.2)
  bytes = file.write(whole, tree.nodes)
  chart = file.read(bytes, survey.cells.size)
  expect bytes.size == (file.frame_size(whole) + tree.bit_count).ceil_div(8)
  expect last.errs_shallow_of(chart) and chart.errs_shallow_of(survey)
}
