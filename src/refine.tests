import ./file
import ./passage { controlling_depth }
import ./route { find_route }
import ./samples { Sample, can_pass }

type Bits = Int where 3 <= it <= 2000

// Returns the tree for the deepest boat that can get through, its route, and the chart it shows.
fn refined(sample: Sample, bits: Int) -> (List<Node>, Route?, Grid) {
  survey = sample.survey()
  shoals = Pyramid.new(survey)
  draft = i16(max(controlling_depth(survey, sample.channel()), 1))
  way = find_route(shoals, sample.channel(), draft)
  scale = Scale { shallowest_draft: draft, deepest_draft: draft }
  nodes = refine(shoals, scale, way, bits).nodes
  bytes = file.write(Patch.whole(survey), nodes)
  (nodes, way, file.read(bytes, survey.cells.size) catch e { panic("{e}") })
}

fn refined_patches(nodes: [Node], index: Int, patch: Patch) -> List<Patch> {
  node = nodes[index]
  if node.first_quarter == 0 {
    return if node.plane is none { [] } else { [patch] }
  }

  var found: List<Patch> = [patch]
  for i, quarter in [0, 1, 2, 3].filter_map(number => patch.quarter(number)) {
    found.append(refined_patches(nodes, node.first_quarter + i, quarter))
  }

  found
}

test "while the passage is closed, only patches on its route are refined" (
  sample: Sample,
  bits: Bits,
) {
  (nodes, way, chart) = refined(sample, bits)
  if way is some(blocked) and not can_pass(chart, sample.channel(), blocked.draft) {
    for patch in refined_patches(nodes, 0, Patch.whole(chart)) {
      expect blocked.cells.any(cell => patch.has(cell))
    }
  }
}

test "more bits never take water away, so detail can't close a passage" (
  sample: Sample,
  bits: Bits,
  more: Bits,
) {
  expect refined(sample, bits).2.errs_shallow_of(refined(sample, bits + more).2)
}
