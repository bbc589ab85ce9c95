import ./samples { Sample, can_pass }

test "a boat is never lost if the budget has room for its fairway" (sample: Sample, spare: u8) {
  survey = sample.survey()
  channel = sample.channel()
  draft = i16(controlling_depth(survey, channel))
  if draft == 0 { return }

  whole = Patch.whole(survey)
  flats = Fairway { depth: draft, squares: route_for(Pyramid.new(survey), channel, draft).squares }
  budget = file.write(whole, [relief.Node { is_surveyed: false }], [flats]).size + spare % 16
  bytes = compress(survey, channel, [Hull { beam: 1, draft }], budget)
  expect bytes.size <= budget and can_pass(read_back(bytes, survey), channel, draft)
}

test "the search settles on the deepest fairway that fits" {
  // Each row of the trench is narrower and deeper than the last, so its fairway costs more.
  survey = Grid.filled_by(64, 8, (_, y) => [100, 100, 100, 100, 200, 200, 300, 400][y])
  channel = Channel { from: grid.Cell { x: 0, y: 7 }, to: grid.Cell { x: 63, y: 7 } }
  pyramid = Pyramid.new(survey)
  drafts: List<i16> = [50, 100, 150, 200, 250, 300, 400]
  fitting = each(drafts)
  flats = Fairway { depth: fitting, squares: route_for(pyramid, channel, fitting).squares }
  bits = flats.bit_count(Patch.whole(survey))
  expect deepest_fairway(pyramid, channel, drafts, 0, bits) is some(found)
    and found.depth >= fitting
    and found.bit_count(Patch.whole(survey)) <= bits
  expect deepest_fairway(pyramid, channel, drafts, 0, 10) is none
}
