import ./grid { Grid }
import ./passage { controlling_depth }
import ./patch { Patch }
import ./samples { Sample, SmallBeam, can_pass, is_afloat }

test "a track floats from end to end, and its strip is just what the boat covers" (
  sample: Sample,
  beam: SmallBeam,
) {
  survey = sample.survey()
  channel = sample.channel()
  draft = controlling_depth(survey, channel, beam)
  if draft == 0 { return }

  track = find_track(Pyramid.new(survey), channel, Hull { beam, draft: i16(draft) })
  var covered = Set<Cell>()
  for corner in track.corners {
    expect is_afloat(survey, corner.x, corner.y, draft, beam)
    for i in 0..beam * beam {
      covered.add(Cell { x: corner.x + i % beam, y: corner.y + i / beam })
    }
  }

  expect Set.of(track.strip()) == covered
  strip_alone = Grid.filled_by(survey.width, survey.height, (x, y) => {
    if covered.has(Cell { x, y }) { draft } else { none }
  })

  expect can_pass(strip_alone, channel, draft, beam)
}

test "a toll is the number of shallow patches that a step enters" (
  sample: Sample,
  beam: SmallBeam,
) {
  survey = sample.survey()
  pyramid = Pyramid.new(survey)
  draft = controlling_depth(survey, sample.channel(), beam)
  if draft == 0 { return }

  hull = Hull { beam, draft: i16(draft) }
  heading = each(Heading.all)
  for y in 0..survey.height {
    for x in 0..survey.width {
      before = Cell { x: x - heading.dx, y: y - heading.dy }
      if is_afloat(survey, x, y, draft, beam)
          and is_afloat(survey, before.x, before.y, draft, beam) {
        entered = shallow_patches(pyramid, hull, Cell { x, y })
          .difference(shallow_patches(pyramid, hull, before))
        expect toll(pyramid, hull, Cell { x, y }, heading) == entered.size
      }
    }
  }
}

// Returns the scale, column and row of each patch under a boat that isn't deep all over.
fn shallow_patches(pyramid: Pyramid, hull: Hull, corner: Cell) -> Set<(Int, Int, Int)> {
  var found = Set<(Int, Int, Int)>()
  for scale in 0..=Patch.whole(pyramid.survey).scale() {
    for y in corner.y..corner.y + hull.beam {
      for x in corner.x..corner.x + hull.beam {
        if pyramid.floor(scale, x, y) < hull.draft { found.add((scale, x >> scale, y >> scale)) }
      }
    }
  }

  found
}

test "a wide boat takes a detour through open water, and not a cut that only just fits it" {
  // The cut runs along the top three rows, and the detour along the bottom sixteen.
  survey = Grid.filled_by(64, 32, (x, y) => if 16 <= x < 48 and 3 <= y < 16 { 0 } else { 500 })
  channel = Channel { from: Cell { x: 0, y: 0 }, to: Cell { x: 63, y: 0 } }
  pyramid = Pyramid.new(survey)
  strip = find_track(pyramid, channel, Hull { beam: 3, draft: 500 }).strip()
  expect route.squares_over(pyramid, strip, 500).map(square => square.width)
    == [16, 16, 16, 16, 16, 16]
}
