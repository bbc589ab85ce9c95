import ./grid { Cell }
import ./passage { controlling_depth }
import ./pyramid { Pyramid }
import ./route { find_route }
import ./samples { Sample }

test "a fairway shows its depth on its squares, and nothing elsewhere" (sample: Sample) {
  survey = sample.survey()
  draft = max(controlling_depth(survey, sample.channel()), 1)
  way = find_route(Pyramid.new(survey), sample.channel(), i16(draft)) else return
  fairway = Fairway { depth: i16(draft), squares: way.squares }

  var out = Writer.new(), chart = Grid.new(survey.width, survey.height)
  fairway.write(edit out, Patch.whole(survey))
  bytes = out.finish()
  var input = low_bits.reader(bytes)
  paint(edit input, edit chart)

  expect input.position == fairway.bit_count(Patch.whole(survey))
  expect chart == Grid.filled_by(survey.width, survey.height, (x, y) => {
    if way.squares.any(square => square.has(Cell { x, y })) { draft } else { none }
  })
}

test "the squares that fit are the most that can be written in the bits" (sample: Sample) {
  survey = sample.survey()
  whole = Patch.whole(survey)
  draft = max(controlling_depth(survey, sample.channel()), 1)
  way = find_route(Pyramid.new(survey), sample.channel(), i16(draft)) else return
  fairway = Fairway { depth: i16(draft), squares: way.squares }
  for count in 1..=way.squares.size {
    bits = Fairway { depth: i16(draft), squares: way.squares[..count] }.bit_count(whole)
    expect fairway.fitting_count(whole, bits) >= count
    expect fairway.fitting_count(whole, bits - 1) < count
  }
}
