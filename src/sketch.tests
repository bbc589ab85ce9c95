import ./samples { Shelf, SmallBeam, can_pass }

type Percent = Int where 1 <= it <= 100

test "a turn is the smallest growth, in either way, that lets its boat through" (
  shelf: Shelf,
  first: (SmallBeam, Percent),
  second: (SmallBeam, Percent),
) {
  survey = shelf.survey()
  channel = shelf.channel()
  pyramid = Pyramid.new(survey)
  var sketch = Sketch.new(pyramid, channel)
  for (beam, share) in [first, second] {
    draft = controlling_depth(survey, channel, beam) * share / 100
    if sketch.depth(beam) >= draft { continue }
    goal = sketch.goal_for(Hull { beam, draft: i16(draft) })
    turn = sketch.cheapest_turn(goal)
    expect sketch.turn_within(goal, turn.size) == turn
    expect sketch.turn_within(goal, turn.size - 1) is none

    if turn.size > sketch.size() {
      expect not sketch.has_room(goal, turn.size - 1)
      for way in Way.all {
        var short = copy sketch
        _ = short.grow(goal, way, turn.size - 1)
        expect short.size() < turn.size and not can_pass(short.chart(), channel, draft, beam)
      }
    }

    before = sketch.chart()
    _ = sketch.grow(goal, turn.way, turn.size)
    expect sketch.size() == turn.size and sketch.bytes().size == turn.size
    expect can_pass(sketch.chart(), channel, draft, beam)
    expect before.errs_shallow_of(sketch.chart()) and sketch.chart().errs_shallow_of(survey)
  }

  sketch.polish(Weights {}, 1 << 20)
  expect sketch.chart() == survey
}
