// Shares out a budget that can't keep every boat. The boats take turns, in the order of their
// hulls, and each is shown in slopes or by a fairway, whichever is cheaper.
//
// The turns that are taken don't depend on the budget, which only says where they stop. So a larger
// one never loses a boat.

import ./bisect { last_found }
import ./passage { Hull }
import ./sketch { Goal, Sketch }
import ./worth { Weights }

// Serves hulls of one beam, which are in rising order. Any file that lets one through lets the
// shallower ones through too, so each turn starts from a blank sketch and replaces the last.
pub fn swap_in_turn(blank: Sketch, weights: Weights, hulls: [Hull], budget: Int) -> List<u8> {
  var sketch = blank, kept = 0, measured = 0
  while kept < hulls.size {
    goal = deeper_goal(blank, hulls[kept..], least_needed(blank, kept + 1, measured))
      else blank.goal_for(hulls[kept])
    turn = blank.turn_within(goal, budget) else {
      // What's left goes on the way that isn't in use. More slopes on top of slopes could let
      // through a boat that's deeper than the goal's, which a larger budget would then lose. And
      // a decoder from before beams reads just one fairway.
      _ = sketch.grow(goal, if sketch.fairways.is_empty() { :fairway } else { :slopes }, budget)
      return sketch.bytes()
    }

    sketch = blank
    _ = sketch.grow(goal, turn.way, turn.size)
    measured += turn.size - blank.size()
    kept = kept_count(sketch, hulls)
  }

  sketch.polish(weights, budget)
  sketch.bytes()
}

// Serves hulls of several beams, which are in rising order. What's shown for one boat may let a
// wider one through, so nothing can be replaced, and each turn adds to the last.
pub fn add_in_turn(blank: Sketch, weights: Weights, hulls: [Hull], budget: Int) -> List<u8> {
  var sketch = blank, narrower = 0, measured = 0
  for alike in hulls.chunks_by(hull => hull.beam) {
    var kept = kept_count(sketch, alike)
    while kept < alike.size {
      var goal = sketch.goal_for(alike[kept])
      var turn = sketch.cheapest_turn(goal)
      measured += turn.size - sketch.size()

      // If a deeper boat's turn serves this one in time, it saves showing the same water twice.
      allowance = least_needed(blank, narrower + kept + 1, measured)
      if deeper_goal(sketch, alike[kept..], allowance) is some(deeper) {
        goal = deeper
        turn = sketch.cheapest_turn(goal)
        measured += turn.size - sketch.size()
      }

      _ = sketch.grow(goal, turn.way, min(turn.size, budget))
      if turn.size > budget { return sketch.bytes() }
      kept = kept_count(sketch, alike)
    }

    narrower += alike.size
  }

  sketch.polish(weights, budget)
  sketch.bytes()
}

// Returns a budget that the own needs of the first `count` boats add up to at least. The turns that
// were measured for some of them added `measured` bytes in all. Alone, each boat would pay for a
// blank chart too, though a turn may fit partly in its last byte.
fn least_needed(blank: Sketch, count: Int, measured: Int) -> Int {
  measured + count * (blank.size() - 1)
}

// The hulls are of one beam.
fn kept_count(sketch: Sketch, hulls: [Hull]) -> Int {
  depth = sketch.depth(hulls[0].beam)
  hulls.count(hull => hull.draft <= depth)
}

// Returns a goal for as deep a hull as it can, after the first of those waiting, that the sketch
// can meet within `allowance`. The hulls are of one beam, so that serves those before it too, and
// a long list takes few searches.
fn deeper_goal(sketch: Sketch, waiting: [Hull], allowance: Int) -> Goal? {
  claim if result is some(goal) { goal.flats.is_deep(sketch.pyramid.survey) }

  if allowance < sketch.size() { return none }

  // Most often there's no room even for the next, which one search shows.
  next = try goal_within(sketch, try waiting.get(1), allowance)
  last_found(waiting[2..], hull => goal_within(sketch, hull, allowance)) else next
}

fn goal_within(sketch: Sketch, hull: Hull, allowance: Int) -> Goal? {
  claim if result is some(goal) { goal.flats.is_deep(sketch.pyramid.survey) }

  goal = sketch.goal_for(hull)
  if sketch.has_room(goal, allowance) { goal } else { none }
}
