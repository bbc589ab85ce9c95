// Shares out a budget that can't keep every boat. The boats take turns, in the order of their
// hulls, and each is shown in slopes or by a fairway, whichever is cheaper.
//
// The turns that are taken don't depend on the budget, which only says where they stop. So a larger
// one never loses a boat.
//
// README.md's two rules say that each boat is kept by the time that the budget covers its *share*:
// its own need and those of the boats ahead of it. If each boat took its own turn, that would
// follow, since a turn costs no more than its boat's own need (within README.md's limit). But a
// long list would take too many searches. So a turn may go to a deeper boat of the same beam, which
// serves those that it passes over, so long as it ends within the share of the first of them.

import ./bisect { last_found }
import ./passage { Hull }
import ./sketch { Goal, Sketch, Turn }
import ./worth { Weights }

// A lower bound on the shares, since to find them exactly would take an encoding for each boat. A
// bound that's too low only costs more turns, but one that's too high would keep a boat waiting.
type Shares {
  blank_size: Int,
  // The bytes that were found to be needed by particular boats, beyond a blank chart.
  measured: Int = 0,
}

// Counts what a boat's turn would add to a sketch, whether or not it's taken. The boat has to be
// kept once the next turn is taken. Then it's never measured again, and is part of each later
// share.
fn Shares.measure(edit self, sketch: Sketch, turn: Turn) { @measured += turn.size - sketch.size() }

// Returns no more than the share of the boat that has `ahead` boats before it in the order. Alone,
// each would pay for a blank chart too, though a turn may fit partly in that chart's last byte.
fn Shares.at_least(self, ahead: Int) -> Int { @measured + (ahead + 1) * (@blank_size - 1) }

// Serves hulls of one beam, which are in rising order. Any file that lets one through lets the
// shallower ones through too, so each turn starts from a blank sketch and replaces the last.
pub fn swap_in_turn(blank: Sketch, weights: Weights, hulls: [Hull], budget: Int) -> List<u8> {
  var sketch = blank, kept = 0, shares = Shares { blank_size: blank.size() }
  while kept < hulls.size {
    goal = deeper_goal(blank, hulls[kept..], shares.at_least(kept)) else blank.goal_for(hulls[kept])
    turn = blank.turn_within(goal, budget) else {
      // What's left goes on the way that isn't in use. More slopes on top of slopes could let
      // through a boat that's deeper than the goal's, which a larger budget would then lose. And
      // a decoder from before beams reads just one fairway.
      _ = sketch.grow(goal, if sketch.fairways.is_empty() { :fairway } else { :slopes }, budget)
      return sketch.bytes()
    }

    sketch = blank
    _ = sketch.grow(goal, turn.way, turn.size)
    shares.measure(blank, turn)
    kept = kept_count(sketch, hulls)
  }

  sketch.polish(weights, budget)
  sketch.bytes()
}

// Serves hulls of several beams, which are in rising order. What's shown for one boat may let a
// wider one through, so nothing can be replaced, and each turn adds to the last.
pub fn add_in_turn(blank: Sketch, weights: Weights, hulls: [Hull], budget: Int) -> List<u8> {
  var sketch = blank, narrower_count = 0, shares = Shares { blank_size: blank.size() }
  for alike in hulls.chunks_by(hull => hull.beam) {
    var kept = kept_count(sketch, alike)
    while kept < alike.size {
      var goal = sketch.goal_for(alike[kept])
      var turn = sketch.cheapest_turn(goal)
      shares.measure(sketch, turn)

      // If a deeper boat's turn serves this one in time, it saves showing the same water twice.
      // The boats ahead of this one are all the narrower ones, and those of its beam that are kept.
      share = shares.at_least(narrower_count + kept)
      if deeper_goal(sketch, alike[kept..], share) is some(deeper) {
        goal = deeper
        turn = sketch.cheapest_turn(goal)

        // Only one turn is taken, but it keeps both boats, and later shares have both their needs.
        shares.measure(sketch, turn)
      }

      _ = sketch.grow(goal, turn.way, min(turn.size, budget))
      if turn.size > budget { return sketch.bytes() }
      kept = kept_count(sketch, alike)
    }

    narrower_count += alike.size
  }

  sketch.polish(weights, budget)
  sketch.bytes()
}

// The hulls are of one beam.
fn kept_count(sketch: Sketch, hulls: [Hull]) -> Int {
  depth = sketch.depth(hulls[0].beam)
  hulls.count(hull => hull.draft <= depth)
}

// Returns a goal for as deep a hull as it can, after the first of those waiting, that the sketch
// can meet within that first one's share. The hulls are of one beam.
fn deeper_goal(sketch: Sketch, waiting: [Hull], share: Int) -> Goal? {
  claim if result is some(goal) { goal.flats.is_deep(sketch.pyramid.survey) }

  if share < sketch.size() { return none }

  // Most often there's no room even for the next, which one search shows.
  next = try goal_within(sketch, try waiting.get(1), share)
  last_found(waiting[2..], hull => goal_within(sketch, hull, share)) else next
}

fn goal_within(sketch: Sketch, hull: Hull, share: Int) -> Goal? {
  claim if result is some(goal) { goal.flats.is_deep(sketch.pyramid.survey) }

  goal = sketch.goal_for(hull)
  if sketch.has_room(goal, share) { goal } else { none }
}
