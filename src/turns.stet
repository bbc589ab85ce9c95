// Gives fairways to a fleet that has wide boats, when there isn't room to show its tracks in
// slopes.
//
// A fairway can let through wider boats than it was made for, and so can several together. To swap
// one for another could therefore lose a boat. So the fairways come in an order that doesn't depend
// on the budget, and more bits only add to them, until there's room for every boat.

import ./fairway { Fairway }
import ./file { fairways_size }
import ./grid { Grid }
import ./passage { Channel, Hull, controlling_depth }
import ./patch { Patch }
import ./plane { Plane }
import ./pyramid { Pyramid }
import ./route { squares_over }
import ./sketch { Goal, Sketch }
import ./track { Track, find_track }
import ./worth { Scale }

// Serves hulls of one beam, which are in rising order. Any file that lets one through lets the
// shallower ones through too, so each turn starts from a blank sketch and replaces the last.
pub fn swap_in_turn(blank: Sketch, scale: Scale, hulls: [Hull], budget: Int) -> List<u8> {
  var sketch = blank, kept = 0, measured = 0
  while kept < hulls.size {
    goal = deeper_goal(blank, hulls[kept..], least_needed(blank, kept + 1, measured))
      else blank.goal_for(hulls[kept])
    turn = blank.cheapest_turn(goal, too_large: budget + 1)
    if turn.size > budget {
      // What's left goes on the way that isn't in use. More slopes on top of slopes could let
      // through a boat that's deeper than the goal's, which a larger budget would then lose. And
      // a decoder from before beams reads just one fairway.
      _ = sketch.grow(goal, if sketch.fairways.is_empty() { :fairway } else { :slopes }, budget)
      return sketch.bytes()
    }

    sketch = blank
    _ = sketch.grow(goal, turn.way, turn.size)
    measured += turn.size - blank.size()
    kept = kept_count(sketch, hulls)
  }

  sketch.polish(scale, budget)
  sketch.bytes()
}

// Returns a budget that the own needs of the first `count` boats add up to at least. The turns that
// were measured for some of them added `measured` bytes in all. Alone, each boat would pay for a
// blank chart too, though a turn may fit partly in its last byte.
fn least_needed(blank: Sketch, count: Int, measured: Int) -> Int {
  measured + count * (blank.size() - 1)
}

// The hulls are of one beam.
fn kept_count(sketch: Sketch, hulls: [Hull]) -> Int {
  depth = sketch.depth(hulls[0].beam)
  hulls.count(hull => hull.draft <= depth)
}

// Returns a goal for as deep a hull as it can, after the first of those waiting, that the sketch
// can meet within `allowance`. The hulls are of one beam, so that serves those before it too, and
// a long list takes few searches.
fn deeper_goal(sketch: Sketch, waiting: [Hull], allowance: Int) -> Goal? {
  claim if result is some(goal) { goal.flats.is_deep(sketch.shoals.survey) }

  if allowance < sketch.size() { return none }

  // Most often there's room for none of them or for all, so this tries the ends before it bisects.
  var best: Goal? = none
  var low = 1, high = waiting.size, tried = 1
  while low < high {
    goal = sketch.goal_for(waiting[tried])
    if sketch.has_room(goal, allowance) {
      best = goal
      low = tried + 1
    } else {
      high = tried
    }

    tried = if tried == 1 { high - 1 } else { (low + high) / 2 }
  }

  best
}

// `is_blocked` says that the bits ran out before every boat had had its turn.
pub data Laid { fairways: List<Fairway>, is_blocked: Bool }

// The tracks are those that will do for all of the hulls, which are in rising order.
pub fn lay_fairways(
  shoals: Pyramid,
  channel: Channel,
  hulls: [Hull],
  tracks: [Track],
  bits: Int,
) -> Laid {
  for_all = lay_in_turn(shoals, channel, tracks.map(track => track.hull), tracks, bits)
  if for_all.is_blocked {
    lay_in_turn(shoals, channel, turns(hulls), tracks, bits)
  } else {
    for_all
  }
}

// Returns the hulls that get a fairway of their own, in order. One serves the shallower hulls of
// its beam too, so for each beam these are the 1st, 2nd, 4th, 8th and so on, and the last.
// Otherwise a long list of drafts would spend the budget on showing the same water over and over.
fn turns(hulls: [Hull]) -> List<Hull> {
  var chosen = List<Hull>()
  for alike in hulls.chunks_by(hull => hull.beam) {
    for i, hull in alike {
      if (i + 1).is_power_of_two() or i + 1 == alike.size { chosen.push(hull) }
    }
  }

  chosen
}

// Gives each hull that's still stopped a fairway over what the earlier ones left too shallow. The
// first that doesn't fit gets what's left.
fn lay_in_turn(
  shoals: Pyramid,
  channel: Channel,
  hulls: [Hull],
  found: [Track],
  bits: Int,
) -> Laid {
  claim every flats in result.fairways { flats.is_deep(shoals.survey) }

  whole = Patch.whole(shoals.survey)
  var fairways = List<Fairway>(), chart = Grid.new(whole.width, whole.height)
  for hull in hulls {
    if controlling_depth(chart, channel, hull.beam) >= hull.draft { continue }

    track = found.first_where(known => known.hull == hull) else find_track(shoals, channel, hull)
    shallows = track.strip().filter(cell => chart.stored_at(cell.x, cell.y) < hull.draft)
    squares = squares_over(shoals, shallows, hull.draft)
    flag_size = Int(not fairways.is_empty())
    room = bits - fairways_size(whole, fairways) - flag_size
    fitting = Fairway { depth: hull.draft, squares }.fitting_count(whole, room)
    if fitting > 0 {
      fairways.push(Fairway { depth: hull.draft, squares: squares[..fitting] })
    }

    if fitting < squares.size { return Laid { fairways, is_blocked: true } }

    for square in squares { Plane { level: hull.draft }.paint(edit chart, square) }
  }

  Laid { fairways, is_blocked: false }
}
