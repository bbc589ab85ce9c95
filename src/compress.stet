// Decides what goes in a file. Nothing here is trusted: `encode` checks the file that it makes.

import ./fairway { Fairway }
import ./file { read_back }
import ./grid { Grid }
import ./passage { Channel, Hull, controlling_depth }
import ./patch { Patch }
import ./pyramid { Pyramid }
import ./refine { refine }
import ./relief { Node, flags_size }
import ./route { Route, find_route }
import ./sketch { Sketch }
import ./track { Track, find_track }
import ./turns { add_in_turn, swap_in_turn }
import ./worth { Weights }

// Returns the size in bytes of a file that shows nothing.
pub fn smallest_size(survey: Grid) -> Int {
  claim 8 <= result <= 17

  whole = Patch.whole(survey)
  (file.frame_size(whole) + flags_size(whole, false)).ceil_div(8)
}

// The hulls are those that can get through on the survey.
pub fn compress(survey: Grid, channel: Channel, hulls: [Hull], budget: Size) -> List<u8> {
  require budget >= smallest_size(survey)
  proved require hulls.strictly_sorted((a, b) => a < b)

  drafts = hulls.map(hull => hull.draft).sorted()
  whole = Patch.whole(survey)
  pyramid = Pyramid.new(survey)
  weights = weights_for(drafts)
  bits = 8 * budget - file.frame_size(whole)

  tracks = hardest(hulls).map(hull => find_track(pyramid, channel, hull))
  sloping = refine(pyramid, weights, tracks, bits)
  bytes = file.write(whole, sloping.nodes)
  if not sloping.is_blocked { return bytes }

  // There isn't room to show the tracks in slopes, so start again with fairways.
  blank = Sketch.new(pyramid, channel)
  if hulls.any(hull => hull.beam > 1) {
    var sketch = copy blank
    if sketch.lay_fairways(tracks, budget) {
      sketch.polish(weights, budget)
      return sketch.bytes()
    }

    // A wide boat may get through on a fairway that isn't finished.
    unfinished = file.write(whole, [Node { is_surveyed: false }], sketch.fairways)
    if hulls.size == 1 or opens_all(read_back(unfinished, survey), channel, tracks) {
      return unfinished
    }

    return if hulls.all(hull => hull.beam == hulls[0].beam) {
      swap_in_turn(blank, weights, hulls, budget)
    } else {
      add_in_turn(blank, weights, hulls, budget)
    }
  }

  // Boats of one cell can share one fairway. Use it if it lets more of them through, and leave
  // what's over to the boats that are deeper still.
  charted_depth = controlling_depth(read_back(bytes, survey), channel)
  fairway = deepest_fairway(pyramid, channel, drafts, charted_depth, blank.bits_for_fairway(budget))

  // So far, slopes were only tried for the deepest boat. A shallower one's may keep more.
  depth = fairway.map(found => Int(found.depth)) else charted_depth
  if hulls.size > 1 and drafts.first_where(draft => draft > depth) is some(first_lost) {
    in_turn = swap_in_turn(blank, weights, hulls, budget)
    if controlling_depth(read_back(in_turn, survey), channel) >= first_lost { return in_turn }
  }

  flats = fairway else return bytes
  still_blocked = if flats.depth == drafts.last() { tracks[..0] } else { tracks[..] }
  rest = refine(pyramid, weights, still_blocked, bits - flats.bit_count(whole))
  file.write(whole, rest.nodes, [flats])
}

// Returns the hulls that no other is both as wide and as deep as, with the deepest first. Their
// tracks will do for all the others.
fn hardest(hulls: [Hull]) -> List<Hull> {
  proved require hulls.strictly_sorted((a, b) => a < b)
  claim every hull in result { hulls.has(hull) }
  claim every hull in hulls {
    any kept in result { kept.beam >= hull.beam and kept.draft >= hull.draft }
  }

  var kept = List<Hull>()
  for hull in reverse hulls {
    if kept.last() is some(wider) and wider.draft >= hull.draft { continue }
    kept.push(hull)
  }

  kept.reversed()
}

// Whether a chart lets through the boat of each track. The last is the likeliest to be stopped.
fn opens_all(chart: Grid, channel: Channel, tracks: [Track]) -> Bool {
  for track in reverse tracks {
    if controlling_depth(chart, channel, track.hull.beam) < track.hull.draft { return false }
  }

  true
}

// Returns a fairway that fits, for the deepest of the drafts beyond `charted_depth` that it can. A
// shallower draft has more water to choose from and so is nearly always cheaper, which lets this
// bisect.
//
// The drafts within `charted_depth` stay in the search, and count as fitting. So every budget tries
// the same drafts until one fits that didn't before, and a larger one can't settle for less.
fn deepest_fairway(
  pyramid: Pyramid,
  channel: Channel,
  drafts: [i16],
  charted_depth: Int,
  bits: Int,
) -> Fairway? {
  claim if result is some(flats) { flats.depth > charted_depth and drafts.has(flats.depth) }
  claim if result is some(flats) {
    every square in flats.squares { square.is_deep(pyramid.survey, flats.depth) }
  }

  var best: Fairway? = none
  var low = 0, high = drafts.size, tried = drafts.size - 1
  while low < high {
    draft = drafts[tried]
    if draft <= charted_depth {
      low = tried + 1
    } else if fairway_within(pyramid, channel, draft, bits) is some(flats) {
      best = flats
      low = tried + 1
    } else {
      high = tried
    }

    tried = (low + high) / 2
  }

  best
}

// Returns none if the draft's fairway takes more than `bits`.
fn fairway_within(pyramid: Pyramid, channel: Channel, draft: i16, bits: Int) -> Fairway? {
  flats = Fairway { depth: draft, squares: route_for(pyramid, channel, draft).squares }
  fitting = flats.fitting_count(Patch.whole(pyramid.survey), bits)
  if fitting == flats.squares.size { flats } else { none }
}

fn route_for(pyramid: Pyramid, channel: Channel, draft: i16) -> Route {
  find_route(pyramid, channel, draft) else panic("a draft that can get through has no route")
}

fn weights_for(drafts: [i16]) -> Weights {
  if drafts.is_empty() { return Weights {} }
  Weights { shallowest_draft: drafts[0], deepest_draft: drafts[drafts.size - 1] }
}
