// Decides what goes in a file. Nothing here is trusted: `encode` checks the file that it makes.
//
// A track is found for each boat, unless another is at least as wide and as deep. Then:
//
// 1. Slopes. Each patch that hides part of the strip of water along a track gets a plane or is
//    split into quarters, until every track is open.
// 2. Detail. Once every track is open, what's left goes to the patches that hide the most water for
//    each bit. With enough budget, the chart is exact.
// 3. Fairways. If the slopes don't fit, this starts again with chains of flat patches at a boat's
//    draft, which often take far fewer bits. If they open every track, step 2 follows.
// 4. Turns. If a boat is still lost, this starts again, and the boats take turns (turns.stet).

import ./bisect { last_found }
import ./fairway { Fairway }
import ./file { read_back }
import ./grid { Grid }
import ./passage { Channel, Hull, controlling_depth }
import ./patch { Patch }
import ./pyramid { Pyramid }
import ./relief { Node, flags_size }
import ./route { Route, find_route }
import ./sketch { Sketch }
import ./track { Track, find_track }
import ./turns { add_in_turn, swap_in_turn }
import ./worth { Weights }

// Returns the size in bytes of a file that shows nothing.
pub fn smallest_size(survey: Grid) -> Int {
  claim 8 <= result <= 17

  whole = Patch.whole(survey)
  (file.frame_size(whole) + flags_size(whole, false)).ceil_div(8)
}

// What each step works from.
data Request {
  blank: Sketch,
  // These are in rising order.
  hulls: [Hull],
  tracks: List<Track>,
  weights: Weights,
  budget: Size,
}

// The hulls are those that can get through on the survey.
pub fn compress(survey: Grid, channel: Channel, hulls: [Hull], budget: Size) -> List<u8> {
  require budget >= smallest_size(survey)
  proved require hulls.strictly_sorted((a, b) => a < b)

  pyramid = Pyramid.new(survey)
  request = Request {
    blank: Sketch.new(pyramid, channel),
    hulls,
    tracks: hardest(hulls).map(hull => find_track(pyramid, channel, hull)),
    weights: weights_for(hulls),
    budget,
  }

  match request.in_slopes() {
    :open(bytes) => bytes
    :blocked(bytes) if hulls.all(hull => hull.beam == 1) => request.for_boats_of_one_cell(bytes)
    :blocked(_) => request.for_wide_boats()
  }
}

// A file of slopes, and whether it had room for all of every track.
type Sloped = open(List<u8>) | blocked(List<u8>)

// Steps 1 and 2.
fn Request.in_slopes(self) -> Sloped {
  var sketch = copy @blank
  for track in @tracks {
    if not sketch.show_slopes(track, @budget) { return :blocked(sketch.bytes()) }
  }

  sketch.polish(@weights, @budget)
  :open(sketch.bytes())
}

// Steps 3 and 4, if any beam is above 1. Each track gets a fairway.
fn Request.for_wide_boats(self) -> List<u8> {
  var sketch = copy @blank
  if sketch.lay_fairways(@tracks, @budget) {
    sketch.polish(@weights, @budget)
    return sketch.bytes()
  }

  // `sketch.bytes()` would give the same chart, but would also say whether the survey has gaps.
  // These files have always said that it does, and that bit is part of their bytes.
  whole = Patch.whole(@blank.pyramid.survey)
  unfinished = file.write(whole, [Node { is_surveyed: false }], sketch.fairways)

  // A wide boat may get through on a fairway that isn't finished.
  if @is_for_one_boat() or @keeps_all(unfinished) { unfinished } else { @in_turn() }
}

// Steps 3 and 4, if every beam is 1. `slopes` is the file that step 1 got as far as.
//
// These boats have their own path because a decoder from before beams has to read their files, and
// it reads just one fairway. One is enough, since a boat of one cell can follow any deeper one.
// The files are also the ones that were made then, unless taking turns keeps more boats.
fn Request.for_boats_of_one_cell(self, slopes: List<u8>) -> List<u8> {
  Sketch { pyramid, channel, .. } = @blank
  drafts = @hulls.map(hull => hull.draft)
  sloped_depth = controlling_depth(@chart_in(slopes), channel)
  fairway =
    deepest_fairway(pyramid, channel, drafts, sloped_depth, @blank.bits_for_fairway(@budget))

  // So far, slopes were only tried for the deepest boat. A shallower one's may keep more.
  depth = fairway.map(flats => Int(flats.depth)) else sloped_depth
  if not @is_for_one_boat() and drafts.first_where(draft => draft > depth) is some(first_lost) {
    in_turn = @in_turn()
    if controlling_depth(@chart_in(in_turn), channel) >= first_lost { return in_turn }
  }

  if fairway is some(flats) { @with_one_fairway(flats) } else { slopes }
}

// What's left after the fairway goes to the deepest boat's slopes if it's still lost, and otherwise
// to detail.
fn Request.with_one_fairway(self, take flats: Fairway) -> List<u8> {
  proved require flats.is_deep(@blank.pyramid.survey)

  deepest = @tracks[0]
  keeps_all = flats.depth == deepest.hull.draft
  var sketch = copy @blank
  sketch.add_fairway(flats)
  if keeps_all {
    sketch.polish(@weights, @budget)
  } else {
    _ = sketch.show_slopes(deepest, @budget)
  }

  sketch.bytes()
}

// Step 4.
fn Request.in_turn(self) -> List<u8> {
  if @hulls.all(hull => hull.beam == @hulls[0].beam) {
    swap_in_turn(@blank, @weights, @hulls, @budget)
  } else {
    add_in_turn(@blank, @weights, @hulls, @budget)
  }
}

// A boat that's alone never takes a turn, so steps 1 and 3 settle its own need.
fn Request.is_for_one_boat(self) -> Bool { @hulls.size == 1 }

// Whether a file lets through the boat of each track. The last is the likeliest to be stopped.
fn Request.keeps_all(self, bytes: [u8]) -> Bool {
  chart = @chart_in(bytes)
  for track in reverse @tracks {
    if controlling_depth(chart, @blank.channel, track.hull.beam) < track.hull.draft { return false }
  }

  true
}

fn Request.chart_in(self, bytes: [u8]) -> Grid { read_back(bytes, @blank.pyramid.survey) }

fn weights_for(hulls: [Hull]) -> Weights {
  drafts = hulls.map(hull => hull.draft).sorted()
  if drafts.is_empty() { return Weights {} }
  Weights { shallowest_draft: drafts[0], deepest_draft: drafts[drafts.size - 1] }
}

// Returns the hulls that no other is both as wide and as deep as, with the deepest first. Their
// tracks will do for all the others.
fn hardest(hulls: [Hull]) -> List<Hull> {
  proved require hulls.strictly_sorted((a, b) => a < b)
  claim every hull in result { hulls.has(hull) }
  claim every hull in hulls {
    any kept in result { kept.beam >= hull.beam and kept.draft >= hull.draft }
  }

  var kept = List<Hull>()
  for hull in reverse hulls {
    if kept.last() is some(wider) and wider.draft >= hull.draft { continue }
    kept.push(hull)
  }

  kept.reversed()
}

// Returns a fairway that fits, for the deepest of the drafts beyond `charted_depth` that it can.
//
// The drafts within `charted_depth` stay in the search, and fit since they need no squares. So
// every budget tries the same drafts until one fits that didn't before, and a larger one can't
// settle for less.
fn deepest_fairway(
  pyramid: Pyramid,
  channel: Channel,
  drafts: [i16],
  charted_depth: Int,
  bits: Int,
) -> Fairway? {
  claim if result is some(flats) { flats.depth > charted_depth and drafts.has(flats.depth) }
  claim if result is some(flats) {
    every square in flats.squares { square.is_deep(pyramid.survey, flats.depth) }
  }

  deepest = try last_found(drafts, draft => {
    if draft <= charted_depth {
      Fairway { depth: draft, squares: [] }
    } else {
      fairway_within(pyramid, channel, draft, bits)
    }
  })

  if deepest.depth > charted_depth { deepest } else { none }
}

// Returns none if the draft's fairway takes more than `bits`.
fn fairway_within(pyramid: Pyramid, channel: Channel, draft: i16, bits: Int) -> Fairway? {
  flats = Fairway { depth: draft, squares: route_for(pyramid, channel, draft).squares }
  fitting = flats.fitting_count(Patch.whole(pyramid.survey), bits)
  if fitting == flats.squares.size { flats } else { none }
}

fn route_for(pyramid: Pyramid, channel: Channel, draft: i16) -> Route {
  find_route(pyramid, channel, draft) else panic("a draft that can get through has no route")
}
