// A file in the making, which grows by slopes, by fairways and by cosmetic detail. It only ever
// gains water. Each budget here is for the whole file, in bytes.

import ./fairway { Fairway }
import ./file { read_back }
import ./grid { Grid }
import ./passage { Channel, Hull, controlling_depth }
import ./patch { Patch, row_of }
import ./plane { Plane }
import ./pyramid { Pyramid }
import ./refine { Tree }
import ./route { squares_over }
import ./track { Track, find_track }
import ./worth { Weights }

pub type Sketch {
  pub readonly pyramid: read Pyramid,
  pub readonly channel: Channel,
  tree: Tree,
  pub readonly fairways: List<Fairway> = [],
}
  claim every flats in @fairways { flats.is_deep(@pyramid.survey) }

// A boat's track, and the part of its fairway that a sketch doesn't show yet.
pub data Goal { track: Track, flats: Fairway }

// How a track is shown.
pub type Way = slopes | fairway

// A way to let a boat through, and the file's size in bytes once that's done.
pub data Turn { way: Way, size: Int }

// Returns a sketch that shows nothing.
pub fn Sketch.new(pyramid: Pyramid, channel: Channel) -> Sketch {
  Sketch { pyramid, channel, tree: Tree.new(pyramid) }
}

pub fn Sketch.bytes(self) -> List<u8> { file.write(@whole(), @tree.nodes, @fairways) }

// Returns the file's size in bytes.
pub fn Sketch.size(self) -> Int { @bit_count().ceil_div(8) }

// Returns the deepest draft that the file lets through at this beam.
pub fn Sketch.depth(self, beam: Int) -> Int { controlling_depth(@chart(), @channel, beam) }

// Shows as much of a track in slopes as fits, and returns whether that's all of it.
pub fn Sketch.show_slopes(edit self, track: Track, budget: Int) -> Bool {
  @tree.show_track(@pyramid, track, @bits_for_tree(budget))
}

// Gives each track whose boat is still stopped a fairway, and returns whether they all fit. The
// first that doesn't gets what's left.
//
// A square is left out if the strip's cells in it are shown, which can make a smaller fairway than
// `goal_for` does. Either filter in the other's place would change the bytes of some files.
pub fn Sketch.lay_fairways(edit self, tracks: [Track], budget: Int) -> Bool {
  var chart = @chart()
  for track in tracks {
    Hull { beam, draft } = track.hull
    if controlling_depth(chart, @channel, beam) >= draft { continue }

    shallows = track.strip().filter(cell => chart.stored_at(cell.x, cell.y) < draft)
    flats = Fairway { depth: draft, squares: squares_over(@pyramid, shallows, draft) }
    if not @lay(flats, budget) { return false }

    // This is quicker than reading the whole file back for each track.
    for square in flats.squares { Plane { level: draft }.paint(edit chart, square) }
  }

  true
}

// Adds as many of a fairway's squares as fit, from the first on. Returns whether that's all.
fn Sketch.lay(edit self, flats: Fairway, budget: Int) -> Bool {
  proved require flats.is_deep(@pyramid.survey)

  fitting = flats.fitting_count(@whole(), @bits_for_fairway(budget))
  if fitting > 0 {
    @add_fairway(Fairway { depth: flats.depth, squares: flats.squares[..fitting] })
  }

  fitting == flats.squares.size
}

// The caller has to know that it fits.
pub fn Sketch.add_fairway(edit self, take flats: Fairway) {
  proved require flats.is_deep(@pyramid.survey)

  @fairways.push(flats)
}

// The hull has to be one that can get through on the survey.
//
// Unlike in `lay_fairways`, a square is only left out if all of it is shown. A wide boat may get
// through on part of its fairway by leaving its strip, and this keeps all the water that it could
// use. So it never needs more of its fairway than it would on a blank sketch.
pub fn Sketch.goal_for(self, hull: Hull) -> Goal {
  claim result.flats.is_deep(@pyramid.survey)

  track = find_track(@pyramid, @channel, hull)
  chart = @chart()
  squares = squares_over(@pyramid, track.strip(), hull.draft)
    .filter(square => not shows(chart, square, hull.draft))
  Goal { track, flats: Fairway { depth: hull.draft, squares } }
}

fn shows(chart: Grid, square: Patch, depth: i16) -> Bool {
  every y in 0..square.height { row_of(chart, square, y).all(shown => shown >= depth) }
}

// Shows as much of a track as the budget has room for, and returns whether that's all of it. A
// larger budget only adds to what a smaller one shows.
pub fn Sketch.grow(edit self, goal: Goal, way: Way, budget: Int) -> Bool {
  proved require goal.flats.is_deep(@pyramid.survey)

  match way {
    :slopes => @show_slopes(goal.track, budget)
    :fairway => @lay(goal.flats, budget)
  }
}

// Spends the rest of the budget on cosmetic detail.
pub fn Sketch.polish(edit self, weights: Weights, budget: Int) {
  @tree.show_detail(@pyramid, weights, @bits_for_tree(budget))
}

// Whether the budget has room for the whole of a track, in one way or the other.
pub fn Sketch.has_room(self, goal: Goal, budget: Int) -> Bool {
  proved require goal.flats.is_deep(@pyramid.survey)

  if @size_with(goal.flats) <= budget { return true }
  var grown = copy self
  grown.grow(goal, :slopes, budget)
}

// Returns the turn with the smallest size that lets a boat through. From a blank sketch, that's no
// more than the boat's own need.
pub fn Sketch.cheapest_turn(self, goal: Goal) -> Turn {
  proved require goal.flats.is_deep(@pyramid.survey)

  @turn_within(goal, Int.max_value()) else panic("a whole fairway lets its boat through")
}

// Returns the cheapest turn, or none if it doesn't fit. That spares a search of the larger sizes.
pub fn Sketch.turn_within(self, goal: Goal, budget: Int) -> Turn? {
  proved require goal.flats.is_deep(@pyramid.survey)

  hull = goal.track.hull
  whole_fairway = Turn { way: :fairway, size: @size_with(goal.flats) }
  var best: Turn? = if whole_fairway.size <= budget { whole_fairway } else { none }
  var too_large = best?.size else (budget + 1)
  for way in Way.all {
    // A boat may get through before all of its track is shown, but seldom long before. So this
    // looks just below the best size first, and then further, until it's bisecting.
    var too_small = @size() - 1, step = 1
    while too_small + 1 < too_large {
      tried = max(too_large - step, (too_small + too_large) / 2)
      var grown = copy self
      if grown.grow(goal, way, tried) or grown.depth(hull.beam) >= hull.draft {
        too_large = grown.size()
        best = Turn { way, size: too_large }
        step *= 4
      } else {
        too_small = tried
      }
    }
  }

  best
}

fn Sketch.size_with(self, flats: Fairway) -> Int {
  (@bits_before_fairway() + flats.bit_count(@whole())).ceil_div(8)
}

// Returns the most bits that one more fairway may take.
pub fn Sketch.bits_for_fairway(self, budget: Int) -> Int { 8 * budget - @bits_before_fairway() }

// Returns the most bits that the tree may take, including those that it has.
fn Sketch.bits_for_tree(self, budget: Int) -> Int { @tree.bit_count + 8 * budget - @bit_count() }

fn Sketch.bits_before_fairway(self) -> Int {
  file.frame_size(@whole(), @fairways.size + 1) + @content_bits()
}

fn Sketch.bit_count(self) -> Int { file.frame_size(@whole(), @fairways.size) + @content_bits() }

fn Sketch.content_bits(self) -> Int {
  @tree.bit_count + @fairways.sum(flats => flats.bit_count(@whole()))
}

fn Sketch.chart(self) -> Grid { read_back(@bytes(), @pyramid.survey) }

fn Sketch.whole(self) -> Patch { Patch.whole(@pyramid.survey) }
