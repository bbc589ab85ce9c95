// A file in the making, which grows toward one boat's passage at a time. It only ever gains water.

import ./fairway { Fairway }
import ./file { fairways_size, read_back }
import ./grid { Grid }
import ./passage { Channel, Hull, controlling_depth }
import ./patch { Patch, row_of }
import ./pyramid { Pyramid }
import ./refine { Tree }
import ./route { squares_over }
import ./track { Track, find_track }
import ./worth { Weights }

pub type Sketch {
  pub readonly pyramid: read Pyramid,
  channel: Channel,
  tree: Tree,
  pub readonly fairways: List<Fairway> = [],
}
  claim every flats in @fairways { flats.is_deep(@pyramid.survey) }

// A boat's track, and the part of its fairway that a sketch doesn't show yet.
pub data Goal { track: Track, flats: Fairway }

// How a track is shown.
pub type Way = slopes | fairway

// A way to let a boat through, and the file's size in bytes once that's done.
pub data Turn { way: Way, size: Int }

// Returns a sketch that shows nothing.
pub fn Sketch.new(pyramid: Pyramid, channel: Channel) -> Sketch {
  Sketch { pyramid, channel, tree: Tree.new(pyramid) }
}

pub fn Sketch.bytes(self) -> List<u8> { file.write(@whole(), @tree.nodes, @fairways) }

// Returns the file's size in bytes.
pub fn Sketch.size(self) -> Int { @bit_count().ceil_div(8) }

// Returns the deepest draft that the file lets through at this beam.
pub fn Sketch.depth(self, beam: Int) -> Int { controlling_depth(@chart(), @channel, beam) }

// The hull has to be one that can get through on the survey.
pub fn Sketch.goal_for(self, hull: Hull) -> Goal {
  claim result.flats.is_deep(@pyramid.survey)

  track = find_track(@pyramid, @channel, hull)
  chart = @chart()
  squares = squares_over(@pyramid, track.strip(), hull.draft)
    .filter(square => not shows(chart, square, hull.draft))
  Goal { track, flats: Fairway { depth: hull.draft, squares } }
}

fn shows(chart: Grid, square: Patch, depth: i16) -> Bool {
  every y in 0..square.height { row_of(chart, square, y).all(shown => shown >= depth) }
}

// Shows as much of a track as the budget has room for, and returns whether that's all of it. A
// larger budget only adds to what a smaller one shows.
pub fn Sketch.grow(edit self, goal: Goal, way: Way, budget: Int) -> Bool {
  proved require goal.flats.is_deep(@pyramid.survey)

  if way is :slopes {
    return @tree.show_track(@pyramid, goal.track, @bits_for_tree(budget))
  }

  flats = goal.flats
  fitting = flats.fitting_count(@whole(), 8 * budget - @bits_before_fairway())
  if fitting > 0 {
    @fairways.push(Fairway { depth: flats.depth, squares: flats.squares[..fitting] })
  }

  fitting == flats.squares.size
}

// Spends the rest of the budget on cosmetic detail.
pub fn Sketch.polish(edit self, weights: Weights, budget: Int) {
  @tree.show_detail(@pyramid, weights, @bits_for_tree(budget))
}

// Whether the budget has room for the whole of a track, in one way or the other.
pub fn Sketch.has_room(self, goal: Goal, budget: Int) -> Bool {
  proved require goal.flats.is_deep(@pyramid.survey)

  if @size_with(goal.flats) <= budget { return true }
  var grown = copy self
  grown.grow(goal, :slopes, budget)
}

// Returns the turn with the smallest size that lets a boat through, or one of `too_large` if none
// is smaller. From a blank sketch, that's no more than the boat needs when it's listed alone.
pub fn Sketch.cheapest_turn(self, goal: Goal, too_large: Int = Int.max_value()) -> Turn {
  proved require goal.flats.is_deep(@pyramid.survey)

  hull = goal.track.hull
  var best = Turn { way: :fairway, size: min(@size_with(goal.flats), too_large) }
  for way in Way.all {
    // A boat may get through before all of its track is shown, but seldom long before. So this
    // looks just below the best size first, and then further, until it's bisecting.
    var too_small = @size() - 1, step = 1
    while too_small + 1 < best.size {
      tried = max(best.size - step, (too_small + best.size) / 2)
      var grown = copy self
      if grown.grow(goal, way, tried) or grown.depth(hull.beam) >= hull.draft {
        best = Turn { way, size: grown.size() }
        step *= 4
      } else {
        too_small = tried
      }
    }
  }

  best
}

fn Sketch.size_with(self, flats: Fairway) -> Int {
  (@bits_before_fairway() + flats.bit_count(@whole())).ceil_div(8)
}

// The frame has room for the first fairway's flag.
fn Sketch.bits_before_fairway(self) -> Int { @bit_count() + Int(not @fairways.is_empty()) }

fn Sketch.bits_for_tree(self, budget: Int) -> Int { @tree.bit_count + 8 * budget - @bit_count() }

fn Sketch.bit_count(self) -> Int {
  file.frame_size(@whole()) + @tree.bit_count + fairways_size(@whole(), @fairways)
}

fn Sketch.chart(self) -> Grid { read_back(@bytes(), @pyramid.survey) }

fn Sketch.whole(self) -> Patch { Patch.whole(@pyramid.survey) }
