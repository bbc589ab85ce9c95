// Helpers for the other tests, which draw a fleet for a generated bed and find what a fleet needs.

import random
import soundings { Boat, Channel, Grid, controlling_depth, controlling_width, encode }
import /src/compress { smallest_size }
import /src/samples { River, Sample, Shelf }
import ./beds { fleet }

pub type Reach = shelf(Shelf) | river(River) | any_bed(Sample)

// A survey, and some boats that it lets through, in the order that they're served.
pub data Traffic { survey: Grid, channel: Channel, boats: List<Boat> }

// Draws up to a dozen boats, some of which only just get through. Their beams are among those
// given, or by default among those up to 7 that the survey has room for.
pub fn Reach.traffic(self, beams: [Int] = []) -> Traffic {
  (survey, channel, seed) = match self {
    :shelf(bed) => (bed.survey(), bed.channel(), bed.seed)
    :river(bed) => (bed.survey(), bed.channel(), bed.seed)
    :any_bed(bed) => (bed.survey(), bed.channel(), bed.seed)
  }

  widest = controlling_width(survey, channel, 1).clamp(1, 7)
  var rng = random.stream(seed, 3), sizes = List<(Int, Int)>()
  for _ in 0..[2, 3, 5, 12][rng.below(4)] {
    beam = if beams.is_empty() { rng.between(1, widest) } else { beams[rng.below(beams.size)] }
    deepest = controlling_depth(survey, channel, beam)
    if deepest == 0 { continue }
    sizes.push_unique((if rng.chance(0.3) { deepest } else { rng.between(1, deepest) }, beam))
  }

  Traffic { survey, channel, boats: fleet(sizes.sorted_by(((draft, beam)) => (beam, draft))) }
}

// Returns the smallest budget that keeps all of the boats. For one boat, that's its own need.
pub fn need_of(survey: Grid, channel: Channel, boats: [Boat]) -> Int {
  var too_small = smallest_size(survey) - 1, enough = 2 * too_small
  while not keeps_all(survey, channel, boats, enough) { (too_small, enough) = (enough, 2 * enough) }

  while too_small + 1 < enough {
    budget = (too_small + enough) / 2
    if keeps_all(survey, channel, boats, budget) { enough = budget } else { too_small = budget }
  }

  enough
}

fn keeps_all(survey: Grid, channel: Channel, boats: [Boat], budget: Int) -> Bool {
  encoded = encode(survey, channel, boats, budget)
  expect encoded.too_deep == [] and encoded.too_wide == []
  encoded.lost == []
}
